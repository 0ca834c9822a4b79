// Why the best times need just as many units as the records' days do. Times are in microseconds.
part of best_times

spec fn units_before(events: [Event], time: Int) -> Int {
  events.sum(event => if event.at.micros() < time { event.quantity } else { 0 })
}

spec fn units_between(events: [Event], first: Int, second: Int) -> Int {
  events.sum(event => if first <= event.at.micros() < second { event.quantity } else { 0 })
}

spec fn surely_before(records: [Record], time: Int) -> Int {
  records.sum(record => if record.latest().micros() < time { record.quantity } else { 0 })
}

spec fn surely_between(records: [Record], first: Int, second: Int) -> Int {
  records.sum(record => {
    if first <= record.earliest().micros() and record.latest().micros() < second {
      record.quantity
    } else {
      0
    }
  })
}

// Whether it could be that no more than `limit` units had been loaded before `second`.
spec fn is_enough(limit: Int, loadings: [Record], needs: [Event], second: Int) -> Bool {
  every first: Int {
    if first <= second {
      units_before(needs, first) + surely_between(loadings, first, second) <= limit
    }
  }
}

spec fn are_loadings(records: [Record]) -> Bool {
  every record in records { record.step is :loading and not record.is_loss }
}

spec fn are_timed_loadings(events: [Event]) -> Bool {
  every event in events { event.step is :loading and not event.is_loss }
}

spec fn total(events: [Event]) -> Int { events.sum(event => event.quantity) }

spec fn ends_last_first(loadings: [Record]) -> Bool {
  every i in 0..loadings.size {
    every j in 0..i { loadings[j].latest() >= loadings[i].latest() }
  }
}

// Each unit of `loadings` is in `left`, or else in `timed` at a time within its day.
spec fn is_split(loadings: [Record], timed: [Event], left: [Record]) -> Bool {
  every first: Int {
    every second: Int {
      surely_between(left, first, second) <= surely_between(loadings, first, second)
        and surely_between(loadings, first, second)
          <= units_between(timed, first, second) + surely_between(left, first, second)
    }
  }
}

// Each unit in `timed` went to one of the needs in `met`, and isn't later than it.
spec fn is_spent(met: [Event], timed: [Event]) -> Bool {
  every first: Int {
    every second: Int {
      units_before(met, first) + units_between(timed, first, second) <= total(met)
    }
  }
}

// No other times would have fewer units loaded by any moment than these, which see to `met`.
spec fn is_thrifty(
  loadings: [Record],
  needs: [Event],
  met: [Event],
  timed: [Event],
  left: [Record],
) -> Bool {
  every first: Int {
    every second: Int {
      every limit: Int {
        if first <= second and is_enough(limit, loadings, needs, second) {
          units_before(met, first)
              + units_between(timed, first, second)
              + surely_before(left, second)
            <= limit
        }
      }
    }
  }
}

spec fn is_on_course(
  loadings: [Record],
  needs: [Event],
  met: [Event],
  timed: [Event],
  left: [Record],
) -> Bool {
  are_loadings(left)
    and are_timed_loadings(timed)
    and ends_last_first(left)
    and is_split(loadings, timed, left)
    and is_spent(met, timed)
    and is_thrifty(loadings, needs, met, timed, left)
}

proof fn thrifty_at_first(loadings: [Record], needs: [Event], left: [Record]) {
  require is_permutation(loadings, left)
  claim is_thrifty(loadings, needs, [], [], left)

  prove every second: Int {
    surely_before(left, second) == surely_between(loadings, min(second, -timeline.far_off), second)
  }
}

// `part` is what's met of a need, by the loading that ends soonest of those that had begun.
proof fn thrifty_after_use(
  loadings: [Record],
  needs: [Event],
  met: [Event],
  timed: [Event],
  left: [Record],
  part: Event,
  next: Int,
  loaded: Event,
  rest: [Record],
) {
  require is_split(loadings, timed, left),
    is_spent(met, timed),
    is_thrifty(loadings, needs, met, timed, left)
  require total(met) + part.quantity <= units_before(needs, part.at.micros() + 1)
  require ends_last_first(left), 0 <= next < left.size
  require every i in next + 1..left.size { left[i].earliest() > part.at }
  require loaded.quantity == part.quantity, loaded.at == min(part.at, left[next].latest())
  require every second: Int {
    surely_before(rest, second)
      == surely_before(left, second)
        - if left[next].latest().micros() < second { part.quantity } else { 0 }
  }

  claim is_spent(met + [part], timed + [loaded])
  claim is_thrifty(loadings, needs, met + [part], timed + [loaded], rest)

  // If that loading ends from `second` on, then none that had begun ends sooner. So any times would
  // need all the units that these do.
  prove every second: Int {
    every limit: Int {
      if part.at.micros() < second <= left[next].latest().micros()
          and is_enough(limit, loadings, needs, second) {
        total(met) + part.quantity + surely_before(left, second) <= limit
      }
    }
  }
}

// `part` is what's left of a need, which no recorded loading can see to.
proof fn thrifty_without_use(
  loadings: [Record],
  needs: [Event],
  met: [Event],
  timed: [Event],
  left: [Record],
  part: Event,
) {
  require is_split(loadings, timed, left),
    is_spent(met, timed),
    is_thrifty(loadings, needs, met, timed, left)
  require total(met) + part.quantity <= units_before(needs, part.at.micros() + 1)
  require part.quantity == 0 or every loading in left { loading.earliest() > part.at }
  claim is_spent(met + [part], timed)
  claim is_thrifty(loadings, needs, met + [part], timed, left)

  prove every second: Int {
    every limit: Int {
      if part.quantity > 0
          and part.at.micros() < second
          and is_enough(limit, loadings, needs, second) {
        total(met) + part.quantity + surely_before(left, second) <= limit
      }
    }
  }
}

proof fn needs_so_far(needs: [Event], index: Int) {
  require 0 <= index < needs.size, every i in 0..index { needs[i].at <= needs[index].at }
  claim total(needs[..index]) + needs[index].quantity
    <= units_before(needs, needs[index].at.micros() + 1)
}

// Whatever is left goes at the end of its day.
proof fn thrifty_at_last(
  loadings: [Record],
  needs: [Event],
  met: [Event],
  timed: [Event],
  left: [Record],
  last: [Event],
) {
  require is_split(loadings, timed, left), is_thrifty(loadings, needs, met, timed, left)
  require every time: Int { units_before(met, time) == units_before(needs, time) }
  require last.size == left.size
  require every i in 0..left.size {
    last[i].quantity == left[i].quantity and last[i].at == left[i].latest()
  }

  claim is_split(loadings, timed + last, [])
  claim is_thrifty(loadings, needs, needs, timed + last, [])

  prove every first: Int {
    every second: Int {
      surely_between(left, first, second)
        <= units_between(last, first, second)
        <= surely_before(left, second)
    }
  }
}

// The pickups from `second` on, and the losses after pickup before it.
spec fn ashore(events: [Event], second: Int) -> Int {
  events.sum(event => {
    if event.step is :pickup and event.is_loss == (event.at.micros() < second) {
      event.quantity
    } else {
      0
    }
  })
}

proof fn count_by_kind(records: [Record], first: Int, second: Int) {
  decreases records.size
  claim {
    others = records.filter(record => not is_loading(record)).map(at_best_time)
    counted = units_before(others.filter(event => event.step is not :pickup), first)
      + ashore(others, second)
    timeline.units_needed(others, first, second) == counted
      and journey.surely_needed(records, first, second)
        == counted + surely_between(records.filter(is_loading), first, second)
  }

  if records.size > 0 { count_by_kind(records[..records.size - 1], first, second) }
}

proof fn best_times_fit(
  records: [Record],
  loadings: [Record],
  others: [Event],
  needs: [Event],
  timed: [Event],
  quantity: Int,
) {
  require loadings == records.filter(is_loading)
  require others == records.filter(record => not is_loading(record)).map(at_best_time)
  require is_permutation(needs, others.filter(event => event.step is not :pickup))
  require are_timed_loadings(timed),
    is_split(loadings, timed, []),
    is_thrifty(loadings, needs, needs, timed, [])
  claim timeline.fits(others + timed, quantity) == journey.could_fit(records, quantity)

  prove every first: Int {
    every second: Int {
      counted = units_before(needs, first) + ashore(others, second)
      timeline.units_needed(others + timed, first, second)
          == counted + units_between(timed, first, second)
        and journey.surely_needed(records, first, second)
          == counted + surely_between(loadings, first, second)
    }
  } by {
    count_by_kind(records, first, second)
    prove timeline.units_needed(timed, first, second) == units_between(timed, first, second)
  }

  prove every second: Int {
    if journey.could_fit(records, quantity) {
      is_enough(quantity - ashore(others, second), loadings, needs, second)
    }
  }
}
