// Gives records that have only a date the times within their days at which they prove least, at
// every step. So if any times would fit, these do.

part proofs/best_times

import ./journey { Event, Quantity, total }

// A pickup is as early as it can be, and the rest are as late, except that a loading's units go
// earlier if a delivery or a loss needs them. That may split it in parts.
pub fn of(events: [Event]) -> List<Event> {
  claim every quantity: Int {
    journey.fits(result, quantity) == journey.could_fit(events, quantity)
  }

  loadings = events.filter(is_loading)
  others = events.filter(event => not is_loading(event)).map(at_best_time)
  needs = others.filter(event => event.step is not :pickup).sorted_by(event => event.at)
  timed = time_loadings(loadings, needs)
  prove every quantity: Int {
    journey.fits(others + timed, quantity) == journey.could_fit(events, quantity)
  } by {
    best_times_fit(events, loadings, others, needs, timed, quantity)
  }

  others + timed
}

// This is for any event but a loading.
fn at_best_time(event: Event) -> Event {
  is_pickup = event.step is :pickup and not event.is_loss
  part_of(event, event.quantity, if is_pickup { event.earliest() } else { event.latest() })
}

fn is_loading(event: Event) -> Bool { event.step is :loading and not event.is_loss }

// `needs` has the deliveries and the losses after loading.
fn time_loadings(loadings: [Event], needs: [Event]) -> List<Event> {
  proved require are_loadings(loadings)
  proved require every i in 0..needs.size {
    every j in 0..i { needs[j].at <= needs[i].at }
  }

  claim are_loadings(result)
  claim is_split(loadings, result, [])
  claim is_thrifty(loadings, needs, needs, result, [])

  // The loadings that end soonest are used first, since they're the least use to a later need.
  var left = loadings.sorted_by(loading => -loading.latest().micros()), timed = List<Event>()
  spec var met = List<Event>()  // This has the parts of the needs that have been seen to.
  proof thrifty_at_first(loadings, needs, left)
  for i, need in needs {
    invariant is_on_course(loadings, needs, met, timed, left)
    invariant total(met) == total(needs[..i])
    invariant every time: Int { units_before(met, time) == units_before(needs[..i], time) }

    proof needs_so_far(needs, i)
    var unmet = need.quantity
    while unmet > 0
        and left.find_last_where(loading => loading.earliest() <= need.at) is some(next) {
      invariant is_on_course(loadings, needs, met, timed, left)
      invariant total(met) == total(needs[..i]) + need.quantity - unmet
      invariant every time: Int {
        units_before(met, time)
          == units_before(needs[..i], time)
            + if need.at.micros() < time { need.quantity - unmet } else { 0 }
      }

      spec before = left
      used = min(unmet, left[next].quantity)
      loaded = part_of(left[next], used, min(need.at, left[next].latest()))
      if used == left[next].quantity { _ = left.remove(next) } else { left[next].quantity -= used }
      proof thrifty_after_use(
        loadings,
        needs,
        met,
        timed,
        before,
        Event { ..need, quantity: used },
        next,
        loaded,
        left,
      )
      spec met = met + [Event { ..need, quantity: used }]
      timed.push(loaded)
      unmet -= used
    }

    proof thrifty_without_use(loadings, needs, met, timed, left, Event { ..need, quantity: unmet })
    spec met = met + [Event { ..need, quantity: unmet }]
  }

  last = left.map(loading => part_of(loading, loading.quantity, loading.latest()))
  proof thrifty_at_last(loadings, needs, met, timed, left, last)
  timed + last
}

fn part_of(event: Event, quantity: Quantity, at: Moment) -> Event {
  Event { ..event, quantity, at, not_before: event.earliest(), not_after: event.latest() }
}
