// Gives records that have only a date the times within their days at which they prove least, at
// every step. So if any times would fit, these do.

part proofs/best_times

import ./journey { Record }
import ./timeline { Event }

// A pickup is as early as it can be, and the rest are as late, except that a loading's units go
// earlier if a delivery or a loss needs them. That may split it in parts.
pub fn of(records: [Record]) -> List<Event> {
  claim every quantity: Int {
    timeline.fits(result, quantity) == journey.could_fit(records, quantity)
  }

  loadings = records.filter(is_loading)
  others = records.filter(record => not is_loading(record)).map(at_best_time)
  needs = others.filter(event => event.step is not :pickup).sorted_by(event => event.at)
  timed = time_loadings(loadings, needs)
  prove every quantity: Int {
    timeline.fits(others + timed, quantity) == journey.could_fit(records, quantity)
  } by {
    best_times_fit(records, loadings, others, needs, timed, quantity)
  }

  others + timed
}

// This is for any record but a loading.
fn at_best_time(record: Record) -> Event {
  is_pickup = record.step is :pickup and not record.is_loss
  record.taken_at(if is_pickup { record.earliest() } else { record.latest() })
}

fn is_loading(record: Record) -> Bool { record.step is :loading and not record.is_loss }

// `needs` has the deliveries and the losses after loading.
fn time_loadings(loadings: [Record], needs: [Event]) -> List<Event> {
  proved require are_loadings(loadings)
  proved require every i in 0..needs.size {
    every j in 0..i { needs[j].at <= needs[i].at }
  }

  claim are_timed_loadings(result)
  claim is_split(loadings, result, [])
  claim is_thrifty(loadings, needs, needs, result, [])

  // The loadings that end soonest are used first, since they're the least use to a later need.
  var left = loadings.sorted_by(loading => -loading.latest().micros()), timed = List<Event>()
  spec var met = List<Event>()  // This has the parts of the needs that have been seen to.
  proof thrifty_at_first(loadings, needs, left)
  for i, need in needs {
    invariant is_on_course(loadings, needs, met, timed, left)
    invariant total(met) == total(needs[..i])

    // What has been met is just the earlier needs, though it may be cut into more parts.
    invariant every time: Int { units_before(met, time) == units_before(needs[..i], time) }

    proof needs_so_far(needs, i)
    var unmet = need.quantity
    while unmet > 0
        and left.find_last_where(loading => loading.earliest() <= need.at) is some(next) {
      invariant is_on_course(loadings, needs, met, timed, left)
      invariant total(met) == total(needs[..i]) + need.quantity - unmet
      invariant every time: Int {
        units_before(met, time)
          == units_before(needs[..i], time)
            + if need.at.micros() < time { need.quantity - unmet } else { 0 }
      }

      spec before = left
      used = min(unmet, left[next].quantity)
      loaded = Event { ..left[next].taken_at(min(need.at, left[next].latest())), quantity: used }
      if used == left[next].quantity { _ = left.remove(next) } else { left[next].quantity -= used }
      proof thrifty_after_use(
        loadings,
        needs,
        met,
        timed,
        before,
        Event { ..need, quantity: used },
        next,
        loaded,
        left,
      )
      spec met = met + [Event { ..need, quantity: used }]
      timed.push(loaded)
      unmet -= used
    }

    proof thrifty_without_use(loadings, needs, met, timed, left, Event { ..need, quantity: unmet })
    spec met = met + [Event { ..need, quantity: unmet }]
  }

  last = left.map(loading => loading.taken_at(loading.latest()))
  proof thrifty_at_last(loadings, needs, met, timed, left, last)
  timed + last
}
