// How far a shipment's units had got, if some of its events have only a date. Such an event's units
// may have moved at any times within its day.
import ./journey { Bounds, Event, Progress, Quantity, Step }

// Gives the events the times within their days at which they prove least, at every step. So if any
// times would fit, these do. A pickup is as early as it can be, and the rest are as late, except
// that a loading's units go earlier if a delivery or a loss needs them. That may split it in parts.
pub fn best_times(events: [Event]) -> List<Event> {
  var timed = List<Event>(), waiting = List<Event>()
  for event in events {
    match event.step {
      :pickup if not event.is_loss => timed.push(part_of(event, event.quantity, event.earliest()))
      :loading if not event.is_loss => waiting.push(event)
      else => timed.push(part_of(event, event.quantity, event.latest()))
    }
  }

  waiting.sort_with((a, b) => a.earliest() > b.earliest())
  var begun = Heap<Event>()
  for need in timed.filter(event => event.step is not :pickup).sorted_by(event => event.at) {
    while waiting.last() is some(next) and next.earliest() <= need.at {
      begun.push(next, ends_sooner)
      _ = waiting.pop()
    }

    // The loadings that end soonest are the least use to any later need.
    var unmet = need.quantity
    while unmet > 0 and begun.pop(ends_sooner) is some(loading) {
      used = min(unmet, loading.quantity)
      unmet -= used
      timed.push(part_of(loading, used, min(need.at, loading.latest())))
      if used < loading.quantity {
        begun.push(Event { ..loading, quantity: loading.quantity - used }, ends_sooner)
      }
    }
  }

  unused = waiting + begun.into_list()
  timed + unused.map(loading => part_of(loading, loading.quantity, loading.latest()))
}

fn part_of(event: Event, quantity: Quantity, at: Moment) -> Event {
  Event { ..event, quantity, at, not_before: event.earliest(), not_after: event.latest() }
}

fn ends_sooner(a: Event, b: Event) -> Bool { a.latest() < b.latest() }

// `times` has the earliest and the latest moment of each event, in order. Item i of `bounds` is for
// the gap just before time i, and the last is for after them all.
pub type Leeway { times: List<Moment>, bounds: List<Bounds> }

// The shipment ends up at `proved` if nothing else has happened, and at `finished` if all has.
pub fn Leeway.of(events: [Event], proved: Progress, finished: Progress) -> Leeway {
  var times = (events.map(event => event.earliest()) + events.map(event => event.latest())).sorted()
  times.dedup()
  records = Records {
    gaps: times.size + 1,
    pickups: spans_of(events, times, :pickup),
    loadings: spans_of(events, times, :loading),
    deliveries: spans_of(events, times, :delivery),
    losses_after_pickup: spans_of(events, times, :pickup, is_loss: true),
    losses_after_loading: spans_of(events, times, :loading, is_loss: true),
  }

  least = records.slowest()
  (most, conceivable) = (records.fastest(least, proved), records.fastest(least, finished))
  perhaps_after_pickup = in_doubt(records.losses_after_pickup, records.gaps)
  perhaps_after_loading = in_doubt(records.losses_after_loading, records.gaps)
  bounds = List.filled_by(records.gaps, gap => Bounds {
    least: least[gap],
    most: most[gap],
    conceivable: conceivable[gap],
    perhaps_lost_after_pickup: perhaps_after_pickup[gap],
    perhaps_lost_after_loading: perhaps_after_loading[gap],
  })

  Leeway { times, bounds }
}

pub fn Leeway.at(self, closing: Moment) -> Bounds {
  @bounds[@times.partition_point(time => time < closing)]
}

// An event that hadn't begun in the gap `from`, and was over by the gap `to`.
data Span { from: Int, to: Int, quantity: Int }

fn spans_of(events: [Event], times: [Moment], step: Step, is_loss: Bool = false) -> List<Span> {
  events.filter(event => event.step == step and event.is_loss == is_loss).map(event => Span {
    from: times.partition_point(time => time < event.earliest()),
    to: times.partition_point(time => time <= event.latest()),
    quantity: event.quantity,
  })
}

// For each gap, the units of the events that could be on either side of it.
fn in_doubt(spans: [Span], gaps: Int) -> List<Int> {
  var units = List.filled(gaps, 0)
  for span in spans {
    for during in span.from + 1..span.to { units[during] += span.quantity }
  }

  units
}

data Records {
  gaps: Int,
  pickups: List<Span>,
  loadings: List<Span>,
  deliveries: List<Span>,
  losses_after_pickup: List<Span>,
  losses_after_loading: List<Span>,
}

// The least progress there can be in each gap. Each step has to keep ahead of those after it.
fn Records.slowest(self) -> List<Progress> {
  zeros = List.filled(@gaps, 0)
  lost_after_pickup = fewest(@losses_after_pickup, zeros)
  lost_after_loading = fewest(@losses_after_loading, zeros)
  delivered = fewest(@deliveries, zeros)
  loaded = fewest(@loadings, List.filled_by(@gaps, gap => delivered[gap] + lost_after_loading[gap]))
  picked_up = fewest(@pickups, List.filled_by(@gaps, gap => loaded[gap] + lost_after_pickup[gap]))
  List.filled_by(@gaps, gap => Progress {
    picked_up: picked_up[gap],
    loaded: loaded[gap],
    delivered: delivered[gap],
    lost_after_pickup: lost_after_pickup[gap],
    lost_after_loading: lost_after_loading[gap],
  })
}

// The most progress there can be in each gap. The losses stay as late as they are in `least`, since
// that leaves the most units free to move.
fn Records.fastest(self, least: [Progress], end: Progress) -> List<Progress> {
  picked_up = most(@pickups, List.filled(@gaps, end.picked_up), end.picked_up)
  can_load = List.filled_by(@gaps, gap => picked_up[gap] - least[gap].lost_after_pickup)
  loaded = most(@loadings, can_load, end.loaded)
  can_deliver = List.filled_by(@gaps, gap => loaded[gap] - least[gap].lost_after_loading)
  delivered = most(@deliveries, can_deliver, end.delivered)
  List.filled_by(@gaps, gap => Progress {
    ..least[gap],
    picked_up: picked_up[gap],
    loaded: loaded[gap],
    delivered: delivered[gap],
  })
}

// The fewest units that can have been through a step by each gap, given its records and how many
// the later steps need.
fn fewest(spans: [Span], needed: [Int]) -> List<Int> {
  var waiting = spans.sorted_by(span => -span.to), recorded = 0
  var unrecorded = List<Int>(), counts = List<Int>()
  for gap in 0..needed.size {
    while waiting.last()?.to == gap and waiting.pop() is some(span) {
      recorded += span.quantity

      // Units that seemed to go through unrecorded during its day may have been its own.
      for during in span.from + 1..gap {
        unrecorded[during] = max(unrecorded[during] - span.quantity, unrecorded[span.from])
      }
    }

    unrecorded.push(max(unrecorded.last() else 0, needed[gap] - recorded))
    counts.push(recorded + unrecorded[gap])
  }

  counts
}

// The most that can have been through it, if no more than `ready` can have and `end` do in all.
// That leaves the fewest still to go, which is the same question with time running backward.
fn most(spans: [Span], ready: [Int], end: Int) -> List<Int> {
  last = ready.size - 1
  mirrored = spans.map(span => Span { ..span, from: last - span.to, to: last - span.from })
  to_go = fewest(mirrored, ready.reversed().map(count => end - count))
  to_go.reversed().map(count => end - count)
}
