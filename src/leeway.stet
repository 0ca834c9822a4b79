// How far a shipment's units had got, if some of its records have only a date. Such a record's
// units may have moved at any times within its day.

part proofs/leeway

import ./journey { Bounds, Progress, Quantity, Record, Step, total }

// `times` has the earliest and the latest moment of each record, in order. Item i of `bounds` is
// for the gap just before time i, and the last is for after them all.
pub type Leeway { pub readonly quantity: Quantity, times: List<Moment>, bounds: List<Bounds> }

// The shipment ends up at `proved` if nothing has happened but what the records prove.
pub fn Leeway.of(quantity: Quantity, records: [Record], proved: Progress) -> Leeway {
  proved require total(records) <= many and journey.is_possible(proved, quantity)
  claim result.quantity == quantity

  var times =
    (records.map(record => record.earliest()) + records.map(record => record.latest())).sorted()
  times.dedup()
  spans = Spans {
    gaps: times.size + 1,
    pickups: spans_of(records, times, :pickup),
    loadings: spans_of(records, times, :loading),
    deliveries: spans_of(records, times, :delivery),
    losses_after_pickup: spans_of(records, times, :pickup, is_loss: true),
    losses_after_loading: spans_of(records, times, :loading, is_loss: true),
  }

  least = spans.slowest()
  most = spans.fastest(least, proved)
  conceivable = spans.fastest(least, proved.finished(quantity))
  perhaps_after_pickup = in_doubt(spans.losses_after_pickup, spans.gaps)
  perhaps_after_loading = in_doubt(spans.losses_after_loading, spans.gaps)
  bounds = List.filled_by(spans.gaps, gap => Bounds {
    least: least[gap],
    most: most[gap],
    conceivable: conceivable[gap],
    perhaps_lost_after_pickup: perhaps_after_pickup[gap],
    perhaps_lost_after_loading: perhaps_after_loading[gap],
  })

  Leeway { quantity, times, bounds }
}

// Nothing proves that these bounds are in order, so that's checked on every call.
pub fn Leeway.at(self, closing: Moment) -> Bounds {
  claim journey.is_in_order(result, @quantity)

  found = @bounds[@times.partition_point(time => time < closing)]
  if not journey.is_in_order(found, @quantity) { panic("a journey fits within its days") }
  found
}

// A record that hadn't begun in the gap `from`, and was over by the gap `to`.
data Span { from: Int, to: Int, quantity: Quantity }

fn spans_of(records: [Record], times: [Moment], step: Step, is_loss: Bool = false) -> List<Span> {
  proved require total(records) <= many
  claim are_within(result, times.size + 1)

  records.filter(record => record.step == step and record.is_loss == is_loss).map(record => Span {
    from: times.partition_point(time => time < record.earliest()),
    to: times.partition_point(time => time <= record.latest()),
    quantity: record.quantity,
  })
}

// For each gap, the units of the records that could be on either side of it.
fn in_doubt(spans: [Span], gaps: Size) -> List<Int> {
  proved require are_within(spans, gaps)
  claim result.size == gaps

  var units = List.filled(gaps, 0)
  for i, span in spans {
    invariant units.size == gaps and every count in units { 0 <= count <= units_of(spans[..i]) }

    for during in span.from + 1..span.to { units[during] += span.quantity }
  }

  units
}

// A shipment's records by kind, and how many gaps their times make.
type Spans {
  gaps: Size,
  pickups: List<Span>,
  loadings: List<Span>,
  deliveries: List<Span>,
  losses_after_pickup: List<Span>,
  losses_after_loading: List<Span>,
}
  claim are_within(@pickups, @gaps)
    and are_within(@loadings, @gaps)
    and are_within(@deliveries, @gaps)
    and are_within(@losses_after_pickup, @gaps)
    and are_within(@losses_after_loading, @gaps)

// The least progress there can be in each gap. Each step has to keep ahead of those after it.
fn Spans.slowest(self) -> List<Progress> {
  claim result.size == @gaps and has_few_losses(result)

  zeros = List.filled(@gaps, 0)
  lost_after_pickup = fewest(@losses_after_pickup, zeros)
  lost_after_loading = fewest(@losses_after_loading, zeros)
  delivered = fewest(@deliveries, zeros)
  need_loading = List.filled_by(@gaps, gap => delivered[gap] + lost_after_loading[gap])
  prove are_under(need_loading, 2 * many)
  loaded = fewest(@loadings, need_loading)
  need_pickup = List.filled_by(@gaps, gap => loaded[gap] + lost_after_pickup[gap])
  picked_up = fewest(@pickups, need_pickup)
  List.filled_by(@gaps, gap => Progress {
    picked_up: picked_up[gap],
    loaded: loaded[gap],
    delivered: delivered[gap],
    lost_after_pickup: lost_after_pickup[gap],
    lost_after_loading: lost_after_loading[gap],
  })
}

// The most progress there can be in each gap. The losses stay as late as they are in `least`, since
// that leaves the most units free to move.
fn Spans.fastest(self, least: [Progress], end: Progress) -> List<Progress> {
  proved require least.size == @gaps and has_few_losses(least) and journey.is_possible(end, many)
  claim result.size == @gaps

  can_pick_up = List.filled(@gaps, end.picked_up)
  prove are_under(can_pick_up, many)
  picked_up = most(@pickups, can_pick_up, end.picked_up)
  can_load = List.filled_by(@gaps, gap => picked_up[gap] - least[gap].lost_after_pickup)
  prove are_under(can_load, max_ready_to_load)
  loaded = most(@loadings, can_load, end.loaded)
  can_deliver = List.filled_by(@gaps, gap => loaded[gap] - least[gap].lost_after_loading)
  delivered = most(@deliveries, can_deliver, end.delivered)
  List.filled_by(@gaps, gap => Progress {
    ..least[gap],
    picked_up: picked_up[gap],
    loaded: loaded[gap],
    delivered: delivered[gap],
  })
}

// The fewest units that can have been through a step by each gap, given its records and how many
// the later steps need.
fn fewest(spans: [Span], needed: [Int]) -> List<Int> {
  proved require are_within(spans, needed.size) and are_under(needed, max_needed)
  claim result.size == needed.size
  claim every limit: Int {
    if are_under(needed, limit) { are_under(result, limit + many) }
  }

  var waiting = spans.sorted_by(span => -span.to), recorded = 0
  var unrecorded = List<Int>(), counts = List<Int>()
  for gap in 0..needed.size {
    invariant unrecorded.size == gap and counts.size == gap
    invariant recorded >= 0
      and recorded + units_of(waiting) <= many
      and are_within(waiting, needed.size)
    invariant every limit: Int {
      if are_under(needed, limit) {
        are_under(unrecorded, limit) and are_under(counts, limit + many)
      }
    }

    while waiting.last()?.to == gap and waiting.pop() is some(span) {
      invariant unrecorded.size == gap
      invariant recorded >= 0
        and recorded + units_of(waiting) <= many
        and are_within(waiting, needed.size)
      invariant every limit: Int {
        if are_under(needed, limit) { are_under(unrecorded, limit) }
      }

      recorded += span.quantity

      // Units that seemed to go through unrecorded during its day may have been its own.
      for during in span.from + 1..gap {
        invariant unrecorded.size == gap
        invariant every limit: Int {
          if are_under(needed, limit) { are_under(unrecorded, limit) }
        }

        unrecorded[during] = max(unrecorded[during] - span.quantity, unrecorded[span.from])
      }
    }

    unrecorded.push(max(unrecorded.last() else 0, needed[gap] - recorded))
    counts.push(recorded + unrecorded[gap])
  }

  counts
}

// The most that can have been through it, if no more than `ready` can have and `end` do in all.
// That leaves the fewest still to go, which is the same question with time running backward.
fn most(spans: [Span], ready: [Int], end: Int) -> List<Int> {
  proved require are_within(spans, ready.size) and are_under(ready, max_ready) and 0 <= end <= many
  claim result.size == ready.size
  claim every limit: Int {
    if are_under(ready, limit) { are_under(result, limit + 3 * many) }
  }

  last = ready.size - 1
  mirrored = spans.map(span => Span { ..span, from: last - span.to, to: last - span.from })
  not_ready = ready.reversed().map(count => end - count)
  to_go = fewest(mirrored, not_ready)
  prove every limit: Int {
    if are_under(ready, limit) {
      are_under(not_ready, limit + many) and are_under(to_go, limit + 2 * many)
    }
  }

  to_go.reversed().map(count => end - count)
}
