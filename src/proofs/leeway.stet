// Why `Leeway.of` can't panic: its indexes are in range, and its counts are far too small to
// overflow.
part of leeway

// All of a shipment's records together have fewer units than this.
const many = 1 << 32

// Real counts stay within the shipment's quantity, but it's simpler to prove how far each call can
// take them from 0: `fewest` adds up to `many`, and `most` three times that. In `Spans.fastest`,
// the units that are ready for pickup are within `many`. Each step after that adds one call of
// `most` and one kind of loss, and `most` adds `many` before it calls `fewest`.
const added_by_step = 3 * many + many
const max_ready_to_load = many + added_by_step
const max_ready = max_ready_to_load + added_by_step
const max_needed = max_ready + many

spec fn units_of(spans: [Span]) -> Int { spans.sum(span => span.quantity) }

spec fn are_within(spans: [Span], gaps: Int) -> Bool {
  units_of(spans) <= many and every span in spans { 0 <= span.from < gaps and 0 <= span.to < gaps }
}

spec fn are_under(counts: [Int], limit: Int) -> Bool {
  limit >= 0 and every count in counts { -limit <= count <= limit }
}

spec fn has_few_losses(trail: [Progress]) -> Bool {
  every progress in trail {
    -many <= progress.lost_after_pickup <= many and -many <= progress.lost_after_loading <= many
  }
}
