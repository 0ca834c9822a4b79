// A timeline is tested through `Journey`, in journey.tests.

// The same timeline, with `most` for a shipment that has since got as far as `end`.
pub fn ending_at(timeline: Timeline, end: Progress) -> Timeline {
  Timeline { ..timeline, most: trace_back(timeline.quantity, timeline.events, timeline.least, end) }
}
