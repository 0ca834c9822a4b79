// How far a shipment's units had got at any moment, if each of its events has a time.

part proofs/timeline

import ./journey { Bounds, Progress, Quantity, Step, is_in_order, is_no_further, is_possible }

// Units that went through `step` at one moment, or else that were lost then, having gone through
// `step` and no further.
pub data Event { step: Step, quantity: Quantity, at: Moment, is_loss: Bool }
  where not is_loss or step is not :delivery

// Of the events at one moment, the handoffs come in the order of their steps, and then the losses.
fn Event.rank(self) -> Int {
  if @is_loss { Step.all.size } else { Int(@step) }
}

spec fn Event.handed_off(self, step: Step) -> Int {
  if not @is_loss and @step == step { @quantity } else { 0 }
}

pub spec fn Event.lost_after(self, step: Step) -> Int {
  if @is_loss and @step == step { @quantity } else { 0 }
}

// Nothing goes backward, and the event took place. So may handoffs that weren't recorded, but no
// other loss.
spec fn can_follow(earlier: Progress, event: Event, later: Progress) -> Bool {
  later.picked_up - earlier.picked_up >= event.handed_off(:pickup)
    and later.loaded - earlier.loaded >= event.handed_off(:loading)
    and later.delivered - earlier.delivered >= event.handed_off(:delivery)
    and later.lost_after_pickup - earlier.lost_after_pickup == event.lost_after(:pickup)
    and later.lost_after_loading - earlier.lost_after_loading == event.lost_after(:loading)
}

// Whether this could be what really happened, with one item for each gap between the events.
pub spec fn is_history(history: [Progress], quantity: Int, events: [Event]) -> Bool {
  history.size == events.size + 1
    and history[0].lost_after_pickup == 0
    and history[0].lost_after_loading == 0
    and every i in 0..history.size { is_possible(history[i], quantity) }
    and every i in 0..events.size { can_follow(history[i], events[i], history[i + 1]) }
}

// The least progress there can be after this event, which proves the steps before it.
fn least_after(progress: Progress, event: Event) -> Progress {
  var next = progress
  match event.step {
    :pickup if event.is_loss => next.lost_after_pickup += event.quantity
    :loading if event.is_loss => next.lost_after_loading += event.quantity
    :pickup => next.picked_up += event.quantity
    :loading => next.loaded += event.quantity
    :delivery => next.delivered += event.quantity
  }

  next.loaded = max(next.loaded, next.delivered + next.lost_after_loading)
  next.picked_up = max(next.picked_up, next.loaded + next.lost_after_pickup)
  next
}

// The most progress there can have been before this event, which rules out the steps after it.
fn most_before(progress: Progress, event: Event) -> Progress {
  var earlier = progress
  match event.step {
    :pickup if event.is_loss => earlier.lost_after_pickup -= event.quantity
    :loading if event.is_loss => earlier.lost_after_loading -= event.quantity
    :pickup => earlier.picked_up -= event.quantity
    :loading => earlier.loaded -= event.quantity
    :delivery => earlier.delivered -= event.quantity
  }

  earlier.loaded = min(earlier.loaded, earlier.picked_up - earlier.lost_after_pickup)
  earlier.delivered = min(earlier.delivered, earlier.loaded - earlier.lost_after_loading)
  earlier
}

// A shipment's events in order of time. The other lists have the `Bounds` for each gap between
// them, so item i is for the time just before event i, and the last is for after them all.
pub type Timeline {
  pub readonly quantity: Quantity,
  pub readonly events: List<Event>,
  least: List<Progress>,
  most: List<Progress>,
  conceivable: List<Progress>,
}
  claim every i in 0..@events.size {
    every j in 0..i { @events[j].at <= @events[i].at }
  }

  // Each bound could be what really happened, so no unit is left in doubt without cause.
  claim is_history(@least, @quantity, @events)
  claim is_history(@most, @quantity, @events) and @most[@events.size] == @least[@events.size]
  claim is_history(@conceivable, @quantity, @events)
  claim every i in 0..=@events.size { @least[i].delivered == @most[i].delivered }
  claim is_lowest(@least, @quantity, @events)
  claim is_highest(@most, @quantity, @events)
  claim is_highest(@conceivable, @quantity, @events)
  claim {
    end = @conceivable[@events.size]
    end.delivered + end.lost_after_pickup + end.lost_after_loading == @quantity
  }

// No history is ever behind this one.
spec fn is_lowest(trail: [Progress], quantity: Int, events: [Event]) -> Bool {
  every history: List<Progress> {
    if is_history(history, quantity, events) and trail.size <= history.size {
      every i in 0..trail.size { is_no_further(trail[i], history[i]) }
    }
  }
}

// No history is ever ahead of this one, unless it ends ahead.
spec fn is_highest(trail: [Progress], quantity: Int, events: [Event]) -> Bool {
  trail.size == events.size + 1 and every history: List<Progress> {
    if is_history(history, quantity, events)
        and is_no_further(history[events.size], trail[events.size]) {
      every i in 0..trail.size { is_no_further(history[i], trail[i]) }
    }
  }
}

spec fn has_only_recorded_deliveries(trail: [Progress], events: [Event]) -> Bool {
  trail.size == events.size + 1 and every i, event in events {
    trail[i + 1].delivered - trail[i].delivered
      == if event.step is :delivery { event.quantity } else { 0 }
  }
}

// Take any two times, in microseconds. A unit can't be in more than one of these: the deliveries
// and the losses after loading before the first, the loadings between the two, the losses after
// pickup before the second, and the pickups from the second on.
pub spec fn units_needed(events: [Event], first: Int, second: Int) -> Int {
  events.sum(event => {
    at = event.at.micros()
    counts = match event.step {
      :delivery => at < first
      :loading => if event.is_loss { at < first } else { first <= at < second }
      :pickup => if event.is_loss { at < second } else { second <= at }
    }

    if counts { event.quantity } else { 0 }
  })
}

// Whether a shipment of this quantity has enough units for the events.
pub spec fn fits(events: [Event], quantity: Int) -> Bool {
  every first: Int {
    every second: Int {
      if first <= second { units_needed(events, first, second) <= quantity }
    }
  }
}

// Returns none if the events can't all be true of so few units.
pub fn Timeline.of(quantity: Quantity, unsorted: [Event]) -> Timeline? {
  claim (result is not none) == fits(unsorted, quantity)
  claim if result is some(timeline) {
    timeline.quantity == quantity and is_permutation(timeline.events, unsorted)
  }

  events = in_sequence(unsorted)
  least = try follow(quantity, events)
  proved = least[events.size]
  most = trace_back(quantity, events, least, proved)
  conceivable = trace_back(quantity, events, least, proved.finished(quantity))
  Timeline { quantity, events, least, most, conceivable }
}

// The least progress there can be after all of the events.
pub fn Timeline.proved(self) -> Progress { @least[@events.size] }

// What `proved` would be for the events' timeline, without the work of making one.
pub fn proved_by(quantity: Quantity, unsorted: [Event]) -> Progress? {
  claim (result is not none) == fits(unsorted, quantity)
  claim if result is some(proved) { is_possible(proved, quantity) }

  events = in_sequence(unsorted)
  (try follow(quantity, events))[events.size]
}

fn in_sequence(events: [Event]) -> List<Event> {
  events.sorted_by(event => (event.at, event.rank()))
}

const not_started = Progress { picked_up: 0, loaded: 0, delivered: 0 }

fn follow(quantity: Quantity, events: [Event]) -> List<Progress>? {
  proved require is_in_sequence(events)
  claim (result is not none) == fits(events, quantity)
  claim if result is some(trail) {
    is_history(trail, quantity, events)
      and is_lowest(trail, quantity, events)
      and has_only_recorded_deliveries(trail, events)
  }

  claim if result is none {
    every history: List<Progress> { not is_history(history, quantity, events) }
  }

  var trail: List<Progress> = [not_started]
  for i, event in events {
    invariant is_history(trail, quantity, events[..i]) and is_lowest(trail, quantity, events)
    invariant chain(events[..i]).matches(trail[i])

    next = least_after(trail[i], event)
    proof fits_by_chain(events, i + 1, quantity)
    if next.picked_up > quantity { return none }
    trail.push(next)
  }

  proof fits_by_chain(events, events.size, quantity)
  trail
}

fn trace_back(
  quantity: Quantity,
  events: [Event],
  least: [Progress],
  end: Progress,
) -> List<Progress> {
  proved require is_history(least, quantity, events)
  proved require is_possible(end, quantity) and is_no_further(least[events.size], end)
  claim is_history(result, quantity, events) and result[events.size] == end
  claim is_highest(result, quantity, events)
  claim if has_only_recorded_deliveries(least, events) and end == least[events.size] {
    every i in 0..=events.size { result[i].delivered == least[i].delivered }
  }

  var trail = List.filled(events.size + 1, end)
  for i in reverse 0..events.size {
    // It never falls behind `least`, so no count goes below 0.
    invariant is_no_further(least[i], trail[i])

    // The part that's done is a history of the later events.
    invariant every j in i..events.size { can_follow(trail[j], events[j], trail[j + 1]) }

    // No history is ahead of that part, unless it ends ahead.
    invariant every history: List<Progress> {
      if is_history(history, quantity, events) and is_no_further(history[events.size], end) {
        every j in i..=events.size { is_no_further(history[j], trail[j]) }
      }
    }

    trail[i] = most_before(trail[i + 1], events[i])
  }

  trail
}

spec fn Timeline.is_gap_at(self, gap: Int, closing: Moment) -> Bool {
  every i in 0..@events.size { (@events[i].at < closing) == (i < gap) }
}

// Whether this history fits the records, and adds only the handoffs that they prove.
spec fn Timeline.is_explained_by(self, history: [Progress]) -> Bool {
  is_history(history, @quantity, @events) and history[@events.size] == @least[@events.size]
}

// Whether the shipment stood like this at the closing, for some times of the missing handoffs.
pub spec fn Timeline.could_stand_at(self, progress: Progress, closing: Moment) -> Bool {
  any history: List<Progress> {
    any gap in 0..=@events.size {
      @is_explained_by(history) and @is_gap_at(gap, closing) and history[gap] == progress
    }
  }
}

// The shipment can be as slow as possible until the closing, and as fast as possible after it.
proof fn splice(timeline: Timeline, gap: Int, progress: Progress, closing: Moment) {
  require 0 <= gap <= timeline.events.size, timeline.is_gap_at(gap, closing)
  require is_possible(progress, timeline.quantity)
  require is_no_further(timeline.least[gap], progress), is_no_further(progress, timeline.most[gap])
  claim timeline.could_stand_at(progress, closing)

  history = timeline.least[..gap] + [progress] + timeline.most[gap + 1..]
  prove timeline.is_explained_by(history) and history[gap] == progress
}

// The units that the events say were lost before the closing, with this as their last step.
pub spec fn Timeline.lost_by(self, closing: Moment, step: Step) -> Int {
  @events.sum(event => if event.at < closing { event.lost_after(step) } else { 0 })
}

// An event at the very moment of the closing belongs to the next month.
pub fn Timeline.at(self, closing: Moment) -> Bounds {
  claim is_in_order(result, @quantity)

  // Times leave no doubt about the losses or the deliveries, since no later step can prove one.
  claim result.least.lost_after_pickup == @lost_by(closing, :pickup)
    and result.least.lost_after_loading == @lost_by(closing, :loading)
    and result.perhaps_lost() == 0
    and result.least.delivered == result.most.delivered

  // The bounds are no wider than they have to be, since each is part of a possible history.
  claim every gap in 0..=@events.size {
    if @is_gap_at(gap, closing) { result.least == @least[gap] and result.most == @most[gap] }
  }

  // Whatever really happened is within the bounds. For `most`, that's if nothing has happened yet
  // but what the events prove.
  claim every history: List<Progress> {
    every gap in 0..=@events.size {
      if is_history(history, @quantity, @events) and @is_gap_at(gap, closing) {
        is_no_further(result.least, history[gap])
          and is_no_further(history[gap], result.conceivable)
          and if history[@events.size] == @least[@events.size] {
            is_no_further(history[gap], result.most)
          }
      }
    }
  }

  // And all that's between `least` and `most` could really have happened.
  claim every progress: Progress {
    result.allows(progress, @quantity) == @could_stand_at(progress, closing)
  }

  gap = @events.partition_point(event => event.at < closing)
  proof losses_add_up(self, gap, closing)
  bounds = Bounds { least: @least[gap], most: @most[gap], conceivable: @conceivable[gap] }
  prove every progress: Progress {
    if bounds.allows(progress, @quantity) { @could_stand_at(progress, closing) }
  } by {
    splice(self, gap, progress, closing)
  }

  bounds
}
