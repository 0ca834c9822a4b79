// How far a shipment's units had got at any moment, as far as its handoffs and losses show. Units
// are counted and not named, so a handoff of 40 moves any 40 that were ready for it.

part proofs/journey

import json { Json }
import sql { Row }
import ./best_times
import ./leeway { Leeway }

// The handoffs that every unit goes through, in order.
pub type Step = pickup | loading | delivery
pub Step is Json
pub Step is Row

pub type Quantity = Int where 0 <= it <= 1_000_000_000

// A handoff, or else the loss of units that went through `step` and no further. If it has only a
// date, it happened sometime from `not_before` to `not_after`, and `at` is just one such time.
pub data Event is Row {
  step: Step,
  quantity: Quantity,
  at: Moment,
  is_loss: Bool = false,
  not_before: Moment? = none,
  not_after: Moment? = none,
} where (not is_loss or step is not :delivery) and (not_before else at) <= at <= (not_after else at)

pub fn Event.earliest(self) -> Moment { @not_before else @at }
pub fn Event.latest(self) -> Moment { @not_after else @at }

pub spec fn total(events: [Event]) -> Int { events.sum(event => event.quantity) }

// Of the events at one moment, the handoffs come in the order of their steps, and then the losses.
fn Event.rank(self) -> Int {
  if @is_loss { Step.all.size } else { Int(@step) }
}

// How many units have been through each step, and how many have been lost. A delivered unit counts
// in all three steps, and a lost one in those that it went through.
pub data Progress {
  picked_up: Int,
  loaded: Int,
  delivered: Int,
  lost_after_pickup: Int = 0,
  lost_after_loading: Int = 0,
}

const not_started = Progress { picked_up: 0, loaded: 0, delivered: 0 }

pub fn Progress.past(self, step: Step) -> Int {
  match step {
    :pickup => @picked_up
    :loading => @loaded
    :delivery => @delivered
  }
}

pub fn Progress.lost(self) -> Int { @lost_after_pickup + @lost_after_loading }

// The progress of the units that haven't been lost.
pub fn Progress.without_losses(self) -> Progress {
  Progress {
    picked_up: @picked_up - @lost(),
    loaded: @loaded - @lost_after_loading,
    delivered: @delivered,
  }
}

// Lost units take no further step.
pub fn is_possible(progress: Progress, quantity: Int) -> Bool {
  0 <= progress.delivered <= progress.loaded <= progress.picked_up <= quantity
    and 0 <= progress.lost_after_loading <= progress.loaded - progress.delivered
    and 0 <= progress.lost_after_pickup <= progress.picked_up - progress.loaded
}

// This compares two accounts of one moment. They agree on the losses, which are all recorded.
pub fn is_no_further(a: Progress, b: Progress) -> Bool {
  a.picked_up <= b.picked_up
    and a.loaded <= b.loaded
    and a.delivered <= b.delivered
    and a.lost_after_pickup == b.lost_after_pickup
    and a.lost_after_loading == b.lost_after_loading
}

spec fn Event.handed_off(self, step: Step) -> Int {
  if not @is_loss and @step == step { @quantity } else { 0 }
}

spec fn Event.lost_after(self, step: Step) -> Int {
  if @is_loss and @step == step { @quantity } else { 0 }
}

// Nothing goes backward, and the event took place. So may handoffs that weren't recorded, but no
// other loss.
spec fn can_follow(earlier: Progress, event: Event, later: Progress) -> Bool {
  later.picked_up - earlier.picked_up >= event.handed_off(:pickup)
    and later.loaded - earlier.loaded >= event.handed_off(:loading)
    and later.delivered - earlier.delivered >= event.handed_off(:delivery)
    and later.lost_after_pickup - earlier.lost_after_pickup == event.lost_after(:pickup)
    and later.lost_after_loading - earlier.lost_after_loading == event.lost_after(:loading)
}

// Whether this could be what really happened, with one item for each gap between the events.
pub spec fn is_history(history: [Progress], quantity: Int, events: [Event]) -> Bool {
  history.size == events.size + 1
    and history[0].lost_after_pickup == 0
    and history[0].lost_after_loading == 0
    and every i in 0..history.size { is_possible(history[i], quantity) }
    and every i in 0..events.size { can_follow(history[i], events[i], history[i + 1]) }
}

// The least progress there can be after this event, which proves the steps before it.
fn Progress.after(self, event: Event) -> Progress {
  var next = self
  match event.step {
    :pickup if event.is_loss => next.lost_after_pickup += event.quantity
    :loading if event.is_loss => next.lost_after_loading += event.quantity
    :pickup => next.picked_up += event.quantity
    :loading => next.loaded += event.quantity
    :delivery => next.delivered += event.quantity
  }

  next.loaded = max(next.loaded, next.delivered + next.lost_after_loading)
  next.picked_up = max(next.picked_up, next.loaded + next.lost_after_pickup)
  next
}

// The most progress there can have been before this event, which rules out the steps after it.
fn Progress.before(self, event: Event) -> Progress {
  var earlier = self
  match event.step {
    :pickup if event.is_loss => earlier.lost_after_pickup -= event.quantity
    :loading if event.is_loss => earlier.lost_after_loading -= event.quantity
    :pickup => earlier.picked_up -= event.quantity
    :loading => earlier.loaded -= event.quantity
    :delivery => earlier.delivered -= event.quantity
  }

  earlier.loaded = min(earlier.loaded, earlier.picked_up - earlier.lost_after_pickup)
  earlier.delivered = min(earlier.delivered, earlier.loaded - earlier.lost_after_loading)
  earlier
}

// What's known of a shipment's progress at one moment.
pub data Bounds {
  least: Progress,        // The events before that moment prove this much.
  most: Progress,         // Counting the handoffs that are proved, at a time nobody recorded.
  conceivable: Progress,  // Counting those that nothing yet shows to have happened at all.

  // Those leave out the losses that have only a date, if the moment is within their day.
  perhaps_lost_after_pickup: Int = 0,
  perhaps_lost_after_loading: Int = 0,
}

pub fn is_in_order(bounds: Bounds, quantity: Int) -> Bool {
  is_possible(bounds.least, quantity)
    and is_possible(bounds.most, quantity)
    and is_possible(bounds.conceivable, quantity)
    and is_no_further(bounds.least, bounds.most)
    and is_no_further(bounds.most, bounds.conceivable)
    and bounds.perhaps_lost_after_pickup >= 0
    and bounds.perhaps_lost_after_loading >= 0
}

pub spec fn Bounds.perhaps_lost(self) -> Int {
  @perhaps_lost_after_pickup + @perhaps_lost_after_loading
}

pub spec fn Bounds.allows(self, progress: Progress, quantity: Int) -> Bool {
  is_possible(progress, quantity)
    and @least.picked_up <= progress.picked_up <= @most.picked_up
    and @least.loaded <= progress.loaded <= @most.loaded
    and @least.delivered <= progress.delivered <= @most.delivered
    and 0 <= progress.lost_after_pickup - @least.lost_after_pickup <= @perhaps_lost_after_pickup
    and 0 <= progress.lost_after_loading - @least.lost_after_loading <= @perhaps_lost_after_loading
}

// A shipment's events in order of time. The other lists have the `Bounds` for each gap between
// them, so item i is for the time just before event i, and the last is for after them all. They
// take dates at their best times, so a journey that has one gets its bounds from `leeway`.
pub type Journey {
  pub readonly quantity: Quantity,
  pub readonly events: List<Event>,
  least: List<Progress>,
  most: List<Progress>,
  conceivable: List<Progress>,
  leeway: Leeway?,
}
  claim every i in 0..@events.size {
    every j in 0..i { @events[j].at <= @events[i].at }
  }

  // Each bound could be what really happened, so no unit is left in doubt without cause.
  claim is_history(@least, @quantity, @events)
  claim is_history(@most, @quantity, @events) and @most[@events.size] == @least[@events.size]
  claim is_history(@conceivable, @quantity, @events)
  claim every i in 0..=@events.size { @least[i].delivered == @most[i].delivered }
  claim is_lowest(@least, @quantity, @events)
  claim is_highest(@most, @quantity, @events)
  claim is_highest(@conceivable, @quantity, @events)
  claim {
    end = @conceivable[@events.size]
    end.delivered + end.lost_after_pickup + end.lost_after_loading == @quantity
  }

// Whether every event has a time of day.
pub spec fn Journey.is_timed(self) -> Bool { @leeway is none }

// No history is ever behind this one.
spec fn is_lowest(trail: [Progress], quantity: Int, events: [Event]) -> Bool {
  every history: List<Progress> {
    if is_history(history, quantity, events) and trail.size <= history.size {
      every i in 0..trail.size { is_no_further(trail[i], history[i]) }
    }
  }
}

// No history is ever ahead of this one, unless it ends ahead.
spec fn is_highest(trail: [Progress], quantity: Int, events: [Event]) -> Bool {
  trail.size == events.size + 1 and every history: List<Progress> {
    if is_history(history, quantity, events)
        and is_no_further(history[events.size], trail[events.size]) {
      every i in 0..trail.size { is_no_further(history[i], trail[i]) }
    }
  }
}

spec fn has_only_recorded_deliveries(trail: [Progress], events: [Event]) -> Bool {
  trail.size == events.size + 1 and every i, event in events {
    trail[i + 1].delivered - trail[i].delivered
      == if event.step is :delivery { event.quantity } else { 0 }
  }
}

// Take any two times, in microseconds. A unit can't be in more than one of these: the deliveries
// and the losses after loading before the first, the loadings between the two, the losses after
// pickup before the second, and the pickups from the second on.
pub spec fn units_needed(events: [Event], first: Int, second: Int) -> Int {
  events.sum(event => {
    at = event.at.micros()
    counts = match event.step {
      :delivery => at < first
      :loading => if event.is_loss { at < first } else { first <= at < second }
      :pickup => if event.is_loss { at < second } else { second <= at }
    }

    if counts { event.quantity } else { 0 }
  })
}

// Whether the events fit if each was at its `at`.
pub spec fn fits(events: [Event], quantity: Int) -> Bool {
  every first: Int {
    every second: Int {
      if first <= second { units_needed(events, first, second) <= quantity }
    }
  }
}

// This counts an event only if `units_needed` would at every time within its day.
pub spec fn surely_needed(events: [Event], first: Int, second: Int) -> Int {
  events.sum(event => {
    (earliest, latest) = (event.earliest().micros(), event.latest().micros())
    counts = match event.step {
      :delivery => latest < first
      :loading => if event.is_loss { latest < first } else { first <= earliest and latest < second }
      :pickup => if event.is_loss { latest < second } else { second <= earliest }
    }

    if counts { event.quantity } else { 0 }
  })
}

// Whether the events fit at some times within their days. This doesn't depend on the order that
// they're listed in. The database keeps it too, as `handoffs_fit`.
pub spec fn could_fit(events: [Event], quantity: Int) -> Bool {
  every first: Int {
    every second: Int {
      if first <= second { surely_needed(events, first, second) <= quantity }
    }
  }
}

// Whether `parts` could be how the event's units really moved, together or not.
spec fn Event.could_be(self, parts: [Event]) -> Bool {
  parts.sum(part => part.quantity) == @quantity and every part in parts {
    part.step == @step and part.is_loss == @is_loss and @earliest() <= part.at <= @latest()
  }
}

// Records that could all be true are never a contradiction. `real` has what happened for each one.
pub proof fn true_records_fit(quantity: Quantity, recorded: [Event], real: [List<Event>]) {
  require real.size == recorded.size, every i, event in recorded { event.could_be(real[i]) }
  claim if fits(real.flat_map(parts => parts), quantity) { could_fit(recorded, quantity) }

  prove every first: Int {
    every second: Int {
      surely_needed(recorded, first, second)
        <= units_needed(real.flat_map(parts => parts), first, second)
    }
  } by {
    real_times_need_more(recorded, real, first, second)
  }
}

// So voiding a handoff or a loss needs no check.
pub proof fn the_rest_still_fit(quantity: Quantity, recorded: [Event], voided: Int, rest: [Event]) {
  require 0 <= voided < recorded.size, is_permutation(rest, recorded.without(voided))
  claim if Journey.of(quantity, recorded) is not none { Journey.of(quantity, rest) is not none }
}

fn has_dates(events: [Event]) -> Bool { events.any(event => event.earliest() != event.latest()) }

// Returns none if the events can't all be true of so few units, at any times within their days.
pub fn Journey.of(quantity: Quantity, recorded: [Event]) -> Journey? {
  claim never panics
  claim (result is not none) == could_fit(recorded, quantity)
  claim if result is some(journey) {
    journey.quantity == quantity
      and journey.is_timed() == not has_dates(recorded)
      and if journey.is_timed() { is_permutation(journey.events, recorded) }
  }

  proof same_fit(recorded, quantity)
  if has_dates(recorded) {
    Journey.dated(quantity, recorded)
  } else {
    Journey.timed(quantity, recorded)
  }
}

fn Journey.dated(quantity: Quantity, recorded: [Event]) -> Journey? {
  claim (result is not none) == could_fit(recorded, quantity)
  claim if result is some(journey) { journey.quantity == quantity and not journey.is_timed() }

  var journey = try Journey.timed(quantity, best_times.of(recorded))
  end = journey.events.size
  proof few_units_fit(recorded, quantity)
  journey.leeway = Leeway.of(recorded, journey.least[end], journey.conceivable[end])
  journey
}

// This takes each event to have been at its `at`.
fn Journey.timed(quantity: Quantity, recorded: [Event]) -> Journey? {
  claim (result is not none) == fits(recorded, quantity)
  claim if result is some(journey) {
    journey.quantity == quantity and journey.is_timed() and is_permutation(journey.events, recorded)
  }

  events = recorded.sorted_by(event => (event.at, event.rank()))
  least = try follow(quantity, events)
  proved = least[events.size]
  finished = Progress {
    ..proved,
    picked_up: quantity,
    loaded: quantity - proved.lost_after_pickup,
    delivered: quantity - proved.lost(),
  }

  most = trace_back(quantity, events, least, proved)
  conceivable = trace_back(quantity, events, least, finished)
  Journey { quantity, events, least, most, conceivable, leeway: none }
}

// Saved events fit, since each was checked as it was added and the rest still fit after a void.
pub fn Journey.of_saved(quantity: Quantity, recorded: [Event]) -> Journey {
  Journey.of(quantity, recorded) else panic("saved events fit their shipment")
}

fn follow(quantity: Quantity, events: [Event]) -> List<Progress>? {
  proved require is_in_sequence(events)
  claim (result is not none) == fits(events, quantity)
  claim if result is some(trail) {
    is_history(trail, quantity, events)
      and is_lowest(trail, quantity, events)
      and has_only_recorded_deliveries(trail, events)
  }

  claim if result is none {
    every history: List<Progress> { not is_history(history, quantity, events) }
  }

  var trail: List<Progress> = [not_started]
  for i, event in events {
    invariant is_history(trail, quantity, events[..i]) and is_lowest(trail, quantity, events)
    invariant chain(events[..i]).matches(trail[i])

    next = trail[i].after(event)
    proof fits_by_chain(events, i + 1, quantity)
    if next.picked_up > quantity { return none }
    trail.push(next)
  }

  proof fits_by_chain(events, events.size, quantity)
  trail
}

fn trace_back(
  quantity: Quantity,
  events: [Event],
  least: [Progress],
  end: Progress,
) -> List<Progress> {
  proved require is_history(least, quantity, events)
  proved require is_possible(end, quantity) and is_no_further(least[events.size], end)
  claim is_history(result, quantity, events) and result[events.size] == end
  claim is_highest(result, quantity, events)
  claim if has_only_recorded_deliveries(least, events) and end == least[events.size] {
    every i in 0..=events.size { result[i].delivered == least[i].delivered }
  }

  var trail = List.filled(events.size + 1, end)
  for i in reverse 0..events.size {
    // It never falls behind `least`, so no count goes below 0.
    invariant is_no_further(least[i], trail[i])

    // The part that's done is a history of the later events.
    invariant every j in i..events.size { can_follow(trail[j], events[j], trail[j + 1]) }

    // No history is ahead of that part, unless it ends ahead.
    invariant every history: List<Progress> {
      if is_history(history, quantity, events) and is_no_further(history[events.size], end) {
        every j in i..=events.size { is_no_further(history[j], trail[j]) }
      }
    }

    trail[i] = trail[i + 1].before(events[i])
  }

  trail
}

spec fn Journey.is_gap_at(self, gap: Int, closing: Moment) -> Bool {
  every i in 0..@events.size { (@events[i].at < closing) == (i < gap) }
}

// Whether this history fits the records, and adds only the handoffs that they prove.
spec fn Journey.is_explained_by(self, history: [Progress]) -> Bool {
  is_history(history, @quantity, @events) and history[@events.size] == @least[@events.size]
}

// Whether the shipment stood like this at the closing, for some times of the missing handoffs.
pub spec fn Journey.could_stand_at(self, progress: Progress, closing: Moment) -> Bool {
  any history: List<Progress> {
    any gap in 0..=@events.size {
      @is_explained_by(history) and @is_gap_at(gap, closing) and history[gap] == progress
    }
  }
}

// The shipment can be as slow as possible until the closing, and as fast as possible after it.
proof fn splice(journey: Journey, gap: Int, progress: Progress, closing: Moment) {
  require 0 <= gap <= journey.events.size, journey.is_gap_at(gap, closing)
  require is_possible(progress, journey.quantity)
  require is_no_further(journey.least[gap], progress), is_no_further(progress, journey.most[gap])
  claim journey.could_stand_at(progress, closing)

  history = journey.least[..gap] + [progress] + journey.most[gap + 1..]
  prove journey.is_explained_by(history) and history[gap] == progress
}

// The units that the records say were lost before the closing, with this as their last step.
pub spec fn Journey.lost_by(self, closing: Moment, step: Step) -> Int {
  @events.sum(event => if event.at < closing { event.lost_after(step) } else { 0 })
}

// An event at the very moment of the closing belongs to the next month.
pub fn Journey.at(self, closing: Moment) -> Bounds {
  claim is_in_order(result, @quantity)

  // Times leave no doubt about the losses or the deliveries, since no later step can prove one.
  claim if @is_timed() {
    result.least.lost_after_pickup == @lost_by(closing, :pickup)
      and result.least.lost_after_loading == @lost_by(closing, :loading)
      and result.perhaps_lost() == 0
      and result.least.delivered == result.most.delivered
  }

  // The bounds are no wider than they have to be, since each is part of a possible history.
  claim every gap in 0..=@events.size {
    if @is_timed() and @is_gap_at(gap, closing) {
      result.least == @least[gap] and result.most == @most[gap]
    }
  }

  // Whatever really happened is within the bounds. For `most`, that's if nothing has happened yet
  // but what the events prove.
  claim every history: List<Progress> {
    every gap in 0..=@events.size {
      if @is_timed() and is_history(history, @quantity, @events) and @is_gap_at(gap, closing) {
        is_no_further(result.least, history[gap])
          and is_no_further(history[gap], result.conceivable)
          and if history[@events.size] == @least[@events.size] {
            is_no_further(history[gap], result.most)
          }
      }
    }
  }

  // And all that's between `least` and `most` could really have happened.
  claim every progress: Progress {
    if @is_timed() {
      result.allows(progress, @quantity) == @could_stand_at(progress, closing)
    }
  }

  if @leeway is some(widened) {
    found = widened.at(closing)
    if not is_in_order(found, @quantity) { panic("a journey fits within its days") }
    return found
  }

  gap = @events.partition_point(event => event.at < closing)
  proof losses_add_up(self, gap, closing)
  bounds = Bounds { least: @least[gap], most: @most[gap], conceivable: @conceivable[gap] }
  prove every progress: Progress {
    if bounds.allows(progress, @quantity) { @could_stand_at(progress, closing) }
  } by {
    splice(self, gap, progress, closing)
  }

  bounds
}

// Units that must have been through a step, though nobody recorded it. It has no time.
pub data Missing is Json { step: Step, quantity: Int }

pub fn Journey.missing(self) -> List<Missing> {
  proved = @least[@events.size]
  Step.all
    .map(step => {
      recorded = @events.sum(event => if event.step == step and not event.is_loss {
        event.quantity
      } else {
        0
      })

      Missing { step, quantity: proved.past(step) - recorded }
    })
    .filter(missing => missing.quantity > 0)
}
