// How far a shipment's units had got at any moment, as far as its handoffs and losses show. Units
// are counted and not named, so a handoff of 40 moves any 40 that were ready for it.
//
// If every record has a time, timeline.stet has the answer. If some have only a date, leeway.stet
// has it, once best_times.stet has found how much they prove.

part proofs/journey

import json { Json }
import sql { Row }
import ./best_times
import ./leeway { Leeway }
import ./local_time { When }
import ./timeline { Event, Timeline, far_off, fits, units_needed }

// ## Records

// The handoffs that every unit goes through, in order.
pub type Step = pickup | loading | delivery
pub Step is Json
pub Step is Row

pub type Quantity = Int where 0 <= it <= 1_000_000_000

// What a forwarder has entered: a handoff, or else the loss of units that went through `step` and
// no further.
pub data Record is Row { step: Step, quantity: Quantity, when: When, is_loss: Bool }
  where not is_loss or step is not :delivery

// These two are the same unless it has only a date. They're all that a journey knows of its time.
pub fn Record.earliest(self) -> Moment { @when.not_before else @when.at }
pub fn Record.latest(self) -> Moment { @when.not_after else @when.at }

// The event that it was, if its units all moved at this moment.
pub fn Record.taken_at(self, at: Moment) -> Event {
  Event { step: @step, quantity: @quantity, at, is_loss: @is_loss }
}

pub spec fn total(records: [Record]) -> Int { records.sum(record => record.quantity) }

// ## Progress

// How many units have been through each step, and how many have been lost. A delivered unit counts
// in all three steps, and a lost one in those that it went through.
pub data Progress {
  picked_up: Int,
  loaded: Int,
  delivered: Int,
  lost_after_pickup: Int = 0,
  lost_after_loading: Int = 0,
}

pub fn Progress.past(self, step: Step) -> Int {
  match step {
    :pickup => @picked_up
    :loading => @loaded
    :delivery => @delivered
  }
}

pub fn Progress.lost(self) -> Int { @lost_after_pickup + @lost_after_loading }

// The progress of the units that haven't been lost.
pub fn Progress.without_losses(self) -> Progress {
  Progress {
    picked_up: @picked_up - @lost(),
    loaded: @loaded - @lost_after_loading,
    delivered: @delivered,
  }
}

// Where the shipment ends up if every unit that hasn't been lost is delivered.
pub fn Progress.finished(self, quantity: Quantity) -> Progress {
  Progress {
    ..self,
    picked_up: quantity,
    loaded: quantity - @lost_after_pickup,
    delivered: quantity - @lost(),
  }
}

// Lost units take no further step.
pub fn is_possible(progress: Progress, quantity: Int) -> Bool {
  0 <= progress.delivered <= progress.loaded <= progress.picked_up <= quantity
    and 0 <= progress.lost_after_loading <= progress.loaded - progress.delivered
    and 0 <= progress.lost_after_pickup <= progress.picked_up - progress.loaded
}

// This compares two accounts of one moment. They agree on the losses, which are all recorded.
pub fn is_no_further(a: Progress, b: Progress) -> Bool {
  a.picked_up <= b.picked_up
    and a.loaded <= b.loaded
    and a.delivered <= b.delivered
    and a.lost_after_pickup == b.lost_after_pickup
    and a.lost_after_loading == b.lost_after_loading
}

// What's known of a shipment's progress at one moment.
pub data Bounds {
  least: Progress,        // The records before that moment prove this much.
  most: Progress,         // Counting the handoffs that are proved, at a time nobody recorded.
  conceivable: Progress,  // Counting those that nothing yet shows to have happened at all.

  // Those leave out the losses that have only a date, if the moment is within their day.
  perhaps_lost_after_pickup: Int = 0,
  perhaps_lost_after_loading: Int = 0,
}

pub fn is_in_order(bounds: Bounds, quantity: Int) -> Bool {
  is_possible(bounds.least, quantity)
    and is_possible(bounds.most, quantity)
    and is_possible(bounds.conceivable, quantity)
    and is_no_further(bounds.least, bounds.most)
    and is_no_further(bounds.most, bounds.conceivable)
    and bounds.perhaps_lost_after_pickup >= 0
    and bounds.perhaps_lost_after_loading >= 0
}

pub spec fn Bounds.perhaps_lost(self) -> Int {
  @perhaps_lost_after_pickup + @perhaps_lost_after_loading
}

pub spec fn Bounds.allows(self, progress: Progress, quantity: Int) -> Bool {
  is_possible(progress, quantity)
    and @least.picked_up <= progress.picked_up <= @most.picked_up
    and @least.loaded <= progress.loaded <= @most.loaded
    and @least.delivered <= progress.delivered <= @most.delivered
    and 0 <= progress.lost_after_pickup - @least.lost_after_pickup <= @perhaps_lost_after_pickup
    and 0 <= progress.lost_after_loading - @least.lost_after_loading <= @perhaps_lost_after_loading
}

// ## Which records fit

// This counts a record only if `units_needed` would at every time within its day.
pub spec fn surely_needed(records: [Record], first: Int, second: Int) -> Int {
  records.sum(record => {
    (earliest, latest) = (record.earliest().micros(), record.latest().micros())
    counts = match record.step {
      :delivery => latest < first
      :loading => if record.is_loss {
        latest < first
      } else {
        first <= earliest and latest < second
      }
      :pickup => if record.is_loss { latest < second } else { second <= earliest }
    }

    if counts { record.quantity } else { 0 }
  })
}

// Whether the records fit at some times within their days. This doesn't depend on the order that
// they're listed in. The database keeps it too, as `handoffs_fit`.
pub spec fn could_fit(records: [Record], quantity: Int) -> Bool {
  every first: Int {
    every second: Int {
      if first <= second { surely_needed(records, first, second) <= quantity }
    }
  }
}

// Whether `parts` could be how the record's units really moved, together or not.
spec fn Record.could_be(self, parts: [Event]) -> Bool {
  parts.sum(part => part.quantity) == @quantity and every part in parts {
    part.step == @step and part.is_loss == @is_loss and @earliest() <= part.at <= @latest()
  }
}

// Records that could all be true are never a contradiction. `real` has what happened for each one.
pub proof fn true_records_fit(quantity: Quantity, records: [Record], real: [List<Event>]) {
  require real.size == records.size, every i, record in records { record.could_be(real[i]) }
  claim if fits(real.flat_map(parts => parts), quantity) { could_fit(records, quantity) }

  prove every first: Int {
    every second: Int {
      surely_needed(records, first, second)
        <= units_needed(real.flat_map(parts => parts), first, second)
    }
  } by {
    real_times_need_more(records, real, first, second)
  }
}

// So voiding a handoff or a loss needs no check.
pub proof fn the_rest_still_fit(
  quantity: Quantity,
  records: [Record],
  voided: Int,
  rest: [Record],
) {
  require 0 <= voided < records.size, is_permutation(rest, records.without(voided))
  claim if Journey.of(quantity, records) is not none { Journey.of(quantity, rest) is not none }
}

// ## Journeys

type Course = timed(Timeline) | dated(Leeway)

// A shipment's records, and all that follows from them.
pub type Journey {
  pub readonly quantity: Quantity,
  pub readonly records: List<Record>,
  proved: Progress,  // The least progress there can be after all of the records.
  course: Course,
}
  claim match @course {
    :timed(timed) => timed.quantity == @quantity
      and not has_dates(@records)
      and is_permutation(timed.events, at_their_times(@records))
    :dated(dated) => dated.quantity == @quantity and has_dates(@records)
  }

fn has_dates(records: [Record]) -> Bool {
  records.any(record => record.earliest() != record.latest())
}

// This is for records that have no dates.
fn at_their_times(records: [Record]) -> List<Event> {
  records.map(record => record.taken_at(record.latest()))
}

// Returns none if the records can't all be true of so few units, at any times within their days.
pub fn Journey.of(quantity: Quantity, take records: List<Record>) -> Journey? {
  claim never panics
  claim (result is not none) == could_fit(records, quantity)
  claim if result is some(journey) { journey.quantity == quantity and journey.records == records }

  if has_dates(records) {
    proved = try timeline.proved_by(quantity, best_times.of(records))
    proof few_units_fit(records, quantity)
    course = Course.dated(Leeway.of(quantity, records, proved))
    return Journey { quantity, records, proved, course }
  }

  proof same_fit(records, quantity)
  timed = try Timeline.of(quantity, at_their_times(records))
  Journey { quantity, records, proved: timed.proved(), course: :timed(timed) }
}

// Saved records fit, since each was checked as it was added and the rest still fit after a void.
pub fn Journey.of_saved(quantity: Quantity, take records: List<Record>) -> Journey {
  Journey.of(quantity, records) else panic("saved records fit their shipment")
}

// Whether every record has a time of day.
pub spec fn Journey.is_timed(self) -> Bool { @course is :timed(_) }

// Whether a timed shipment stood like this at the closing, for some times of the missing handoffs.
pub spec fn Journey.could_stand_at(self, progress: Progress, closing: Moment) -> Bool {
  @course is :timed(timed) and timed.could_stand_at(progress, closing)
}

// The units that the records say were lost before the closing, with this as their last step.
pub spec fn Journey.lost_by(self, closing: Moment, step: Step) -> Int {
  @records.sum(record => {
    if record.is_loss and record.step == step and record.latest() < closing {
      record.quantity
    } else {
      0
    }
  })
}

// A record at the very moment of the closing belongs to the next month.
pub fn Journey.at(self, closing: Moment) -> Bounds {
  claim is_in_order(result, @quantity)

  // So all that `Timeline.at` claims is true of a timed journey.
  claim if @course is :timed(timed) { result == timed.at(closing) }

  // These are what the ledger goes by.
  claim if @is_timed() {
    result.least.lost_after_pickup == @lost_by(closing, :pickup)
      and result.least.lost_after_loading == @lost_by(closing, :loading)
      and result.perhaps_lost() == 0
      and result.least.delivered == result.most.delivered
  }

  claim every progress: Progress {
    if @is_timed() {
      result.allows(progress, @quantity) == @could_stand_at(progress, closing)
    }
  }

  match @course {
    :timed(timed) => timed.at(closing)
    :dated(dated) => dated.at(closing)
  }
}

// Units that must have been through a step, though nobody recorded it. It has no time.
pub data Missing is Json { step: Step, quantity: Int }

pub fn Journey.missing(self) -> List<Missing> {
  Step.all
    .map(step => {
      recorded = @records.sum(record => if record.step == step and not record.is_loss {
        record.quantity
      } else {
        0
      })

      Missing { step, quantity: @proved.past(step) - recorded }
    })
    .filter(missing => missing.quantity > 0)
}
