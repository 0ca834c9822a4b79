// How far a shipment's units had got at any moment, as far as its handoffs show. Units are counted
// and not named, so a handoff of 40 moves any 40 that were ready for it.

import json { Json }
import sql { Row }

// The handoffs that every unit goes through, in order.
pub type Step = pickup | loading | delivery
pub Step is Json
pub Step is Row

pub type Quantity = Int where 0 <= it <= 1_000_000_000

pub data Handoff { step: Step, quantity: Quantity, at: Moment }

// How many units have been through each step. A delivered unit counts in all three.
pub data Progress { picked_up: Int, loaded: Int, delivered: Int }

const not_started = Progress { picked_up: 0, loaded: 0, delivered: 0 }

pub fn Progress.past(self, step: Step) -> Int {
  match step {
    :pickup => @picked_up
    :loading => @loaded
    :delivery => @delivered
  }
}

// The least progress there can be after this handoff, which proves the steps before it.
fn Progress.after(self, handoff: Handoff) -> Progress {
  var next = self
  match handoff.step {
    :pickup => next.picked_up += handoff.quantity
    :loading => next.loaded += handoff.quantity
    :delivery => next.delivered += handoff.quantity
  }

  next.loaded = max(next.loaded, next.delivered)
  next.picked_up = max(next.picked_up, next.loaded)
  next
}

// The most progress there can have been before this handoff, which rules out the steps after it.
fn Progress.before(self, handoff: Handoff) -> Progress {
  var earlier = self
  match handoff.step {
    :pickup => earlier.picked_up -= handoff.quantity
    :loading => earlier.loaded -= handoff.quantity
    :delivery => earlier.delivered -= handoff.quantity
  }

  earlier.loaded = min(earlier.loaded, earlier.picked_up)
  earlier.delivered = min(earlier.delivered, earlier.loaded)
  earlier
}

// What's known of a shipment's progress at one moment.
pub data Bounds {
  least: Progress,  // The handoffs before that moment prove this much.
  most: Progress,  // Counting those that are proved to have happened, at a time nobody recorded.
  conceivable: Progress,  // Counting those that nothing yet shows to have happened at all.
}

// A shipment's handoffs in order of time. The other lists have the `Bounds` for each gap between
// them, so item i is for the time just before handoff i, and the last is for after them all.
pub type Journey {
  pub readonly quantity: Quantity,
  pub readonly handoffs: List<Handoff>,
  least: List<Progress>,
  most: List<Progress>,
  conceivable: List<Progress>,
}

// Returns none if the handoffs can't all be true of so few units.
pub fn Journey.of(quantity: Quantity, recorded: [Handoff]) -> Journey? {
  handoffs = recorded.sorted_by(handoff => (handoff.at, Int(handoff.step)))
  least = try follow(quantity, handoffs)
  finished = Progress { picked_up: quantity, loaded: quantity, delivered: quantity }
  most = trace_back(handoffs, least[handoffs.size])
  conceivable = trace_back(handoffs, finished)
  Journey { quantity, handoffs, least, most, conceivable }
}

fn follow(quantity: Quantity, handoffs: [Handoff]) -> List<Progress>? {
  var trail: List<Progress> = [not_started]
  for i, handoff in handoffs {
    next = trail[i].after(handoff)
    if next.picked_up > quantity { return none }
    trail.push(next)
  }

  trail
}

fn trace_back(handoffs: [Handoff], end: Progress) -> List<Progress> {
  var trail = List.filled(handoffs.size + 1, end)
  for i in reverse 0..handoffs.size { trail[i] = trail[i + 1].before(handoffs[i]) }

  trail
}

// A handoff at the very moment of the closing belongs to the next month.
pub fn Journey.at(self, closing: Moment) -> Bounds {
  gap = @handoffs.partition_point(handoff => handoff.at < closing)
  Bounds { least: @least[gap], most: @most[gap], conceivable: @conceivable[gap] }
}

// Units that must have been through a step, though nobody recorded it. It has no time.
pub data Missing is Json { step: Step, quantity: Int }

pub fn Journey.missing(self) -> List<Missing> {
  proved = @least[@handoffs.size]
  Step.all
    .map(step => {
      recorded = @handoffs.sum(handoff => if handoff.step == step { handoff.quantity } else { 0 })
      Missing { step, quantity: proved.past(step) - recorded }
    })
    .filter(missing => missing.quantity > 0)
}
