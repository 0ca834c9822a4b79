// Who owned a shipment's units, given its contracts' terms and how far it had got.

import json { Json }
import ./journey { Bounds, Progress, Quantity, Step, is_in_order, is_no_further, is_possible }

// The handoffs at which the company takes ownership and gives it up. Goods that aren't bought come
// from its own stock, and goods that aren't sold go to it.
pub data Terms { bought_at: Step?, sold_at: Step? } where can_pass(bought_at, sold_at)

// There has to be a contract, and goods can't be sold before they're bought.
pub fn can_pass(bought_at: Step?, sold_at: Step?) -> Bool {
  bought = bought_at else return sold_at is not none
  sold = sold_at else return true
  Int(bought) <= Int(sold)
}

pub fn Terms.bought(self, quantity: Quantity, progress: Progress) -> Int {
  if @bought_at is some(step) { progress.past(step) } else { quantity }
}

pub fn Terms.sold(self, progress: Progress) -> Int {
  if @sold_at is some(step) { progress.past(step) } else { 0 }
}

// How many units each party owned.
pub data Owners is Json { supplier: Int, company: Int, customer: Int, undecided: Int }

pub type Party = supplier | company | customer
pub Party is Json

// A loss is borne by whoever owned the units once they'd been through its last step.
pub fn Terms.bearer(self, last_step: Step) -> Party {
  claim result == @owner_after(last_step)

  if @sold_at is some(step) and Int(step) <= Int(last_step) { return :customer }
  if @bought_at is some(step) and Int(step) > Int(last_step) { :supplier } else { :company }
}

// How many units each party had lost.
pub data Lost is Json { supplier: Int, company: Int, customer: Int }

pub spec fn Lost.of(self, party: Party) -> Int {
  match party {
    :supplier => @supplier
    :company => @company
    :customer => @customer
  }
}

fn Terms.lost_by(self, party: Party, progress: Progress) -> Int {
  (if @bearer(:pickup) == party { progress.lost_after_pickup } else { 0 })
    + (if @bearer(:loading) == party { progress.lost_after_loading } else { 0 })
}

// How many units each party really owned, if the shipment had really got this far. Nobody owns a
// lost unit.
pub spec data RealOwners { supplier: Int, company: Int, customer: Int }

pub spec fn Terms.real_owners(self, quantity: Int, progress: Progress) -> RealOwners {
  lost = progress.lost_after_pickup + progress.lost_after_loading
  supplier = match @bought_at {
    none => 0
    some(:pickup) => quantity - progress.picked_up
    some(:loading) => quantity - progress.loaded - progress.lost_after_pickup
    some(:delivery) => quantity - progress.delivered - lost
  }

  customer = match @sold_at {
    none => 0
    some(:pickup) => progress.picked_up - lost
    some(:loading) => progress.loaded - progress.lost_after_loading
    some(:delivery) => progress.delivered
  }

  RealOwners { supplier, company: quantity - lost - supplier - customer, customer }
}

// The counts that a report gives for the units whose owner is known.
pub spec type Tally = supplier | company | customer | company_in_transit | held_for_customer

pub spec fn Terms.real_count(self, tally: Tally, quantity: Int, progress: Progress) -> Int {
  real = @real_owners(quantity, progress)
  match tally {
    :supplier => real.supplier
    :company => real.company
    :customer => real.customer

    // Of the units that have left, and neither arrived nor been lost, those that are bought and not
    // sold.
    :company_in_transit => min(progress.picked_up, quantity - real.supplier)
      - progress.lost_after_pickup
      - progress.lost_after_loading
      - max(progress.delivered, real.customer)
    :held_for_customer => max(real.customer - progress.delivered, 0)
  }
}

// Who owned one unit, if they're numbered from 0 and go through each step in that order.
spec fn Terms.owner_of(self, unit: Int, progress: Progress) -> Party {
  if @sold_at is some(step) and unit < progress.past(step) { return :customer }
  if @bought_at is some(step) and unit >= progress.past(step) { :supplier } else { :company }
}

// Who owns a unit that has been through this step, and no further.
pub spec fn Terms.owner_after(self, step: Step) -> Party {
  @owner_of(0, Progress {
    picked_up: 1,
    loaded: Int(step is not :pickup),
    delivered: Int(step is :delivery),
  })
}

spec fn Terms.changing_hands(self, quantity: Int, from: Progress, to: Progress) -> Int {
  range_list(0, quantity).count(unit => @owner_of(unit, from) != @owner_of(unit, to))
}

// Of the first few units, those that change hands are bought or sold in between, or both.
proof fn count_changing_hands(
  terms: Terms,
  quantity: Quantity,
  from: Progress,
  to: Progress,
  first: Int,
) {
  require is_possible(from, quantity), is_possible(to, quantity), is_no_further(from, to)
  require 0 <= first <= quantity
  decreases first
  claim {
    bought = min(first, terms.bought(quantity, to)) - min(first, terms.bought(quantity, from))
    sold = min(first, terms.sold(to)) - min(first, terms.sold(from))
    both = max(min(first, terms.sold(to)) - terms.bought(quantity, from), 0)
    terms.changing_hands(first, from, to) == bought + sold - both
  }

  if first > 0 { count_changing_hands(terms, quantity, from, to, first - 1) }
}

// Take the units that aren't known to be lost, numbered in the order that they move. Returns how
// many of those from `first` up to `end` can't have been lost either, if they've got no further
// than `furthest`.
fn surely_left(bounds: Bounds, furthest: Progress, first: Int, end: Int) -> Int {
  (least, most) = (bounds.least.without_losses(), furthest.without_losses())
  ashore = overlap(first, end, least.loaded, most.picked_up)
  aboard = overlap(first, end, least.delivered, most.loaded)
  perhaps_lost =
    min(bounds.perhaps_lost_after_pickup, ashore) + min(bounds.perhaps_lost_after_loading, aboard)
  max(end - first, 0) - min(perhaps_lost, overlap(first, end, least.delivered, most.picked_up))
}

fn overlap(first: Int, end: Int, other_first: Int, other_end: Int) -> Int {
  max(min(end, other_end) - max(first, other_first), 0)
}

// A unit has an owner only if that's the same for any progress from the least to `furthest`.
fn Terms.owners_up_to(self, quantity: Quantity, bounds: Bounds, furthest: Progress) -> Owners {
  (least, most) = (bounds.least.without_losses(), furthest.without_losses())
  supplier = surely_left(bounds, furthest, @bought(quantity, most), quantity)
  company = surely_left(bounds, furthest, @sold(most), @bought(quantity, least))
  customer = surely_left(bounds, furthest, 0, @sold(least))
  Owners { supplier, company, customer, undecided: quantity - supplier - company - customer }
}

// A shipment at one closing. The counts after `lost` are parts of `owners`.
pub data Position is Json {
  owners: Owners,
  lost: Lost,
  company_in_transit: Int,  // The rest of the company's units are in its warehouse.
  held_for_customer: Int,  // These are the customer's, and not yet delivered.
  unconfirmed: Int,  // These have their owner only because no further handoff has been reported.
}

pub spec fn Position.accounts_for(self, quantity: Int) -> Bool {
  remaining = quantity - @lost.supplier - @lost.company - @lost.customer
  @owners.supplier + @owners.company + @owners.customer + @owners.undecided == remaining
    and @lost.supplier >= 0
    and @lost.company >= 0
    and @lost.customer >= 0
    and @owners.supplier >= 0
    and @owners.undecided >= 0
    and 0 <= @company_in_transit <= @owners.company
    and 0 <= @held_for_customer <= @owners.customer
    and 0 <= @unconfirmed <= remaining - @owners.undecided
}

pub spec fn Position.count(self, tally: Tally) -> Int {
  match tally {
    :supplier => @owners.supplier
    :company => @owners.company
    :customer => @owners.customer
    :company_in_transit => @company_in_transit
    :held_for_customer => @held_for_customer
  }
}

// The company owns least if its sale came as early as it can have, and all else as late.
spec fn Terms.leanest(self, bounds: Bounds) -> Progress {
  (least, most) = (bounds.least, bounds.most)
  match @sold_at {
    some(:pickup) => Progress { ..least, picked_up: most.picked_up }
    some(:loading) => Progress {
      ..least,
      picked_up: max(least.picked_up, most.loaded + most.lost_after_pickup),
      loaded: most.loaded,
    }
    some(:delivery) => Progress {
      ..least,
      picked_up: max(least.picked_up, most.delivered + most.lost()),
      loaded: max(least.loaded, most.delivered + most.lost_after_loading),
      delivered: most.delivered,
    }
    none => least
  }
}

pub fn Terms.position(self, quantity: Quantity, bounds: Bounds) -> Position {
  proved require is_in_order(bounds, quantity)
  claim result.accounts_for(quantity)

  // Each lost unit is the loss of whoever owned it then.
  claim every party: Party {
    result.lost.of(party)
      == (if @owner_after(:pickup) == party { bounds.least.lost_after_pickup } else { 0 })
        + (if @owner_after(:loading) == party { bounds.least.lost_after_loading } else { 0 })
  }

  // Nobody is given more units than they really owned, whenever the missing handoffs and the
  // dated records were. Goods that may have been delivered still count as on their way.
  claim every tally: Tally {
    every progress: Progress {
      if bounds.allows(progress, quantity)
          and (tally is :supplier | :company | :customer
            or progress.delivered == bounds.least.delivered) {
        result.count(tally) <= @real_count(tally, quantity, progress)
      }
    }
  }

  // Nor is anybody denied a unit that they must have owned.
  claim every tally: Tally {
    bounds.perhaps_lost() > 0 or any progress: Progress {
      bounds.allows(progress, quantity)
        and result.count(tally) == @real_count(tally, quantity, progress)
    }
  }

  // Even if handoffs have happened that nothing proves, only the unconfirmed units can be
  // misplaced.
  claim every progress: Progress {
    if (Bounds { ..bounds, most: bounds.conceivable }).allows(progress, quantity) {
      real = @real_owners(quantity, progress)
      max(result.owners.supplier - real.supplier, 0)
          + max(result.owners.company - real.company, 0)
          + max(result.owners.customer - real.customer, 0)
        <= result.unconfirmed
    }
  }

  // The undecided units are those that change hands between the two bounds, each counted once, and
  // at most as many more as may have been lost.
  claim {
    changing = @changing_hands(
      quantity - bounds.least.lost(),
      bounds.least.without_losses(),
      bounds.most.without_losses(),
    )
    changing <= result.owners.undecided <= changing + bounds.perhaps_lost()
  }

  remaining = quantity - bounds.least.lost()
  (least, most) = (bounds.least.without_losses(), bounds.most.without_losses())
  proof count_changing_hands(self, remaining, least, most, remaining)
  prove bounds.allows(@leanest(bounds), quantity)
  owners = @owners_up_to(remaining, bounds, bounds.most)
  certain = @owners_up_to(remaining, bounds, bounds.conceivable)

  // Each party keeps its certain units, whatever has happened, so only the rest can be misplaced.
  prove certain.supplier <= owners.supplier
    and certain.company <= owners.company
    and certain.customer <= owners.customer
  prove every progress: Progress {
    if (Bounds { ..bounds, most: bounds.conceivable }).allows(progress, quantity) {
      real = @real_owners(quantity, progress)
      certain.supplier <= real.supplier
        and certain.company <= real.company
        and certain.customer <= real.customer
    }
  }

  Position {
    owners,
    lost: Lost {
      supplier: @lost_by(:supplier, bounds.least),
      company: @lost_by(:company, bounds.least),
      customer: @lost_by(:customer, bounds.least),
    },
    company_in_transit: surely_left(
      bounds,
      bounds.most,
      max(@sold(most), least.delivered),
      min(@bought(remaining, least), least.picked_up),
    ),
    held_for_customer: surely_left(bounds, bounds.most, least.delivered, @sold(least)),
    unconfirmed: certain.undecided - owners.undecided,
  }
}
