import ./journey { Event, Journey }

// Each handoff has a day, and the month closes as day 0 begins.
fn position_of_100(bought_at: Step?, sold_at: Step?, days: [(Int, Step, Quantity)]) -> Position {
  closing = Moment.epoch()
  handoffs = days.map(((day, step, quantity)) => Event { step, quantity, at: closing + 24h * day })
  followed = Journey.of(100, handoffs) else panic("they fit")
  Terms { bought_at, sold_at }.position(100, followed.at(closing))
}

fn Position.counts(self) -> [Int; 4] {
  [@owners.supplier, @owners.company, @owners.customer, @owners.undecided]
}

test "the contract decides who owns goods at sea" {
  at_sea: List<(Int, Step, Quantity)> = [(-5, :pickup, 100), (-3, :loading, 60), (2, :loading, 40)]
  expect position_of_100(:pickup, none, at_sea).counts() == [0, 100, 0, 0]
  expect position_of_100(:loading, none, at_sea).counts() == [40, 60, 0, 0]
  expect position_of_100(:delivery, none, at_sea).counts() == [100, 0, 0, 0]
  expect position_of_100(none, :loading, at_sea).counts() == [0, 40, 60, 0]
  expect position_of_100(:pickup, :loading, at_sea).counts() == [0, 40, 60, 0]
  expect position_of_100(:loading, :loading, at_sea).counts() == [40, 0, 60, 0]
}

test "a missing loading matters only if it could be on either side of the closing" {
  expect position_of_100(:loading, none, [(-5, :pickup, 100), (4, :delivery, 70)]).counts()
    == [30, 0, 0, 70]
  expect position_of_100(:loading, none, [(-5, :pickup, 100), (-1, :delivery, 70)]).counts()
    == [30, 70, 0, 0]
  expect position_of_100(:loading, none, [(1, :pickup, 100), (4, :delivery, 70)]).counts()
    == [100, 0, 0, 0]
  expect position_of_100(:pickup, none, [(-5, :pickup, 100), (4, :delivery, 70)]).counts()
    == [0, 100, 0, 0]
}

test "units that rest on silence are unconfirmed" {
  expect position_of_100(:loading, none, [(-5, :pickup, 100), (2, :loading, 30)]).unconfirmed == 70
  expect position_of_100(:loading, none, [(1, :pickup, 100)]).unconfirmed == 0
}

test "the company's goods are in transit between its warehouse and the other party" {
  days: List<(Int, Step, Quantity)> = [(-5, :pickup, 90), (-3, :loading, 60), (-1, :delivery, 25)]
  expect position_of_100(:loading, none, days).company_in_transit == 35
  expect position_of_100(none, :loading, days).company_in_transit == 30
  expect position_of_100(:pickup, :delivery, days).company_in_transit == 65
  expect position_of_100(none, :loading, days).held_for_customer == 35
  expect position_of_100(:loading, none, days).held_for_customer == 0
}

expect not can_pass(none, none) and not can_pass(:delivery, :loading)

// ## Against units with real histories

type Wait = Int where 0 <= it <= 2

// One unit's three handoffs. Each comes some days after the last, and may go unrecorded.
data Trip { waits: [Wait; 3], is_recorded: [Bool; 3] }

fn Trip.day(self, step: Step) -> Int { @waits[..Int(step) + 1].sum() - 3 }

test "true records always fit, and nobody is given a unit that wasn't theirs" (
  trips: List<Trip>,
  terms: Terms,
) {
  closing = Moment.epoch()
  var handoffs = List<Event>(), supplier = 0, customer = 0
  for trip in trips {
    if terms.bought_at is some(step) and trip.day(step) >= 0 { supplier += 1 }
    if terms.sold_at is some(step) and trip.day(step) < 0 { customer += 1 }
    for step in Step.all {
      if trip.is_recorded[Int(step)] {
        handoffs.push(Event { step, quantity: 1, at: closing + 24h * trip.day(step) })
      }
    }
  }

  followed = Journey.of(trips.size, handoffs) else panic("true records were refused")
  found = terms.position(trips.size, followed.at(closing))
  overstated = max(found.owners.supplier - supplier, 0)
    + max(found.owners.customer - customer, 0)
    + max(found.owners.company - (trips.size - supplier - customer), 0)
  expect overstated <= found.unconfirmed
  if trips.all(trip => trip.is_recorded[2]) { expect overstated == 0 }
  if handoffs.size == 3 * trips.size { expect found.owners.undecided == 0 }
}
