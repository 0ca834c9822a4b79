import ./journey { Event, Journey }

type Days = List<(Int, Step, Quantity)>

// Each handoff and loss has a day, and the month closes as day 0 begins.
fn position_of_100(bought_at: Step?, sold_at: Step?, days: Days, lost: Days = []) -> Position {
  closing = Moment.epoch()
  handoffs = days.map(((day, step, quantity)) => Event { step, quantity, at: closing + 24h * day })
  losses = lost.map(((day, step, quantity)) => Event {
    step,
    quantity,
    at: closing + 24h * day,
    is_loss: true,
  })

  followed = Journey.of(100, handoffs + losses) else panic("they fit")
  Terms { bought_at, sold_at }.position(100, followed.at(closing))
}

fn Position.counts(self) -> [Int; 4] {
  [@owners.supplier, @owners.company, @owners.customer, @owners.undecided]
}

test "the contract decides who owns goods at sea" {
  at_sea: List<(Int, Step, Quantity)> = [(-5, :pickup, 100), (-3, :loading, 60), (2, :loading, 40)]
  expect position_of_100(:pickup, none, at_sea).counts() == [0, 100, 0, 0]
  expect position_of_100(:loading, none, at_sea).counts() == [40, 60, 0, 0]
  expect position_of_100(:delivery, none, at_sea).counts() == [100, 0, 0, 0]
  expect position_of_100(none, :loading, at_sea).counts() == [0, 40, 60, 0]
  expect position_of_100(:pickup, :loading, at_sea).counts() == [0, 40, 60, 0]
  expect position_of_100(:loading, :loading, at_sea).counts() == [40, 0, 60, 0]
}

test "a missing loading matters only if it could be on either side of the closing" {
  expect position_of_100(:loading, none, [(-5, :pickup, 100), (4, :delivery, 70)]).counts()
    == [30, 0, 0, 70]
  expect position_of_100(:loading, none, [(-5, :pickup, 100), (-1, :delivery, 70)]).counts()
    == [30, 70, 0, 0]
  expect position_of_100(:loading, none, [(1, :pickup, 100), (4, :delivery, 70)]).counts()
    == [100, 0, 0, 0]
  expect position_of_100(:pickup, none, [(-5, :pickup, 100), (4, :delivery, 70)]).counts()
    == [0, 100, 0, 0]
}

test "units that rest on silence are unconfirmed" {
  expect position_of_100(:loading, none, [(-5, :pickup, 100), (2, :loading, 30)]).unconfirmed == 70
  expect position_of_100(:loading, none, [(1, :pickup, 100)]).unconfirmed == 0
}

test "the company's goods are in transit between its warehouse and the other party" {
  days: List<(Int, Step, Quantity)> = [(-5, :pickup, 90), (-3, :loading, 60), (-1, :delivery, 25)]
  expect position_of_100(:loading, none, days).company_in_transit == 35
  expect position_of_100(none, :loading, days).company_in_transit == 30
  expect position_of_100(:pickup, :delivery, days).company_in_transit == 65
  expect position_of_100(none, :loading, days).held_for_customer == 35
  expect position_of_100(:loading, none, days).held_for_customer == 0
}

// 90 units are picked up and 60 loaded. 1 is lost after pickup, and 2 after loading.
fn with_losses(bought_at: Step?, sold_at: Step?) -> ([Int; 4], [Int; 3]) {
  position = position_of_100(
    bought_at,
    sold_at,
    [(-5, :pickup, 90), (-3, :loading, 60)],
    [(-2, :pickup, 1), (-1, :loading, 2)],
  )
  (position.counts(), [position.lost.supplier, position.lost.company, position.lost.customer])
}

test "lost units leave their owner, whose loss they are" {
  expect with_losses(:pickup, none) == ([10, 87, 0, 0], [0, 3, 0])
  expect with_losses(:loading, none) == ([39, 58, 0, 0], [1, 2, 0])
  expect with_losses(:delivery, none) == ([97, 0, 0, 0], [3, 0, 0])
  expect with_losses(none, :pickup) == ([0, 10, 87, 0], [0, 0, 3])
  expect with_losses(none, :loading) == ([0, 39, 58, 0], [0, 1, 2])
  expect with_losses(:loading, :loading) == ([39, 0, 58, 0], [1, 0, 2])
}

// These losses have only a date, and the closing falls within their day.
fn with_dated_losses(
  bought_at: Step?,
  sold_at: Step?,
  days: Days,
  lost: [(Step, Quantity)],
) -> Position {
  closing = Moment.epoch()
  handoffs = days.map(((day, step, quantity)) => Event { step, quantity, at: closing + 24h * day })
  losses = lost.map(((step, quantity)) => Event {
    step,
    quantity,
    at: closing - 1h,
    is_loss: true,
    not_before: closing - 13h,
    not_after: closing + 11h,
  })

  followed = Journey.of(100, handoffs + losses) else panic("they fit")
  Terms { bought_at, sold_at }.position(100, followed.at(closing))
}

test "units that may already have been lost are undecided, whoever had them" {
  days: Days = [(-5, :pickup, 90), (-3, :loading, 60)]
  lost: List<(Step, Quantity)> = [(:pickup, 1), (:loading, 2)]
  expect with_dated_losses(:loading, none, days, lost).counts() == [39, 58, 0, 3]
  expect with_dated_losses(:loading, none, days, lost).company_in_transit == 58
  expect with_dated_losses(none, :loading, days, lost).counts() == [0, 39, 58, 3]
  expect with_dated_losses(none, :loading, days, lost).held_for_customer == 58
  expect with_dated_losses(:pickup, none, days, lost).lost.company == 0
}

test "such a loss casts no doubt on units that it can't have been of" {
  expect with_dated_losses(:loading, none, [(-1, :delivery, 70)], [(:loading, 30)]).counts()
    == [0, 70, 0, 30]
  from_stock = with_dated_losses(none, :delivery, [(-1, :loading, 50)], [(:pickup, 30)])
  expect from_stock.counts() == [0, 70, 0, 30] and from_stock.company_in_transit == 50
}

expect not can_pass(none, none) and not can_pass(:delivery, :loading)

// ## Against units with real histories

type Wait = Int where 0 <= it <= 2

// One unit's three handoffs. Each comes some days after the last, and may go unrecorded. A unit may
// instead be lost on the day of its loading or its delivery, which is always recorded.
data Trip { waits: [Wait; 3], is_recorded: [Bool; 3], stops_after: Step }

fn Trip.day(self, step: Step) -> Int { @waits[..Int(step) + 1].sum() - 3 }

fn Trip.has_passed(self, step: Step) -> Bool { Int(step) <= Int(@stops_after) and @day(step) < 0 }

fn Trip.lost_on(self) -> Int? { @day(try Step.all.get(Int(@stops_after) + 1)) }

test "true records always fit, and nobody is given a unit or a loss that wasn't theirs" (
  trips: List<Trip>,
  terms: Terms,
) {
  closing = Moment.epoch()
  var events = List<Event>(), owned = [0, 0, 0], lost = [0, 0, 0], is_complete = true
  for trip in trips {
    var owner = Party.company
    if terms.bought_at is some(step) and not trip.has_passed(step) { owner = :supplier }
    if terms.sold_at is some(step) and trip.has_passed(step) { owner = :customer }
    if trip.lost_on() is some(day) and day < 0 {
      lost[Int(owner)] += 1
    } else {
      owned[Int(owner)] += 1
    }

    for step in Step.all[..=Int(trip.stops_after)] {
      if trip.is_recorded[Int(step)] {
        events.push(Event { step, quantity: 1, at: closing + 24h * trip.day(step) })
      } else {
        is_complete = false
      }
    }

    if trip.lost_on() is some(day) {
      events.push(Event {
        step: trip.stops_after,
        quantity: 1,
        at: closing + 24h * day,
        is_loss: true,
      })
    }
  }

  followed = Journey.of(trips.size, events) else panic("true records were refused")
  found = terms.position(trips.size, followed.at(closing))
  expect [found.lost.supplier, found.lost.company, found.lost.customer] == lost
  overstated = Party.all.sum(party => max(found.counts()[Int(party)] - owned[Int(party)], 0))
  expect overstated <= found.unconfirmed
  if trips.all(trip => trip.is_recorded[2] or trip.lost_on() is not none) { expect overstated == 0 }
  if is_complete { expect found.owners.undecided == 0 }
}

// Whether a record has a time, or else how far its real time is from its noon. Days here are three
// of a trip's long.
type RealHour = exact | early | noon | late

fn as_entered(event: Event, real_hour: RealHour) -> Event {
  if real_hour is :exact { return event }
  noon = event.at + 24h * (Int(RealHour.noon) - Int(real_hour))
  Event { ..event, at: noon, not_before: noon - 24h, not_after: noon + 24h }
}

// Units that go through a step within one day may share a record, which `shares` says of each trip.
// The records arrive in the order of their `turn`, and some never do.
data Entering { real_hour: RealHour, shares: Bool, turn: u8 }

fn true_records(trips: [(Trip, [Entering; 3])]) -> List<Event> {
  var records = List<(u8, Event)>()
  for (trip, enterings) in trips {
    for step in Step.all {
      if Int(step) > Int(trip.stops_after) + 1 or not trip.is_recorded[Int(step)] { continue }
      is_loss = Int(step) > Int(trip.stops_after)
      (entering, at) = (enterings[Int(step)], Moment.epoch() + 24h * trip.day(step))
      real = Event { step: if is_loss { trip.stops_after } else { step }, quantity: 1, at, is_loss }
      shared_with = records.find_where(((_, other)) => {
        (other.step, other.is_loss) == (real.step, is_loss)
          and other.earliest() <= at <= other.latest()
      })

      if entering.shares and shared_with is some(index) {
        records[index].1.quantity += 1
      } else {
        records.push((entering.turn, as_entered(real, entering.real_hour)))
      }
    }
  }

  records.sorted_by(((turn, _)) => turn).map(((_, event)) => event)
}

test "records that are all true are never a contradiction, in any order" (
  trips: List<(Trip, [Entering; 3])>,
) {
  records = true_records(trips)
  for count in 0..=records.size { expect Journey.of(trips.size, records[..count]) is not none }
}

test "true records never have a handoff missing that didn't go unrecorded" (
  trips: List<(Trip, [Entering; 3])>,
) {
  followed = Journey.of(2 * trips.size, true_records(trips)) else panic("true records were refused")
  for missing in followed.missing() {
    expect missing.quantity <= trips.count(((trip, _)) => {
      Int(missing.step) <= Int(trip.stops_after) and not trip.is_recorded[Int(missing.step)]
    })
  }
}

// These units never leave.
type Spare = Int where 0 <= it <= 9

test "whatever the real hours were, a date gives nobody a unit or a loss that wasn't theirs" (
  trips: [(Trip, [RealHour; 3]); 3],
  spare: Spare,
  terms: Terms,
) {
  closing = Moment.epoch()
  var events = List<Event>(), owned = [0, 0, 0], lost = [0, 0, 0]
  for (trip, hours) in trips {
    var owner = Party.company
    if terms.bought_at is some(step) and not trip.has_passed(step) { owner = :supplier }
    if terms.sold_at is some(step) and trip.has_passed(step) { owner = :customer }
    if trip.lost_on() is some(day) and day < 0 {
      lost[Int(owner)] += 1
    } else {
      owned[Int(owner)] += 1
    }

    for step in Step.all[..=Int(trip.stops_after)] {
      handoff = Event { step, quantity: 1, at: closing + 24h * trip.day(step) }
      events.push(as_entered(handoff, hours[Int(step)]))
    }

    if trip.lost_on() is some(day) {
      loss = Event { step: trip.stops_after, quantity: 1, at: closing + 24h * day, is_loss: true }
      events.push(as_entered(loss, hours[2]))
    }
  }

  owned[Int(if terms.bought_at is none { Party.company } else { Party.supplier })] += spare
  quantity = trips.size + spare
  followed = Journey.of(quantity, events) else panic("true records were refused")
  found = terms.position(quantity, followed.at(closing))
  for party in Party.all {
    expect found.counts()[Int(party)] <= owned[Int(party)]
    expect [found.lost.supplier, found.lost.company, found.lost.customer][Int(party)]
      <= lost[Int(party)]
  }
}
