import ./journey { Journey, Record }
import ./local_time { When }
import ./samples { Days, dated, day, handoff, loss, of_100, on_days }

// The month closes as day 0 begins.
const closing = day(0)

fn position_of_100(bought_at: Step?, sold_at: Step?, days: Days, lost: Days = []) -> Position {
  Terms { bought_at, sold_at }.position(100, of_100(on_days(days, lost)).at(closing))
}

fn Position.counts(self) -> [Int; 4] {
  [@owners.supplier, @owners.company, @owners.customer, @owners.undecided]
}

fn Position.lost_counts(self) -> [Int; 3] { [@lost.supplier, @lost.company, @lost.customer] }

test "the contract decides who owns goods at sea" {
  at_sea: Days = [(-5, :pickup, 100), (-3, :loading, 60), (2, :loading, 40)]
  expect position_of_100(:pickup, none, at_sea).counts() == [0, 100, 0, 0]
  expect position_of_100(:loading, none, at_sea).counts() == [40, 60, 0, 0]
  expect position_of_100(:delivery, none, at_sea).counts() == [100, 0, 0, 0]
  expect position_of_100(none, :loading, at_sea).counts() == [0, 40, 60, 0]
  expect position_of_100(:pickup, :loading, at_sea).counts() == [0, 40, 60, 0]
  expect position_of_100(:loading, :loading, at_sea).counts() == [40, 0, 60, 0]
}

test "a missing loading matters only if it could be on either side of the closing" {
  expect position_of_100(:loading, none, [(-5, :pickup, 100), (4, :delivery, 70)]).counts()
    == [30, 0, 0, 70]
  expect position_of_100(:loading, none, [(-5, :pickup, 100), (-1, :delivery, 70)]).counts()
    == [30, 70, 0, 0]
  expect position_of_100(:loading, none, [(1, :pickup, 100), (4, :delivery, 70)]).counts()
    == [100, 0, 0, 0]
  expect position_of_100(:pickup, none, [(-5, :pickup, 100), (4, :delivery, 70)]).counts()
    == [0, 100, 0, 0]
}

test "units that rest on silence are unconfirmed" {
  expect position_of_100(:loading, none, [(-5, :pickup, 100), (2, :loading, 30)]).unconfirmed == 70
  expect position_of_100(:loading, none, [(1, :pickup, 100)]).unconfirmed == 0
}

test "the company's goods are in transit between its warehouse and the other party" {
  days: Days = [(-5, :pickup, 90), (-3, :loading, 60), (-1, :delivery, 25)]
  expect position_of_100(:loading, none, days).company_in_transit == 35
  expect position_of_100(none, :loading, days).company_in_transit == 30
  expect position_of_100(:pickup, :delivery, days).company_in_transit == 65
  expect position_of_100(none, :loading, days).held_for_customer == 35
  expect position_of_100(:loading, none, days).held_for_customer == 0
}

// 90 units are picked up and 60 loaded. 1 is lost after pickup, and 2 after loading.
fn with_losses(bought_at: Step?, sold_at: Step?) -> ([Int; 4], [Int; 3]) {
  position = position_of_100(
    bought_at,
    sold_at,
    [(-5, :pickup, 90), (-3, :loading, 60)],
    [(-2, :pickup, 1), (-1, :loading, 2)],
  )
  (position.counts(), position.lost_counts())
}

test "lost units leave their owner, whose loss they are" {
  expect with_losses(:pickup, none) == ([10, 87, 0, 0], [0, 3, 0])
  expect with_losses(:loading, none) == ([39, 58, 0, 0], [1, 2, 0])
  expect with_losses(:delivery, none) == ([97, 0, 0, 0], [3, 0, 0])
  expect with_losses(none, :pickup) == ([0, 10, 87, 0], [0, 0, 3])
  expect with_losses(none, :loading) == ([0, 39, 58, 0], [0, 1, 2])
  expect with_losses(:loading, :loading) == ([39, 0, 58, 0], [1, 0, 2])
}

// These losses have only a date, and the closing falls within their day.
fn with_dated_losses(
  bought_at: Step?,
  sold_at: Step?,
  days: Days,
  lost: [(Step, Quantity)],
) -> Position {
  losses = lost.map(((after, quantity)) => dated(loss(closing - 1h, after, quantity), 12h, 12h))
  Terms { bought_at, sold_at }.position(100, of_100(on_days(days) + losses).at(closing))
}

test "units that may already have been lost are undecided, whoever had them" {
  days: Days = [(-5, :pickup, 90), (-3, :loading, 60)]
  lost: List<(Step, Quantity)> = [(:pickup, 1), (:loading, 2)]
  expect with_dated_losses(:loading, none, days, lost).counts() == [39, 58, 0, 3]
  expect with_dated_losses(:loading, none, days, lost).company_in_transit == 58
  expect with_dated_losses(none, :loading, days, lost).counts() == [0, 39, 58, 3]
  expect with_dated_losses(none, :loading, days, lost).held_for_customer == 58
  expect with_dated_losses(:pickup, none, days, lost).lost.company == 0
}

test "such a loss casts no doubt on units that it can't have been of" {
  expect with_dated_losses(:loading, none, [(-1, :delivery, 70)], [(:loading, 30)]).counts()
    == [0, 70, 0, 30]
  from_stock = with_dated_losses(none, :delivery, [(-1, :loading, 50)], [(:pickup, 30)])
  expect from_stock.counts() == [0, 70, 0, 30] and from_stock.company_in_transit == 50
}

expect not can_pass(none, none) and not can_pass(:delivery, :loading)

// ## Against units with real histories

type Wait = Int where 0 <= it <= 2

// One unit's three handoffs. Each comes some days after the last, and may go unrecorded. A unit may
// instead be lost on the day of its loading or its delivery, which is always recorded.
data Trip { waits: [Wait; 3], is_recorded: [Bool; 3], stops_after: Step }

fn Trip.day(self, step: Step) -> Int { @waits[..Int(step) + 1].sum() - 3 }

fn Trip.has_passed(self, step: Step) -> Bool { Int(step) <= Int(@stops_after) and @day(step) < 0 }

fn Trip.lost_on(self) -> Int? { @day(try Step.all.get(Int(@stops_after) + 1)) }

// The steps that the unit went through, before the closing or after it.
fn Trip.steps(self) -> List<Step> { Step.all.filter(step => Int(step) <= Int(@stops_after)) }

fn Trip.handoff_at(self, step: Step) -> Record { handoff(day(@day(step)), step, 1) }

fn Trip.its_loss(self) -> Record? { loss(day(try @lost_on()), @stops_after, 1) }

// How many units each `Party` really owned at the closing, and how many it had lost.
fn real_counts(trips: [Trip], terms: Terms) -> ([Int; 3], [Int; 3]) {
  var owned = [0, 0, 0], lost = [0, 0, 0]
  for trip in trips {
    var owner = Party.company
    if terms.bought_at is some(step) and not trip.has_passed(step) { owner = :supplier }
    if terms.sold_at is some(step) and trip.has_passed(step) { owner = :customer }
    if trip.lost_on() is some(number) and number < 0 {
      lost[Int(owner)] += 1
    } else {
      owned[Int(owner)] += 1
    }
  }

  (owned, lost)
}

test "true records always fit, and nobody is given a unit or a loss that wasn't theirs" (
  trips: List<Trip>,
  terms: Terms,
) {
  var records = List<Record>(), is_complete = true
  for trip in trips {
    for step in trip.steps() {
      if trip.is_recorded[Int(step)] {
        records.push(trip.handoff_at(step))
      } else {
        is_complete = false
      }
    }

    if trip.its_loss() is some(record) { records.push(record) }
  }

  (owned, lost) = real_counts(trips, terms)
  followed = Journey.of(trips.size, records) else panic("true records were refused")
  found = terms.position(trips.size, followed.at(closing))
  expect found.lost_counts() == lost
  overstated = Party.all.sum(party => max(found.counts()[Int(party)] - owned[Int(party)], 0))
  expect overstated <= found.unconfirmed
  if trips.all(trip => trip.is_recorded[2] or trip.lost_on() is not none) { expect overstated == 0 }
  if is_complete { expect found.owners.undecided == 0 }
}

// Whether a record has a time, or else how far its real time is from its noon. Days here are three
// of a trip's long.
type RealHour = exact | early | noon | late

fn as_entered(record: Record, real_hour: RealHour) -> Record {
  if real_hour is :exact { return record }
  noon = record.when.at + 24h * (Int(RealHour.noon) - Int(real_hour))
  dated(Record { ..record, when: When { at: noon } }, 24h, 24h)
}

// Units that go through a step within one day may share a record, which `shares` says of each trip.
// The records arrive in the order of their `turn`, and some never do.
data Entering { real_hour: RealHour, shares: Bool, turn: u8 }

fn true_records(trips: [(Trip, [Entering; 3])]) -> List<Record> {
  var records = List<(u8, Record)>()
  for (trip, enterings) in trips {
    for step in Step.all {
      if Int(step) > Int(trip.stops_after) + 1 or not trip.is_recorded[Int(step)] { continue }
      is_loss = Int(step) > Int(trip.stops_after)
      (entering, at) = (enterings[Int(step)], day(trip.day(step)))
      real = if is_loss { loss(at, trip.stops_after, 1) } else { handoff(at, step, 1) }
      shared_with = records.find_where(((_, other)) => {
        (other.step, other.is_loss) == (real.step, is_loss)
          and other.earliest() <= at <= other.latest()
      })

      if entering.shares and shared_with is some(index) {
        records[index].1.quantity += 1
      } else {
        records.push((entering.turn, as_entered(real, entering.real_hour)))
      }
    }
  }

  records.sorted_by(((turn, _)) => turn).map(((_, record)) => record)
}

test "records that are all true are never a contradiction, in any order" (
  trips: List<(Trip, [Entering; 3])>,
) {
  records = true_records(trips)
  for count in 0..=records.size { expect Journey.of(trips.size, records[..count]) is not none }
}

test "true records never have a handoff missing that didn't go unrecorded" (
  trips: List<(Trip, [Entering; 3])>,
) {
  followed = Journey.of(2 * trips.size, true_records(trips)) else panic("true records were refused")
  for missing in followed.missing() {
    expect missing.quantity <= trips.count(((trip, _)) => {
      Int(missing.step) <= Int(trip.stops_after) and not trip.is_recorded[Int(missing.step)]
    })
  }
}

// These units never leave.
type Spare = Int where 0 <= it <= 9

test "whatever the real hours were, a date gives nobody a unit or a loss that wasn't theirs" (
  trips: [(Trip, [RealHour; 3]); 3],
  spare: Spare,
  terms: Terms,
) {
  var records = List<Record>()
  for (trip, hours) in trips {
    for step in trip.steps() {
      records.push(as_entered(trip.handoff_at(step), hours[Int(step)]))
    }

    if trip.its_loss() is some(record) { records.push(as_entered(record, hours[2])) }
  }

  var (owned, lost) = real_counts(trips.map(((trip, _)) => trip), terms)
  owned[Int(if terms.bought_at is none { Party.company } else { Party.supplier })] += spare
  quantity = trips.size + spare
  followed = Journey.of(quantity, records) else panic("true records were refused")
  found = terms.position(quantity, followed.at(closing))
  for party in Party.all {
    expect found.counts()[Int(party)] <= owned[Int(party)]
    expect found.lost_counts()[Int(party)] <= lost[Int(party)]
  }
}
