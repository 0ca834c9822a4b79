import ./samples { dated, day, handoff, loss, of_100 }

fn on(number: Int, step: Step, quantity: Quantity) -> Record {
  handoff(day(number), step, quantity)
}

fn lost_on(number: Int, after: Step, quantity: Quantity) -> Record {
  loss(day(number), after, quantity)
}

fn Progress.counts(self) -> [Int; 3] { [@picked_up, @loaded, @delivered] }

test "a partial shipment is followed through each step" {
  journey =
    of_100([on(1, :pickup, 100), on(3, :loading, 60), on(9, :loading, 40), on(5, :delivery, 25)])
  expect journey.at(day(6)).least.counts() == [100, 60, 25]
  expect journey.at(day(6)).most.counts() == [100, 60, 25]
  expect journey.at(day(6)).conceivable.counts() == [100, 60, 60]
  expect journey.missing().is_empty()
}

test "a delivery proves the earlier steps, but not when they were" {
  journey = of_100([on(9, :delivery, 70)])
  expect journey.at(day(5)).least.counts() == [0, 0, 0]
  expect journey.at(day(5)).most.counts() == [70, 70, 0]
  expect journey.at(day(10)).least.counts() == [70, 70, 70]
  expect journey.missing()
    == [Missing { step: :pickup, quantity: 70 }, Missing { step: :loading, quantity: 70 }]
}

test "a pickup after the closing rules out a loading before it" {
  expect of_100([on(6, :pickup, 100), on(9, :delivery, 100)]).at(day(5)).most.counts() == [0, 0, 0]
}

test "units that are picked up after a loading are other units" {
  journey = of_100([on(1, :loading, 50), on(2, :pickup, 50)])
  expect journey.at(day(3)).least.counts() == [100, 50, 0]
  expect journey.missing() == [Missing { step: :pickup, quantity: 50 }]
}

test "a handoff at the closing itself is after it" {
  journey = of_100([on(5, :pickup, 100)])
  expect journey.at(day(5)).most.picked_up == 0
  expect journey.at(day(5) + 1ms).least.picked_up == 100
}

test "handoffs at one moment are taken in the order of their steps" {
  journey = of_100([on(5, :delivery, 100), on(5, :loading, 100), on(5, :pickup, 100)])
  expect journey.missing().is_empty()
}

test "handoffs that need more units than there are don't fit" {
  expect Journey.of(100, [on(1, :loading, 60), on(2, :loading, 41)]) is none
  expect Journey.of(100, [on(1, :delivery, 100), on(2, :loading, 1)]) is none
}

test "a loss proves the steps that its units went through, but not when they were" {
  journey = of_100([lost_on(9, :loading, 30)])
  expect journey.at(day(9)).least.counts() == [0, 0, 0] and journey.at(day(9)).least.lost() == 0
  expect journey.at(day(9)).most.counts() == [30, 30, 0]
  expect journey.at(day(9) + 1ms).least
    == Progress { picked_up: 30, loaded: 30, delivered: 0, lost_after_loading: 30 }
  expect journey.missing()
    == [Missing { step: :pickup, quantity: 30 }, Missing { step: :loading, quantity: 30 }]
}

test "lost units take no further step, before their loss or after it" {
  journey = of_100([on(1, :pickup, 100), lost_on(5, :pickup, 20), lost_on(7, :loading, 30)])
  expect journey.at(day(each(2, 6, 8))).conceivable.counts() == [100, 80, 50]

  (lost, when) = (lost_on(5, :pickup, 20), each(1, 5, 9))
  expect Journey.of(100, [lost, on(when, :loading, 80)]) is not none
  expect Journey.of(100, [lost, on(when, :loading, 81)]) is none
  expect Journey.of(100, [lost_on(5, :loading, 20), on(when, :delivery, 81)]) is none
}

test "a loss comes after the handoffs of its own moment" {
  after = each(Step.pickup, Step.loading)
  expect Journey.of(100, [lost_on(5, after, 100), on(5, after, 100)]) is not none
  expect Journey.of(100, [lost_on(5, after, 100), on(6, after, 1)]) is none
}

// ## Dates alone

fn hour(number: Int) -> Moment { Moment.epoch() + 1h * number }

// A loading that may have been at any hour of its day.
fn loaded_during(number: Int, quantity: Quantity) -> Record {
  dated(handoff(day(number) + 12h, :loading, quantity), 12h, 12h - 1us)
}

test "a date is on neither side of a closing that falls within its day" {
  journey = of_100([on(0, :pickup, 100), loaded_during(1, 60)])
  expect journey.at(day(1)).most.counts() == [100, 0, 0]
  within = journey.at(hour(each(25, 36, 47)))
  expect within.least.counts() == [100, 0, 0] and within.most.counts() == [100, 60, 0]
  expect journey.at(day(2)).least.counts() == [100, 60, 0]
}

test "a record with a time can settle which side a date was on" {
  loading = loaded_during(0, 100)
  delivered = of_100([loading, handoff(hour(15), :delivery, 100)])
  expect delivered.at(hour(16)).least.counts() == [100, 100, 100]
  picked_up = of_100([loading, handoff(hour(9), :pickup, 100)])
  expect picked_up.at(hour(8)).most.counts() == [0, 0, 0]
}

test "a handoff that only some hours would prove is just conceivable" {
  journey = of_100([loaded_during(0, 50), handoff(hour(15), :pickup, 50)])
  expect journey.at(day(9)).least.counts() == [50, 50, 0]
  expect journey.at(day(9)).most.counts() == [50, 50, 0]
  expect journey.at(day(9)).conceivable.counts() == [100, 100, 100]
  expect journey.missing().is_empty()
}

// Each kind of record has its own case, so that they're drawn equally often.
type Kind = pickup | loading | delivery | loss_after_pickup | loss_after_loading
type Hour = Int where 0 <= it <= 4

// A day here is three hours long. If its record is entered at noon, the last of them is ruled out.
data Drawn { kind: Kind, is_pair: Bool, noon: Hour, is_dated: Bool, is_entered_at_noon: Bool }

fn Drawn.timed(self, at: Moment, quantity: Quantity) -> Record {
  step = Step.all[Int(@kind) % 3]
  if Int(@kind) >= 3 { loss(at, step, quantity) } else { handoff(at, step, quantity) }
}

fn Drawn.record(self) -> Record {
  at_noon = @timed(hour(@noon), 1 + Int(@is_pair))
  if @is_dated {
    dated(at_noon, 1h, if @is_entered_at_noon { 0h } else { 1h })
  } else {
    at_noon
  }
}

// Every way to give each unit of each record an hour.
fn timings(drawn: [Drawn]) -> List<List<Record>> {
  each_drawn = drawn.first() else return [[]]
  spread = Int(each_drawn.is_dated)
  last = if each_drawn.is_entered_at_noon { 0 } else { spread }
  var found = List<List<Record>>()
  for rest in timings(drawn[1..]) {
    for first in -spread..=last {
      with_first = rest + [each_drawn.timed(hour(each_drawn.noon + first), 1)]
      if not each_drawn.is_pair {
        found.push(with_first)
        continue
      }

      for second in first..=last {
        found.push(with_first + [each_drawn.timed(hour(each_drawn.noon + second), 1)])
      }
    }
  }

  found
}

// The fewest units that the records fit.
fn needed_by(records: [Record]) -> Int { of_100(records).at(day(9)).least.picked_up }

test "records with dates fit just if some hours would" (drawn: [Drawn; 5]) {
  set_time_limit(2m)
  records = drawn.map(each => each.record())
  needed = timings(drawn).map(needed_by).min() else panic("each unit has some hour")
  expect Journey.of(needed, records) is not none and Journey.of(needed - 1, records) is none
}

fn Journey.missing_at(self, step: Step) -> Int {
  @missing().filter(each => each.step == step).sum(each => each.quantity)
}

test "a handoff is missing just if it would be at any hours" (drawn: [Drawn; 5]) {
  set_time_limit(2m)
  (journey, timed) = (of_100(drawn.map(each => each.record())), timings(drawn).map(of_100))
  for step in Step.all {
    expect journey.missing_at(step) == timed.map(each => each.missing_at(step)).min()
  }
}

type Spare = Int where 0 <= it <= 2

test "the bounds for dates are just those that some hours would give" (
  drawn: [Drawn; 5],
  spare: Spare,
) {
  set_time_limit(2m)
  records = drawn.map(each => each.record())
  proved = timings(drawn)
      .map(timing => of_100(timing).at(day(9)).least)
      .min_by(end => end.picked_up + end.loaded)
    else panic("each unit has some hour")
  quantity = proved.picked_up + spare
  journey = Journey.of(quantity, records) else panic("they fit")
  timed = timings(drawn).filter_map(timing => Journey.of(quantity, timing))
  fastest = timed.filter(each => is_no_further(each.proved, proved)).map(each => {
    :timed(course) = each.course else panic("each unit has an hour")
    timeline.ending_at(course, proved)
  })

  for closing in List.filled_by(8, number => hour(number - 1)) {
    (found, possible) = (journey.at(closing), timed.map(each => each.at(closing)))
    for step in Step.all {
      expect found.least.past(step) == possible.map(each => each.least.past(step)).min()
      expect found.most.past(step) == fastest.map(each => each.at(closing).most.past(step)).max()
      expect found.conceivable.past(step) == possible.map(each => each.conceivable.past(step)).max()
    }

    expect found.least.lost() + found.perhaps_lost_after_pickup + found.perhaps_lost_after_loading
      == records
        .filter(record => record.is_loss and record.earliest() < closing)
        .sum(record => record.quantity)
    expect found.least.lost() == possible.map(each => each.least.lost()).min()
  }
}
