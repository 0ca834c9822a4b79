fn day(number: Int) -> Moment { Moment.epoch() + 24h * number }

fn on(number: Int, step: Step, quantity: Quantity) -> Event {
  Event { step, quantity, at: day(number) }
}

fn lost_on(number: Int, after: Step, quantity: Quantity) -> Event {
  Event { step: after, quantity, at: day(number), is_loss: true }
}

fn of_100(events: [Event]) -> Journey { Journey.of(100, events) else panic("they fit") }

fn Progress.counts(self) -> [Int; 3] { [@picked_up, @loaded, @delivered] }

test "a partial shipment is followed through each step" {
  journey =
    of_100([on(1, :pickup, 100), on(3, :loading, 60), on(9, :loading, 40), on(5, :delivery, 25)])
  expect journey.at(day(6)).least.counts() == [100, 60, 25]
  expect journey.at(day(6)).most.counts() == [100, 60, 25]
  expect journey.at(day(6)).conceivable.counts() == [100, 60, 60]
  expect journey.missing().is_empty()
}

test "a delivery proves the earlier steps, but not when they were" {
  journey = of_100([on(9, :delivery, 70)])
  expect journey.at(day(5)).least.counts() == [0, 0, 0]
  expect journey.at(day(5)).most.counts() == [70, 70, 0]
  expect journey.at(day(10)).least.counts() == [70, 70, 70]
  expect journey.missing()
    == [Missing { step: :pickup, quantity: 70 }, Missing { step: :loading, quantity: 70 }]
}

test "a pickup after the closing rules out a loading before it" {
  expect of_100([on(6, :pickup, 100), on(9, :delivery, 100)]).at(day(5)).most.counts() == [0, 0, 0]
}

test "units that are picked up after a loading are other units" {
  journey = of_100([on(1, :loading, 50), on(2, :pickup, 50)])
  expect journey.at(day(3)).least.counts() == [100, 50, 0]
  expect journey.missing() == [Missing { step: :pickup, quantity: 50 }]
}

test "a handoff at the closing itself is after it" {
  journey = of_100([on(5, :pickup, 100)])
  expect journey.at(day(5)).most.picked_up == 0
  expect journey.at(day(5) + 1ms).least.picked_up == 100
}

test "handoffs at one moment are taken in the order of their steps" {
  journey = of_100([on(5, :delivery, 100), on(5, :loading, 100), on(5, :pickup, 100)])
  expect journey.missing().is_empty()
}

test "handoffs that need more units than there are don't fit" {
  expect Journey.of(100, [on(1, :loading, 60), on(2, :loading, 41)]) is none
  expect Journey.of(100, [on(1, :delivery, 100), on(2, :loading, 1)]) is none
}

test "a loss proves the steps that its units went through, but not when they were" {
  journey = of_100([lost_on(9, :loading, 30)])
  expect journey.at(day(9)).least.counts() == [0, 0, 0] and journey.at(day(9)).least.lost() == 0
  expect journey.at(day(9)).most.counts() == [30, 30, 0]
  expect journey.at(day(9) + 1ms).least
    == Progress { picked_up: 30, loaded: 30, delivered: 0, lost_after_loading: 30 }
  expect journey.missing()
    == [Missing { step: :pickup, quantity: 30 }, Missing { step: :loading, quantity: 30 }]
}

test "lost units take no further step, before their loss or after it" {
  journey = of_100([on(1, :pickup, 100), lost_on(5, :pickup, 20), lost_on(7, :loading, 30)])
  expect journey.at(day(each(2, 6, 8))).conceivable.counts() == [100, 80, 50]

  (lost, when) = (lost_on(5, :pickup, 20), each(1, 5, 9))
  expect Journey.of(100, [lost, on(when, :loading, 80)]) is not none
  expect Journey.of(100, [lost, on(when, :loading, 81)]) is none
  expect Journey.of(100, [lost_on(5, :loading, 20), on(when, :delivery, 81)]) is none
}

test "a loss comes after the handoffs of its own moment" {
  after = each(Step.pickup, Step.loading)
  expect Journey.of(100, [lost_on(5, after, 100), on(5, after, 100)]) is not none
  expect Journey.of(100, [lost_on(5, after, 100), on(6, after, 1)]) is none
}
