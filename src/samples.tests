// Handoffs, losses and journeys for the tests that don't start the server.
import ./journey { Event, Journey, Quantity, Step }

pub fn day(number: Int) -> Moment { Moment.epoch() + 24h * number }

pub fn handoff(at: Moment, step: Step, quantity: Quantity) -> Event { Event { step, quantity, at } }

pub fn loss(at: Moment, after: Step, quantity: Quantity) -> Event {
  Event { step: after, quantity, at, is_loss: true }
}

// The same record with only a date, whose day reaches this far on each side of its time.
pub fn dated(record: Event, earlier: Duration, later: Duration) -> Event {
  Event { ..record, not_before: record.at - earlier, not_after: record.at + later }
}

// Each is the number of a day, a step and a quantity.
pub type Days = List<(Int, Step, Quantity)>

// Handoffs and losses at the very start of their days.
pub fn on_days(handoffs: Days, losses: Days = []) -> List<Event> {
  handoffs.map(((number, step, quantity)) => handoff(day(number), step, quantity))
    + losses.map(((number, after, quantity)) => loss(day(number), after, quantity))
}

// The journey of a shipment of 100 units.
pub fn of_100(recorded: [Event]) -> Journey { Journey.of(100, recorded) else panic("they fit") }
