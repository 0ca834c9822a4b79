// Handoffs, losses and journeys for the tests that don't start the server.
import ./journey { Journey, Quantity, Record, Step }
import ./local_time { When }

pub fn day(number: Int) -> Moment { Moment.epoch() + 24h * number }

pub fn handoff(at: Moment, step: Step, quantity: Quantity) -> Record {
  Record { step, quantity, when: When { at }, is_loss: false }
}

pub fn loss(at: Moment, after: Step, quantity: Quantity) -> Record {
  Record { step: after, quantity, when: When { at }, is_loss: true }
}

// The same record with only a date, whose day reaches this far on each side of its time.
pub fn dated(record: Record, earlier: Duration, later: Duration) -> Record {
  at = record.when.at
  Record { ..record, when: When { at, not_before: at - earlier, not_after: at + later } }
}

// Each is the number of a day, a step and a quantity.
pub type Days = List<(Int, Step, Quantity)>

// Handoffs and losses at the very start of their days.
pub fn on_days(handoffs: Days, losses: Days = []) -> List<Record> {
  handoffs.map(((number, step, quantity)) => handoff(day(number), step, quantity))
    + losses.map(((number, after, quantity)) => loss(day(number), after, quantity))
}

// The journey of a shipment of 100 units.
pub fn of_100(records: [Record]) -> Journey { Journey.of(100, records) else panic("they fit") }
