// Turns the times on forwarders' clocks, and the company's midnight, into moments.
import json { Json }
import sql { Row }
import time { Date, TimeOfDay, YearMonth }
import tzdata
import zone { LocalTime, Zone }

// Which is meant, of a time that clocks show twice on the night that they go back.
pub type Occurrence = first | second
pub Occurrence is Json

pub type BadTime = malformed | unknown_zone | skipped | ambiguous | out_of_range

// Returns none unless the name is UTC or a place's. The others mislead: EST has no summer time, and
// Etc/GMT+8 is eight hours behind UTC.
pub fn zone_of_place(name: Str) -> Zone? {
  is_place = name.has('/') and not name.starts_with("Etc/")
  if is_place or name is "UTC" | "Etc/UTC" { tzdata.load(name) } else { none }
}

// When a record happened. `at` is the moment that it's shown with. For a date alone that's noon,
// which decides nothing, and the real moment is between the other two.
pub data When is Row { at: Moment, not_before: Moment? = none, not_after: Moment? = none }
  where (not_before else at) <= at <= (not_after else at)

// A time that could mean two moments, or none, is refused and never guessed.
pub fn when(text: Str, zone_name: Str, occurrence: Occurrence?, now: Moment) -> When {
  (date_text, time_text) = text.cut('T')
  date = Date.parse(date_text) else fail BadTime.malformed
  time_of_day = TimeOfDay.parse(time_text else "12:00") else fail BadTime.malformed
  clocks = zone_of_place(zone_name) else fail BadTime.unknown_zone
  at = match clocks.to_moment(LocalTime { date, time: time_of_day }) {
    :unique(moment) => moment
    :skipped(_, later) if time_text is none and clocks.to_local(later).date == date => later
    :skipped(_, _) => fail BadTime.skipped
    :ambiguous(first, _) if time_text is none => first
    :ambiguous(first, second) => match occurrence else fail BadTime.ambiguous {
      :first => first
      :second => second
    }
  }

  if at > now or at < Moment.epoch() { fail BadTime.out_of_range }
  if time_text is not none { return When { at } }

  // Its day may not be over, but it can't have happened after it was entered.
  next_day = clocks.start_of_day(date.plus_days(1) else panic("it isn't yet the year 10000"))
  When { at, not_before: clocks.start_of_day(date), not_after: min(next_day - 1us, now) }
}

// The first moment of the next month.
pub fn closing_of(month: YearMonth, clocks: Zone) -> Moment {
  next = month.plus_months(1) else panic("only months that have begun are closed")
  clocks.start_of_day(next.first_day())
}
