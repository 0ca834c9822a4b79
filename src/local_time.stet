// Turns the times on forwarders' clocks, and the company's midnight, into moments.
import json { Json }
import time { Date, TimeOfDay, YearMonth }
import tzdata
import zone { LocalTime, Zone }

// Which is meant, of a time that clocks show twice on the night that they go back.
pub type Occurrence = first | second
pub Occurrence is Json

pub type BadTime = malformed | unknown_zone | skipped | ambiguous

// Returns none unless the name is UTC or a place's. The others mislead: EST has no summer time, and
// Etc/GMT+8 is eight hours behind UTC.
pub fn zone_of_place(name: Str) -> Zone? {
  is_place = name.has('/') and not name.starts_with("Etc/")
  if is_place or name is "UTC" | "Etc/UTC" { tzdata.load(name) } else { none }
}

// `LocalTime.read` would take a date alone as midnight, which invents a time.
fn parse(text: Str) -> LocalTime? {
  (date, time_of_day) = text.cut('T')
  LocalTime { date: try Date.parse(date), time: try TimeOfDay.parse(try time_of_day) }
}

// A time that could mean two moments, or none, is refused and never guessed.
pub fn moment_of(text: Str, zone_name: Str, occurrence: Occurrence?) -> Moment {
  local = parse(text) else fail BadTime.malformed
  clocks = zone_of_place(zone_name) else fail BadTime.unknown_zone
  match clocks.to_moment(local) {
    :unique(moment) => moment
    :skipped(_, _) => fail BadTime.skipped
    :ambiguous(first, second) => match occurrence else fail BadTime.ambiguous {
      :first => first
      :second => second
    }
  }
}

// The first moment of the next month.
pub fn closing_of(month: YearMonth, clocks: Zone) -> Moment {
  next = month.plus_months(1) else panic("only months that have begun are closed")
  clocks.start_of_day(next.first_day())
}
