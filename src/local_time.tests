fn test_now() -> Moment {
  time.parse("2027-03-01T15:00:00Z") else panic("that's a moment")
}

fn utc(local: Str, zone_name: Str, occurrence: Occurrence? = none) -> Text {
  time.format(when(local, zone_name, occurrence, test_now()).at)
}

expect utc("2027-02-01T07:30", "Asia/Shanghai") == "2027-01-31T23:30:00.000Z"
expect utc("2027-01-31T17:00:30", "America/Los_Angeles") == "2027-02-01T01:00:30.000Z"
expect utc("2027-01-31T17:00", "Mars/Olympus") fails BadTime.unknown_zone
expect utc("2026-03-08T02:30", "America/New_York") fails BadTime.skipped
expect utc("2026-11-01T01:30", "America/New_York") fails BadTime.ambiguous
expect utc("2026-11-01T01:30", "America/New_York", :first) == "2026-11-01T05:30:00.000Z"
expect utc("2026-11-01T01:30", "America/New_York", :second) == "2026-11-01T06:30:00.000Z"
expect utc("2027-01-31T17:00:00Z", "Asia/Shanghai") fails BadTime.malformed

expect utc("2027-01-31", "UTC") == "2027-01-31T12:00:00.000Z"
expect utc("2026-11-01", "America/New_York", :first) == "2026-11-01T17:00:00.000Z"
expect utc("2000-01-15", "Africa/Khartoum") == "2000-01-15T10:00:00.000Z"  // It skipped only noon.
expect utc("2000-01-15T12:00", "Africa/Khartoum") fails BadTime.skipped
expect utc("1994-12-31", "Pacific/Kiritimati") fails BadTime.skipped
expect utc("1970-01-01", "Pacific/Auckland") == "1970-01-01T00:00:00.000Z"
expect utc("1970-01-01", "Pacific/Tongatapu") fails BadTime.out_of_range
expect utc("2027-03-01", "America/Sao_Paulo") == "2027-03-01T15:00:00.000Z"
expect utc("2027-03-01", "America/New_York") fails BadTime.out_of_range

// The first and the last moment that it could have been.
fn day(local: Str, zone_name: Str) -> Text? {
  found = when(local, zone_name, none, test_now())
  "{time.format(try found.not_before)} to {time.format(try found.not_after)}"
}

expect day("2026-07-20T12:00", "UTC") is none

expect day("2026-11-01", "America/New_York")
  == "2026-11-01T04:00:00.000Z to 2026-11-02T04:59:59.999999Z"

expect day("2026-09-06", "America/Santiago")
  == "2026-09-06T04:00:00.000Z to 2026-09-07T02:59:59.999999Z"

expect day("2011-12-29", "Pacific/Apia")
  == "2011-12-29T10:00:00.000Z to 2011-12-30T09:59:59.999999Z"

expect day("2027-03-01", "UTC") == "2027-03-01T00:00:00.000Z to 2027-03-01T15:00:00.000Z"

// The database would refuse a record that's outside its own day.
test "around every change of clocks, a date's noon is within its day, unless it had none" {
  set_time_limit(2m)
  for name in tzdata.names() {
    clocks = zone_of_place(name) else continue
    var change = Moment.epoch() + 72h
    while clocks.next_change(change) is some(next) and next < test_now() - 72h {
      change = next
      for date in [clocks.to_local(change - 1us).date, clocks.to_local(change).date] {
        found = when("{date}", name, none, test_now())
        expect found.not_before is some(first)
          and found.not_after is some(last)
          and first < found.at < last
          and [first, found.at, last].all(moment => clocks.to_local(moment).date == date)
      }
    }
  }
}

fn closing(month: Str, zone_name: Str) -> Text {
  clocks = tzdata.load(zone_name) else panic("that's a zone")
  time.format(closing_of(YearMonth.parse(month) else panic("that's a month"), clocks))
}

expect closing("2026-12", "America/New_York") == "2027-01-01T05:00:00.000Z"
expect closing("2026-06", "America/New_York") == "2026-07-01T04:00:00.000Z"
expect closing("2024-02", "Pacific/Auckland") == "2024-02-29T11:00:00.000Z"

// Clocks skipped this midnight, and showed the next one twice.
expect closing("2023-09", "America/Asuncion") == "2023-10-01T04:00:00.000Z"
expect closing("2026-10", "America/Havana") == "2026-11-01T04:00:00.000Z"
