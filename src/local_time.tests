fn utc(local: Str, zone_name: Str, occurrence: Occurrence? = none) -> Text {
  time.format(moment_of(local, zone_name, occurrence))
}

expect utc("2027-02-01T07:30", "Asia/Shanghai") == "2027-01-31T23:30:00.000Z"
expect utc("2027-01-31T17:00:30", "America/Los_Angeles") == "2027-02-01T01:00:30.000Z"
expect utc("2027-01-31T17:00", "Mars/Olympus") fails BadTime.unknown_zone
expect utc("2026-03-08T02:30", "America/New_York") fails BadTime.skipped
expect utc("2026-11-01T01:30", "America/New_York") fails BadTime.ambiguous
expect utc("2026-11-01T01:30", "America/New_York", :first) == "2026-11-01T05:30:00.000Z"
expect utc("2026-11-01T01:30", "America/New_York", :second) == "2026-11-01T06:30:00.000Z"
expect utc("2027-01-31", "UTC") fails BadTime.malformed
expect utc("2027-01-31T17:00:00Z", "Asia/Shanghai") fails BadTime.malformed

fn closing(month: Str, zone_name: Str) -> Text {
  clocks = tzdata.load(zone_name) else panic("that's a zone")
  time.format(closing_of(YearMonth.parse(month) else panic("that's a month"), clocks))
}

expect closing("2026-12", "America/New_York") == "2027-01-01T05:00:00.000Z"
expect closing("2026-06", "America/New_York") == "2026-07-01T04:00:00.000Z"
expect closing("2024-02", "Pacific/Auckland") == "2024-02-29T11:00:00.000Z"

// Clocks skipped this midnight, and showed the next one twice.
expect closing("2023-09", "America/Asuncion") == "2023-10-01T04:00:00.000Z"
expect closing("2026-10", "America/Havana") == "2026-11-01T04:00:00.000Z"
