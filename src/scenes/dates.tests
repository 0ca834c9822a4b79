// Handoffs and losses that have a date and no time.
import server/scenarios
import ../main { with_server }
import ./helpers { Company, company_with_lot, hire, is_contradiction, is_taken, lot }

with main

// ## Entering a date

test "a date alone is shown as it was typed, with its noon there" {
  with_server(() => {
    company = company_with_lot()
    expect company.enter(lot, "pickup", 10, "2026-07-18", "Asia/Shanghai").status() == 201
    added = company.enter(lot, "loading", 10, "2026-07-20", "Asia/Shanghai")
    expect added.status() == 201 and added.text_at("local_time") == "2026-07-20"
    expect added.text_at("at") == "2026-07-20T04:00:00.000Z"
    expect company.buyer.get("{lot}/handoffs").json_at("items.1") == added.body
    expect company.counts("2026-07") == "company 10"
    expect company.entries("2026-07")
      == ["regular 2026-07: goods_in_transit 125.00, payables -125.00"]
  })
}

test "a date needs no occurrence, even if the clocks changed that day" {
  with_server(() => {
    company = company_with_lot()
    for (date, zone, hour) in [
      ("2026-03-08", "America/New_York", 16),
      ("2026-11-01", "America/New_York", 17),
      ("2026-09-06", "America/Santiago", 15),
      ("1970-01-01", "Asia/Karachi", 7),  // This day began in 1969, by UTC.
    ] {
      expect company.enter(lot, "pickup", 1, date, zone).text_at("at")
        == "{date}T{hour.zero_pad(2)}:00:00.000Z"
    }

    expect company.report("2026-07").status() == 200
  })
}

test "a date has to be whole, and one whose noon has really been" {
  with_server(() => {
    (company, home) = (company_with_lot(), "America/New_York")
    for (date, zone, field) in [
      ("2026-02-30", home, "local_time"),
      ("2026-07", home, "local_time"),
      ("2026-07-20T", home, "local_time"),
      ("07/20/2026", home, "local_time"),
      ("1969-12-15", home, "local_time"),
      ("2099-07-15", home, "local_time"),
      ("2011-12-30", "Pacific/Apia", "local_time"),
      ("2026-07-20 ", home, "local_time"),
      ("0000-01-01", "Asia/Tokyo", "local_time"),
      ("9999-12-31", home, "local_time"),
      ("2026-07-20", "EST", "zone"),
    ] {
      for reply in [
        company.enter(lot, "pickup", 1, date, zone),
        company.lose(lot, "pickup", 1, date, zone),
      ] {
        expect reply.status() == 400 and reply.text_at("field") == field
      }
    }
  })
}

test "a date can be late news, and be voided once its time is known" {
  with_server(() => {
    company = company_with_lot().sent_off(loaded: 0)
    expect company.enter(lot, "delivery", 10, "2026-08-25T10:00").status() == 201
    expect company.lock("2026-07").status() == 201 and company.counts("2026-07") == "undecided 10"
    july = company.report("2026-07").body
    expect is_contradiction(company.enter(lot, "loading", 10, "2026-08-27"))
    dated = company.enter(lot, "loading", 10, "2026-07-20", reference: "BL-1")
    expect dated.status() == 201 and company.report("2026-07").body == july
    august = company.entries("2026-08")
    expect august.has("adjustment 2026-07: goods_in_transit 125.00, payables -125.00")

    expect is_taken(company.enter(lot, "loading", 10, "2026-07-20T16:30", reference: "bl-1"))
    company.void("{lot}/handoffs/{dated.int_at("id")}")
    expect company.enter(lot, "loading", 10, "2026-07-20T16:30", reference: "bl-1").status() == 201
    expect company.entries("2026-08") == august
  })
}

// ## Which side of a closing it's on

test "a date in the company's own zone belongs to its own month" {
  with_server(() => {
    company = company_with_lot().sent_off(loaded: 0)
    expect company.enter(lot, "loading", 6, "2026-07-31").status() == 201
    expect company.enter(lot, "loading", 4, "2026-08-01").status() == 201
    expect company.counts("2026-07") == "supplier 4, company 6"
    expect company.entries("2026-07")
      == ["regular 2026-07: goods_in_transit 75.00, payables -75.00"]
    expect company.counts("2026-08") == "company 10"
    expect company.entries("2026-08")
      == ["regular 2026-08: goods_in_transit 50.00, payables -50.00"]
  })
}

// New York's midnight falls within each of these days. Noon is before it, at it, and after it.
const split_days: [(Str, Str); 4] = [
  ("2026-07-31", "America/Los_Angeles"),
  ("2026-08-01", "Asia/Tokyo"),
  ("2026-08-01", "Asia/Shanghai"),
  ("2026-08-01", "Europe/London"),
]

test "noon doesn't decide an owner if the company's midnight falls within the day" {
  with_server(() => {
    company = company_with_lot().sent_off(loaded: 0)
    for (date, zone) in split_days {
      dated = company.enter(lot, "loading", 10, date, zone)
      expect company.counts("2026-07") == "undecided 10" and company.entries("2026-07").is_empty()
      expect company.doubts("2026-07") == ["2026-07: 10"]
      expect company.counts("2026-08") == "company 10"
      company.void("{lot}/handoffs/{dated.int_at("id")}")
    }

    // Its hour only matters while ownership passes at that step.
    expect company.enter(lot, "loading", 10, "2026-08-01", "Asia/Shanghai").status() == 201
    expect company.buyer.patch("/contracts/1", `{"passes_at":"pickup"}`).status() == 200
    expect company.counts("2026-07") == "company 10"
  })
}

test "noon doesn't decide a loss's month if the company's midnight falls within the day" {
  with_server(() => {
    company = company_with_lot().sent_off()
    for (date, zone) in split_days {
      dated = company.lose(lot, "loading", 3, date, zone)
      expect company.counts("2026-07") == "company 7, undecided 3"
      expect company.losses("2026-07").is_empty()
      expect company.losses("2026-08") == ["2026-08: 3 by company, 37.50"]
      expect company.entries("2026-08")
        == ["regular 2026-08: transit_losses 37.50, undecided_goods -37.50"]
      company.void("{lot}/losses/{dated.int_at("id")}")
    }
  })
}

test "a date goes by the books' zone as it now stands, even if it was entered before that was set" {
  with_server(() => {
    company = hire()
    expect company.enter(company.buy("S", "loading"), "loading", 100, "2026-08-01", "Asia/Shanghai")
        .status()
      == 201
    expect company.set_books(first_month: "2026-07").status() == 204
    expect company.counts("2026-07") == "undecided 100"
    expect company.set_books("Asia/Shanghai", "2026-07").status() == 204
    expect company.counts("2026-07") == "supplier 100"
  })
}

test "a date that's entered before the company's midnight came before it" {
  with_server(() => {
    company = company_with_lot().sent_off(loaded: 0)
    scenarios.move_clock(24h * 30 + 18h)  // It's 23:00 on March 31 in New York.
    expect company.enter(lot, "loading", 6, "2027-03-31", "America/Los_Angeles").status() == 201
    scenarios.move_clock(2h)
    expect company.enter(lot, "loading", 4, "2027-03-31", "America/Los_Angeles").status() == 201
    expect company.counts("2027-03") == "company 6, undecided 4"
  })
}

// July closes at 21:00 on July 31 in Los Angeles.
test "a record with a time can settle which month a date was in" {
  (bought_at, picked_up, loaded, july) = each(
    ("pickup", "2026-07-31", "2026-07-31T09:00", "company 10"),
    ("loading", "2026-07-31T22:00", "2026-07-31", "supplier 10"),
    ("loading", "2026-07-31T15:00", "2026-07-31", "undecided 10"),
  )
  with_server(() => {
    company = company_with_lot(bought_at)
    expect company.enter(lot, "pickup", 10, picked_up, "America/Los_Angeles").status() == 201
    expect company.enter(lot, "loading", 10, loaded, "America/Los_Angeles").status() == 201
    expect company.counts("2026-07") == july and company.counts("2026-08") == "company 10"
    expect company.missing() == "[]"
  })
}

// ## The order of a day's records

test "a pickup, a loading, a delivery and a loss may all have one date" {
  with_server(() => {
    company = company_with_lot()
    expect company.lose(lot, "loading", 3, "2026-08-12").status() == 201
    for (step, quantity) in [("delivery", 7), ("loading", 10), ("pickup", 10)] {
      expect company.enter(lot, step, quantity, "2026-08-12").status() == 201
    }

    expect company.buyer.get("{lot}/missing").int_at("missing.size") == 0
    expect company.entries("2026-07").is_empty()
    expect company.entries("2026-08")
      == ["regular 2026-08: inventory 87.50, transit_losses 37.50, payables -125.00"]
    expect company.buyer.get("{lot}/losses").text_at("items.0.local_time") == "2026-08-12"
  })
}

test "noon doesn't order a day's records" {
  with_server(() => {
    company = company_with_lot()
    expect company.enter(lot, "loading", 5, "2026-07-20T15:00").status() == 201
    expect company.enter(lot, "delivery", 5, "2026-07-20").status() == 201
    expect company.counts("2026-07") == "supplier 5, company 5"
    expect company.missing() == `[{"step":"pickup","quantity":5}]`

    expect company.enter(lot, "delivery", 1, "2026-07-20").status() == 201
    expect company.counts("2026-07") == "supplier 4, company 6"
    expect company.missing() == `[{"step":"pickup","quantity":6},{"step":"loading","quantity":1}]`
  })
}

test "a pickup and a loading on one day are accepted if some hours would put them in order" {
  home = "America/New_York"
  (picked_up, zone, loaded) = each(
    ("2026-07-10", home, "2026-07-10T09:00"),
    ("2026-07-10T23:59", home, "2026-07-10"),
    ("2026-07-10", "America/Chicago", "2026-07-10"),
  )
  records = [("pickup", picked_up, zone), ("loading", loaded, home)]
  first = each(0..2)
  with_server(() => {
    company = company_with_lot()
    for (step, local_time, place) in [records[first], records[1 - first]] {
      expect company.enter(lot, step, 10, local_time, place).status() == 201
    }

    expect company.missing() == "[]" and company.counts("2026-07") == "company 10"
    expect company.entries("2026-07")
      == ["regular 2026-07: goods_in_transit 125.00, payables -125.00"]
  })
}

test "a record is a contradiction only if no hours of the dated ones would fit" {
  with_server(() => {
    company = company_with_lot()
    expect company.enter(lot, "loading", 10, "2026-07-10").status() == 201
    expect is_contradiction(company.enter(lot, "pickup", 10, "2026-07-11"))
    expect is_contradiction(company.enter(lot, "pickup", 10, "2026-07-11T00:00"))
    expect company.enter(lot, "pickup", 10, "2026-07-10T15:00").status() == 201
    expect is_contradiction(company.enter(lot, "delivery", 10, "2026-07-10T14:00"))
    expect company.lose(lot, "loading", 5, "2026-07-10").status() == 201
    expect company.counts("2026-07") == "company 5, lost by company 5"
    expect company.entries("2026-07")
      == ["regular 2026-07: goods_in_transit 62.50, transit_losses 62.50, payables -125.00"]
  })
}

test "a dated record's units needn't have moved together" {
  with_server(() => {
    company = company_with_lot()
    expect company.enter(lot, "loading", 10, "2026-07-10").status() == 201
    expect company.enter(lot, "pickup", 4, "2026-07-10T07:00").status() == 201
    expect company.enter(lot, "delivery", 4, "2026-07-10T09:00").status() == 201
    expect company.enter(lot, "pickup", 6, "2026-07-10T15:00").status() == 201
    expect company.missing() == "[]"
  })
}

test "a date's hours end when it was entered" {
  with_server(() => {
    company = company_with_lot()
    scenarios.move_clock(9h)  // It's just after 13:00 on March 1 in New York.
    expect company.enter(lot, "loading", 10, "2027-03-01").status() == 201
    scenarios.move_clock(2h)
    expect is_contradiction(company.enter(lot, "pickup", 10, "2027-03-01T14:00"))
    expect company.enter(lot, "pickup", 10, "2027-03-01T12:59").status() == 201
  })
}

// ## Units that only some hours would prove to have moved

// It's bought at pickup. 5 units are picked up at 15:00, and 5 are loaded sometime that day.
fn half_moved() -> Company {
  company = company_with_lot("pickup")
  expect company.enter(lot, "pickup", 5, "2026-07-10T15:00").status() == 201
  expect company.enter(lot, "loading", 5, "2026-07-10").status() == 201
  company
}

test "units that only some hours would prove to have moved are unconfirmed, and not missing" {
  with_server(() => {
    company = half_moved()
    expect company.missing() == "[]"
    for month in ["2026-07", "2026-12"] {
      expect company.counts(month) == "supplier 5, company 5" and company.doubts(month).is_empty()
      expect company.report(month).int_at("shipments.0.unconfirmed") == 5
    }
  })
}

test "a correction may take away units that only some hours would prove to have moved" {
  with_server(() => expect half_moved().buyer.patch(lot, `{"quantity":5}`).status() == 200)
}

test "units that only some hours would prove to have moved may be picked up on a later day" {
  with_server(() => {
    company = half_moved()
    expect company.enter(lot, "pickup", 5, "2026-07-25T09:00").status() == 201
    expect company.counts("2026-07") == "company 10"
    expect company.entries("2026-07")
      == ["regular 2026-07: goods_in_transit 125.00, payables -125.00"]
  })
}

test "an early delivery proves an unrecorded pickup, whatever a dated loading's hour was" {
  with_server(() => {
    company = half_moved()
    expect company.enter(lot, "delivery", 5, "2026-07-10T09:00").status() == 201
    expect company.missing() == `[{"step":"pickup","quantity":5}]`
    expect company.counts("2026-07") == "company 10"
    expect company.entries("2026-07")
      == ["regular 2026-07: inventory 62.50, goods_in_transit 62.50, payables -125.00"]
  })
}
