// Which time zones are accepted.
import tzdata
import server/scenarios { Reply }
import ../main { with_server }
import ./helpers { company_with_lot, lot }

with main

fn asks_for_a_place(reply: Reply) -> Bool {
  reply.status() == 400
    and reply.text_at("field") == "zone"
    and reply.text_at("error").contains("place, such as Asia/Shanghai")
}

test "a zone that's easily mistaken for a place is refused" {
  with_server(() => {
    company = company_with_lot(quantity: 100)
    for zone in ["EST", "Etc/GMT+8", "Etc/GMT-8", "GMT", "CET", "PST8PDT", "Japan"] {
      expect asks_for_a_place(company.enter(lot, "loading", 100, "2026-07-31T23:30", zone))
      expect asks_for_a_place(company.set_books(zone, "2026-07"))
    }

    expect company.enter(lot, "loading", 100, "2026-07-31T23:30", "America/New_York").text_at("at")
      == "2026-08-01T03:30:00.000Z"
    expect company.report("2026-07").int_at("shipments.0.owners.company") == 100

    for zone in [
      "UTC", "Etc/UTC", "US/Eastern", "Asia/Calcutta", "America/Argentina/Buenos_Aires",
    ] {
      expect company.enter(lot, "pickup", 1, "2026-07-20T10:00", zone, zone).status() == 201
      expect company.set_books(zone, "2026-07").status() == 204
    }
  })
}

const regions: [Str; 15] = [
  "Africa", "America", "Antarctica", "Arctic", "Asia", "Atlantic", "Australia", "Brazil", "Canada",
  "Chile", "Europe", "Indian", "Mexico", "Pacific", "US",
]

// This lists what's right, so it fails if a later database of zones has a new kind of name.
test "both routes accept every zone that's a place or UTC, and no other name" {
  set_time_limit(2m)
  with_server(() => {
    company = company_with_lot(quantity: 100)
    known = tzdata.names()
    made_up: List<Text> = [
      "",
      " ",
      "utc",
      "etc/GMT+8",
      "/EST",
      "./EST",
      "posix/EST",
      "US/../EST",
      "Asia/",
      "Asia/Atlantis",
      "x".repeat(201),
    ]
    for zone in known + made_up {
      // Only a zone that's accepted gets as far as finding that the shipment is too small.
      entered = company.enter(lot, "loading", 101, "2026-07-20T10:00", zone, "BL-1")
      books = company.set_books(zone, "2026-07")
      if zone is "UTC" | "Etc/UTC" or known.has(zone) and regions.has(zone.cut('/').0) {
        expect entered.text_at("code") == "contradiction" and books.status() == 204
      } else {
        expect asks_for_a_place(entered) and asks_for_a_place(books)
      }
    }
  })
}
