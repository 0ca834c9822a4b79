// What a month's report says of handoffs that have a time.
import ../main { with_server }
import ./helpers { company_with_lot, found_company, hire, lot }

with main

test "the books say which months there are" {
  with_server(() => {
    company = hire()
    expect company.report("2027-01").text_at("code") == "no_books"
    expect company.set_books(zone: "Eastern").text_at("field") == "zone"
    expect company.set_books(first_month: "2027-04").text_at("field") == "first_month"
    expect company.set_books("UTC").status() == 204 and company.set_books().status() == 204
    expect company.buyer.get("/books").text_at("zone") == "America/New_York"
    expect company.report("2027-03").text_at("closes_at") == "2027-04-01T04:00:00.000Z"
    for month in ["2026-11", "2027-04", "9999-12", "2027-13"] {
      expect company.report(month).status() == 404
    }

    expect company.forwarder.client.get("/months/2027-01").status() == 403
  })
}

test "the company's midnight decides, whatever the date was at the port" {
  with_server(() => {
    company = found_company()
    path = company.buy("S", "loading")
    expect company.enter(path, "loading", 60, "2027-02-01T12:59:59", "Asia/Shanghai").status()
      == 201
    expect company.enter(path, "loading", 30, "2027-01-31T21:00", "America/Los_Angeles").status()
      == 201

    january = company.report("2027-01")
    expect january.json_at("shipments.0.owners")
      == `{"supplier":40,"company":60,"customer":0,"undecided":0}`
    expect january.int_at("shipments.0.unconfirmed") == 10
    expect january.json_at("totals.company_in_transit") == "150.00"
    expect january.json_at("entries.0.lines")
      == `[{"account":"goods_in_transit","debit":150.00,"credit":0.00},{"account":"payables","debit":0.00,"credit":150.00}]`
    expect company.report("2027-02").json_at("entries.0.lines.0.debit") == "75.00"
    expect company.accountant.get("{path}/ownership/2026-12").int_at("owners.undecided") == 0
    expect company.accountant.get("/shipments/9/ownership/2026-12").status() == 404
  })
}

test "a shipment is uncertain until its missing record comes" {
  with_server(() => {
    company = found_company()
    path = company.buy("S", "loading")
    expect company.enter(path, "pickup", 100, "2027-01-28T09:00").status() == 201
    expect company.enter(path, "delivery", 100, "2027-02-20T09:00").status() == 201
    january = company.report("2027-01")
    expect january.json_at("uncertain")
      == `[{"shipment_id":1,"reference":"S","month":"2027-01","undecided":100,"value":250.00,"missing":[{"step":"loading","quantity":100}]}]`
    expect january.int_at("entries.size") == 0

    expect company.enter(path, "loading", 100, "2027-01-30T09:00").status() == 201
    expect company.report("2027-01").int_at("uncertain.size") == 0
    expect company.report("2027-01").json_at("totals.company") == "250.00"
  })
}

test "a shipment that ended before the books began is booked in their first month" {
  with_server(() => {
    company = company_with_lot()
    expect company.enter(lot, "delivery", 10, "2026-03-10T10:00").status() == 201
    expect company.report("2026-07").int_at("shipments.size") == 0
    expect company.entries("2026-07") == ["regular 2026-07: inventory 125.00, payables -125.00"]
  })
}
