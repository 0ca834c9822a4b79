// Contracts and shipments, and a buyer's corrections to them.
import ../main { with_server }
import ./helpers { company_with_lot, found_company, hire, is_contradiction, lot }

with main

// ## Adding them

test "a buyer records a contract once, and the office can read it" {
  with_server(() => {
    company = hire()
    path = "/contracts/{company.contract("PO-1", "purchase", "loading").int_at("id")}"
    expect company.contract("PO-1", "sale", "pickup").text_at("code") == "reference_taken"
    expect company.contract("PO-2", "purchase", "customs").status() == 400
    expect company.contract(" ", "purchase", "loading").status() == 400
    expect company.accountant.get(path).text_at("passes_at") == "loading"
    expect company.buyer.get("/contracts").int_at("items.size") == 1
    expect company.forwarder.client.get(path).status() == 403
    expect company.accountant.post("/contracts", "\{}").status() == 403
  })
}

test "a shipment has to fit its contracts" {
  with_server(() => {
    company = hire()
    expect company.contract("PO", "purchase", "loading").int_at("id") == 1
    expect company.contract("SO-early", "sale", "pickup").int_at("id") == 2
    expect company.contract("SO", "sale", "delivery").int_at("id") == 3
    for more in [
      `"quantity":1,"unit_cost":1`,
      `"quantity":1,"unit_cost":1,"purchase_id":3`,
      `"quantity":1,"unit_cost":1,"purchase_id":9`,
      `"quantity":1,"unit_cost":1,"purchase_id":1,"sale_id":2,"unit_price":2`,
      `"quantity":1,"unit_cost":1,"purchase_id":1,"unit_price":2`,
      `"quantity":1,"unit_cost":1,"sale_id":3`,
      `"quantity":1,"unit_cost":1.005,"purchase_id":1`,
      `"quantity":1,"unit_cost":-1,"purchase_id":1`,
      `"quantity":-1,"unit_cost":1,"purchase_id":1`,
      `"quantity":1000000000,"unit_cost":1000.01,"purchase_id":1`,
      `"quantity":1000000000,"unit_cost":1,"sale_id":3,"unit_price":1000.01`,
    ] {
      expect company.shipment("S", more).status() == 400
    }

    largest = `"quantity":1000000000,"unit_cost":1000,"purchase_id":1,"sale_id":3,"unit_price":1000`
    expect company.shipment("S", largest).status() == 201
    expect company.shipment("S", largest).text_at("code") == "reference_taken"
    to_admin =
      `{"reference":"T","goods":"Tea","quantity":1,"unit_cost":1,"purchase_id":1,"forwarder_id":1}`
    expect company.buyer.post("/shipments", to_admin).text_at("field") == "forwarder_id"
  })
}

// ## Correcting them

test "a corrected cost or term adjusts a locked month" {
  with_server(() => {
    company = found_company()
    path = company.buy("S", "loading")
    expect company.enter(path, "loading", 60, "2026-12-20T09:00").status() == 201
    expect company.lock("2026-12").status() == 201
    expect company.buyer.patch(path, `{"quantity":59}`).text_at("code") == "contradiction"
    expect company.buyer.patch(path, `{"purchase_id":null}`).status() == 400
    expect company.buyer.patch(path, `{"quantity":60,"unit_cost":3}`).int_at("quantity") == 60
    expect company.entries("2027-01")
      == ["adjustment 2026-12: goods_in_transit 30.00, payables -30.00"]
    expect company.buyer.patch("/contracts/1", `{"passes_at":"delivery"}`).status() == 200
    expect company.entries("2027-01")
      == ["adjustment 2026-12: payables 150.00, goods_in_transit -150.00"]
  })
}

test "no correction has goods sold before they're bought, or takes another's reference" {
  with_server(() => {
    company = found_company()
    (path, _) = (company.buy("S", "loading"), company.buy("T", "loading"))
    expect company.contract("SO", "sale", "loading").int_at("id") == 3
    expect company.buyer.patch(path, `{"sale_id":3,"unit_price":4}`).status() == 200
    expect company.buyer.patch("/contracts/1", `{"passes_at":"delivery"}`).status() == 409
    expect company.buyer.patch("/contracts/3", `{"passes_at":"pickup"}`).status() == 409
    expect company.buyer.patch("/contracts/3", `{"kind":"purchase"}`).status() == 400
    expect company.buyer.patch("/contracts/3", `{"reference":"S"}`).status() == 409
    expect company.buyer.patch(path, `{"reference":"T"}`).status() == 409
    expect company.buyer.get("/contracts/3").text_at("passes_at") == "loading"
  })
}

test "a sale that's added to goods in the warehouse is booked for the month that they arrived in" {
  with_server(() => {
    company = company_with_lot()
    for (step, day) in [("pickup", "01"), ("loading", "02"), ("delivery", "20")] {
      expect company.enter(lot, step, 10, "2026-07-{day}T10:00").status() == 201
    }

    expect company.lock("2026-07").status() == 201 and company.lock("2026-08").status() == 201
    expect company.contract("SO-1", "sale", "delivery").int_at("id") == 2
    expect company.buyer.patch(lot, `{"sale_id":2,"unit_price":20.00}`).status() == 200
    expect company.entries("2026-09") == [
      "adjustment 2026-07: cost_of_sales 125.00, receivables 200.00, inventory -125.00, revenue -200.00",
    ]
  })
}

test "a corrected term moves a sale from one locked month to another, once" {
  with_server(() => {
    company = company_with_lot(none, "loading").sent_off()
    expect company.enter(lot, "delivery", 10, "2026-08-10T10:00").status() == 201
    expect company.lock("2026-07").status() == 201 and company.lock("2026-08").status() == 201
    expect company.buyer.patch("/contracts/1", `{"passes_at":"delivery"}`).status() == 200
    expect company.entries("2026-09") == [
      "adjustment 2026-07: goods_in_transit 125.00, revenue 200.00, cost_of_sales -125.00, receivables -200.00",
      "adjustment 2026-08: cost_of_sales 125.00, receivables 200.00, goods_in_transit -125.00, revenue -200.00",
    ]
    expect company.lock("2026-09").status() == 201 and company.entries("2026-10").is_empty()
  })
}

test "a quantity of 0 cancels a shipment that has no records, until it's raised again" {
  with_server(() => {
    (company, entered_in) = (company_with_lot(), "2027-03")
    expect company.report(entered_in).int_at("shipments.0.owners.supplier") == 10

    expect company.buyer.patch(lot, `{"quantity":0}`).status() == 200
    expect company.report(entered_in).int_at("shipments.size") == 0
    expect is_contradiction(company.enter(lot, "pickup", 1, "2026-07-18T10:00"))

    expect company.lock("2026-07").status() == 201
    expect company.buyer.patch(lot, `{"quantity":10}`).status() == 200
    expect company.report(entered_in).int_at("shipments.0.owners.supplier") == 10
  })
}
