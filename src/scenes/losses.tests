// Whose loss each lost unit is, and how the reports list it.
import tasks
import server/test_db
import ../main { with_server }
import ./helpers { Company, company_with_lot, lot }

with main

// ## Owners and entries

test "a shipment that arrives short is closed, and only the company's loss is written off" {
  with_server(() => {
    company = company_with_lot().sent_off()
    expect company.enter(lot, "delivery", 7, "2026-08-25T10:00").status() == 201
    expect company.lose(lot, "loading", 3, "2026-08-25T10:00").status() == 201
    expect company.counts("2026-07") == "company 10"
    expect company.counts("2026-08") == "company 7, lost by company 3"
    expect company.entries("2026-08")
      == ["regular 2026-08: inventory 87.50, transit_losses 37.50, goods_in_transit -125.00"]
    expect company.report("2026-08").int_at("shipments.size") == 0
    expect company.losses("2026-07").is_empty()
    expect company.report("2026-08").json_at("losses")
      == `[{"shipment_id":1,"reference":"S-1","loss_id":1,"month":"2026-08","quantity":3,"borne_by":"company","value":37.50}]`

    expect company.buyer.patch("/contracts/1", `{"passes_at":"delivery"}`).status() == 200
    expect company.counts("2026-08") == "company 7, lost by supplier 3"
    expect company.losses("2026-08") == ["2026-08: 3 by supplier, 37.50"]
    expect company.entries("2026-08") == ["regular 2026-08: inventory 87.50, payables -87.50"]
  })
}

fn lose_3_and_deliver_7(company: Company) {
  expect company.lose(lot, "loading", 3, "2026-08-10T10:00").status() == 201
  expect company.enter(lot, "delivery", 7, "2026-09-05T10:00").status() == 201
}

test "a sale stands if the goods were the customer's when they were lost" {
  with_server(() => {
    company = company_with_lot(none, "loading").sent_off()
    lose_3_and_deliver_7(company)
    expect company.entries("2026-07") == [
      "regular 2026-07: cost_of_sales 125.00, receivables 200.00, inventory -125.00, revenue -200.00",
    ]
    expect company.entries("2026-08").is_empty() and company.entries("2026-09").is_empty()
    expect company.counts("2026-08") == "customer 7, lost by customer 3"
    expect company.losses("2026-08") == ["2026-08: 3 by customer, 37.50"]
    expect company.report("2026-08").int_at("shipments.0.held_for_customer") == 7
    expect company.report("2026-08").json_at("totals.held_for_customer") == "87.50"
  })
}

test "goods that are lost before their sale are never sold" {
  with_server(() => {
    company = company_with_lot("loading", "delivery").sent_off()
    lose_3_and_deliver_7(company)
    expect company.entries("2026-08")
      == ["regular 2026-08: transit_losses 37.50, goods_in_transit -37.50"]
    expect company.entries("2026-09") == [
      "regular 2026-09: cost_of_sales 87.50, receivables 140.00, goods_in_transit -87.50, revenue -140.00",
    ]
  })
}

test "a loss goes by the terms as they now stand" {
  with_server(() => {
    company = company_with_lot().sent_off(loaded: 8)
    expect company.lose(lot, "pickup", 2, "2026-07-19T10:00").status() == 201
    expect company.counts("2026-07") == "company 8, lost by supplier 2"
    expect company.report("2026-07").int_at("shipments.0.unconfirmed") == 0
    expect company.entries("2026-07")
      == ["regular 2026-07: goods_in_transit 100.00, payables -100.00"]

    expect company.buyer.patch("/contracts/1", `{"passes_at":"pickup"}`).status() == 200
    expect company.counts("2026-07") == "company 8, lost by company 2"
    expect company.entries("2026-07")
      == ["regular 2026-07: goods_in_transit 100.00, transit_losses 25.00, payables -125.00"]
  })
}

test "a loss after an unrecorded loading leaves an earlier closing undecided" {
  with_server(() => {
    company = company_with_lot().sent_off(loaded: 0)
    expect company.lose(lot, "loading", 4, "2026-08-10T10:00").status() == 201
    expect company.counts("2026-07") == "supplier 6, undecided 4"
    expect company.entries("2026-07").is_empty()
    expect company.report("2026-07").json_at("uncertain.0.missing")
      == `[{"step":"loading","quantity":4}]`
    expect company.counts("2026-08") == "supplier 6, lost by company 4"
    expect company.entries("2026-08") == ["regular 2026-08: transit_losses 50.00, payables -50.00"]
  })
}

test "units that are lost after pickup can't have been loaded before that" {
  with_server(() => {
    company = company_with_lot().sent_off(loaded: 0)
    expect company.lose(lot, "pickup", 4, "2026-08-10T10:00").status() == 201
    expect company.counts("2026-07") == "supplier 10"
    expect company.report("2026-07").int_at("shipments.0.unconfirmed") == 6
    expect company.buyer.get("{lot}/missing").int_at("missing.size") == 0
  })
}

test "the company's midnight decides a loss's month" {
  with_server(() => {
    company = company_with_lot().sent_off()
    expect company.lose(lot, "loading", 1, "2026-08-01T11:59", "Asia/Shanghai").status() == 201
    expect company.lose(lot, "loading", 2, "2026-08-01T12:00", "Asia/Shanghai").status() == 201
    expect company.counts("2026-07") == "company 9, lost by company 1"
    expect company.report("2026-07").json_at("shipments.0.value.company") == "112.50"
    expect company.losses("2026-07") == ["2026-07: 1 by company, 12.50"]
    expect company.losses("2026-08") == ["2026-08: 2 by company, 25.00"]
    expect company.counts("2026-08") == "company 7, lost by company 3"
    expect company.entries("2026-08")
      == ["regular 2026-08: transit_losses 25.00, goods_in_transit -25.00"]
  })
}

test "a loss from before the first month belongs to it" {
  with_server(() => {
    company = company_with_lot().sent_off()
    expect company.lose(lot, "loading", 3, "2026-07-25T10:00").status() == 201
    expect company.set_books(first_month: "2026-09").status() == 204
    expect company.losses("2026-09") == ["2026-09: 3 by company, 37.50"]

    expect company.lock("2026-09").status() == 201
    expect company.lose(lot, "loading", 1, "2026-07-24T10:00").status() == 201
    expect company.losses("2026-10") == ["2026-09: 1 by company, 12.50"]
  })
}

// ## Losses and locked months

test "a late loss is listed and adjusted once, and so is its void" {
  with_server(() => {
    company = company_with_lot().sent_off()
    expect company.enter(lot, "delivery", 7, "2026-08-25T10:00").status() == 201
    expect company.lock("2026-07").status() == 201 and company.lock("2026-08").status() == 201
    august = company.report("2026-08").body
    loss = "{lot}/losses/{company.lose(lot, "loading", 3, "2026-08-25T10:00").int_at("id")}"
    expect company.report("2026-08").body == august
    expect company.losses("2026-09") == ["2026-08: 3 by company, 37.50"]
    expect company.entries("2026-09")
      == ["adjustment 2026-08: transit_losses 37.50, goods_in_transit -37.50"]
    expect company.losses("2026-10").is_empty()

    expect company.lock("2026-09").status() == 201
    expect company.losses("2026-09") == ["2026-08: 3 by company, 37.50"]
    expect company.losses("2026-10").is_empty() and company.entries("2026-10").is_empty()

    company.void(loss)
    expect company.entries("2026-10")
      == ["adjustment 2026-08: goods_in_transit 37.50, transit_losses -37.50"]
    expect company.losses("2026-10").is_empty()
    expect company.voided_losses("2026-10") == ["loss 1, listed in 2026-09"]
    expect company.report("2026-10").int_at("shipments.0.company_in_transit") == 3
  })
}

test "a loss that a locked report has listed is only adjusted by a correction" {
  with_server(() => {
    company = company_with_lot().sent_off()
    expect company.lose(lot, "loading", 2, "2026-07-25T10:00").status() == 201
    expect company.lock("2026-07").status() == 201
    expect company.buyer.patch("/contracts/1", `{"passes_at":"delivery"}`).status() == 200
    expect company.losses("2026-07") == ["2026-07: 2 by company, 25.00"]
    expect company.losses("2026-08").is_empty()
    expect company.entries("2026-08")
      == ["adjustment 2026-07: payables 125.00, goods_in_transit -100.00, transit_losses -25.00"]
  })
}

// Only the closings before a shipment's first record are all alike.
test "a shipment whose only records are losses has begun, and each closing in doubt is listed" {
  with_server(() => {
    company = company_with_lot(quantity: 100)
    expect company.lose(lot, "loading", 30, "2026-08-10T10:00").status() == 201
    expect company.report("2026-08").int_at("shipments.0.owners.supplier") == 70

    expect company.lock("2026-07").status() == 201 and company.lock("2026-08").status() == 201
    expect company.lose(lot, "loading", 20, "2026-09-10T10:00").status() == 201
    expect company.doubts("2026-09") == ["2026-07: 50", "2026-08: 20"]
  })
}

test "losses that race a lock are each listed and written off exactly once" {
  with_server(() => {
    company = company_with_lot().sent_off()
    statuses = tasks.map_index(5, i => {
      if i == 2 { return company.lock("2026-07").status() }
      company.lose(lot, "loading", 2, "2026-07-2{i}T10:00").status()
    })

    expect statuses.all(status => status == 201) and company.lock("2026-08").status() == 201
    listed = company.losses("2026-07") + company.losses("2026-08") + company.losses("2026-09")
    expect listed.size == 4 and listed.all(loss => loss == "2026-07: 2 by company, 25.00")
    expect test_db.rows("select sum(transit_losses) from entry") == [["100.00"]]
  })
}

// ## Voided losses

test "a listed loss that's voided and entered again is listed as voided once, by the next open month" {
  with_server(() => {
    company = company_with_lot().sent_off()
    expect company.lose(lot, "loading", 3, "2026-07-20").int_at("id") == 1
    expect company.lock("2026-07").status() == 201
    july = company.report("2026-07").body
    company.void("{lot}/losses/1")
    expect company.lose(lot, "loading", 3, "2026-07-20T10:00").int_at("id") == 2

    august = company.report("2026-08")
    expect august.json_at("voided_losses")
      == `[{"shipment_id":1,"reference":"S-1","loss_id":1,"listed_in":"2026-07"}]`
    expect august.int_at("losses.size") == 1 and august.int_at("losses.0.loss_id") == 2
    expect company.entries("2026-08").is_empty() and company.voided_losses("2026-09").is_empty()

    expect company.lock("2026-08").status() == 201
    expect company.report("2026-08").body == august.body.replace(`"open"`, `"locked"`)
    expect company.losses("2026-09").is_empty() and company.voided_losses("2026-09").is_empty()
    expect company.report("2026-07").body == july
  })
}

test "a void is listed though it changes no amount, unless no locked report listed its loss" {
  with_server(() => {
    company = company_with_lot("delivery").sent_off()
    expect company.lose(lot, "loading", 3, "2026-07-20").int_at("id") == 1
    expect company.lose(lot, "loading", 1, "2026-07-21").int_at("id") == 2
    company.void("{lot}/losses/2")
    expect company.lock("2026-07").status() == 201
    expect company.losses("2026-07").size == 1 and company.voided_losses("2026-07").is_empty()

    company.void("{lot}/losses/1")
    expect company.voided_losses("2026-08") == ["loss 1, listed in 2026-07"]
    expect company.losses("2026-08").is_empty() and company.entries("2026-08").is_empty()
  })
}

test "voids are in order of shipment and then of loss, and name the report that listed each" {
  with_server(() => {
    company = company_with_lot().sent_off()
    other = company.buy("T", "loading")
    expect company.lose(other, "loading", 1, "2026-07-25T10:00").int_at("id") == 1
    expect company.lose(lot, "loading", 1, "2026-07-25T10:00").int_at("id") == 2
    expect company.lock("2026-07").status() == 201
    expect company.lose(lot, "loading", 1, "2026-07-22T10:00").int_at("id") == 3
    expect company.lock("2026-08").status() == 201

    company.void("{other}/losses/1")
    for id in [3, 2] { company.void("{lot}/losses/{id}") }
    expect company.voided_losses("2026-09")
      == ["loss 2, listed in 2026-07", "loss 3, listed in 2026-08", "loss 1, listed in 2026-07"]
  })
}
