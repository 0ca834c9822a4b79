// The server starts on rows that an earlier build saved.
import error
import json
import sql
import server/db
import server/test_db
import ../main { with_rows_of }
import ./helpers { Company, hire, is_taken, unsettled }

with main

// ## Locked months

test "a month that an earlier build locked takes no more entries either" {
  saved: [Sql; 4] = [
    "insert into contract values (1, 'PO', 'purchase', 'Acme', 'loading')",
    "insert into shipment values (1, 'S', 'Kettles', 100, 2.50, 1, null, null, 1)",
    "insert into books values (1, 'UTC', 'USD', '2026-12')",
    "insert into closing values ('2026-12', now(), now(), 1, '')",
  ]
  with_rows_of(:unchecked_rows, saved, () => {
    with db.Pool = db.new_pool(), db.Db = test_db.of_scene() {
      expect db.execute(
        "insert into entry values (1, '2026-12', '2026-12', 1, 0, 0, 0, 0, -1, 0)"
      ) fails error.Error { cause: :constraint("entry_comes_with_lock"), .. }
    }

    expect hire().lock("2027-01").status() == 201
  })
}

// ## References

const locked_with_twins: Str = `{"month":"2026-07","status":"locked","closes_at":"2026-08-01T04:00:00.000Z","zone":"America/New_York","currency":"USD","totals":{"company":750.00,"company_in_transit":750.00,"held_for_customer":0.00,"undecided":0.00},"shipments":[{"shipment_id":1,"reference":"S-1","goods":"Kettles","quantity":100,"owners":{"supplier":40,"company":60,"customer":0,"undecided":0},"company_in_transit":60,"held_for_customer":0,"unconfirmed":40,"value":{"company":750.00,"company_in_transit":750.00,"held_for_customer":0.00,"undecided":0.00}}],"uncertain":[],"entries":[{"shipment_id":1,"reference":"S-1","kind":"regular","for_month":"2026-07","lines":[{"account":"goods_in_transit","debit":750.00,"credit":0.00},{"account":"payables","debit":0.00,"credit":750.00}]}]}`

test "twins that are already saved both count until one is corrected" {
  saved: [Sql; 5] = [
    "insert into books values (1, 'America/New_York', 'USD', '2026-07')",
    """
      insert into contract values (default, 'PO-1', 'purchase', 'Acme', 'loading'),
        (default, 'po-1', 'purchase', 'Acme', 'loading')
      """,
    """
      insert into shipment values (default, 'S-1', 'Kettles', 100, 12.50, 1, null, null, 1),
        (default, 's-1', 'Kettles', 100, 12.50, 1, null, null, 1)
      """,
    """
      insert into handoff values
        (default, 1, 'loading', 30, 'BL-1', '2026-07-20T10:00', 'Asia/Shanghai', '2026-07-20 02:00Z', 1),
        (default, 1, 'loading', 30, 'bl-1', '2026-07-20T10:00', 'Asia/Shanghai', '2026-07-20 02:00Z', 1)
      """,
    """
      with locked as (
        insert into closing values ('2026-07', '2026-08-01 04:00Z', now(), 1, {locked_with_twins}))
      insert into entry values (1, '2026-07', '2026-07', 0, 750, 0, 0, 0, -750, 0)
      """,
  ]
  with_rows_of(:exact_references, saved, () => {
    company = hire()
    to_forwarder = json.object().put("forwarder_id", company.forwarder.id).finish()
    for id in 1..=2 {
      expect company.buyer.patch("/shipments/{id}", to_forwarder).status() == 200
    }

    expect company.report("2026-07").body == locked_with_twins
    expect company.report("2026-08").json_at("totals.company") == "750.00"
    expect company.entries("2026-08").is_empty()

    expect company.buyer.patch("/shipments/2", `{"goods":"Teapots"}`).status() == 200
    expect company.buyer.patch("/contracts/2", `{"counterparty":"Zenith"}`).status() == 200
    for (path, reference) in [("/shipments/2", "s-1"), ("/contracts/2", "po-1")] {
      expect company.rename(path, reference).status() == 200
      expect is_taken(company.rename(path, "{reference} "))
      expect company.rename(path, "{reference}b").status() == 200
      expect is_taken(company.rename(path, reference))
    }

    expect is_taken(company.load("/shipments/1", 10, "Bl-1"))
    company.void("/shipments/1/handoffs/2")
    expect company.entries("2026-08")
      == ["adjustment 2026-07: payables 375.00, goods_in_transit -375.00"]
    expect company.report("2026-07").body == locked_with_twins
  })
}

const locked_with_wide_twins: Str = `{"month":"2026-07","status":"locked","closes_at":"2026-08-01T04:00:00.000Z","zone":"America/New_York","currency":"USD","totals":{"company":75.00,"company_in_transit":75.00,"held_for_customer":0.00,"undecided":0.00},"shipments":[{"shipment_id":1,"reference":"S-1","goods":"Kettles","quantity":10,"owners":{"supplier":4,"company":6,"customer":0,"undecided":0},"company_in_transit":6,"held_for_customer":0,"unconfirmed":4,"value":{"company":75.00,"company_in_transit":75.00,"held_for_customer":0.00,"undecided":0.00}}],"uncertain":[],"entries":[{"shipment_id":1,"reference":"S-1","kind":"regular","for_month":"2026-07","lines":[{"account":"goods_in_transit","debit":75.00,"credit":0.00},{"account":"payables","debit":0.00,"credit":75.00}]}]}`

// Starts the server on rows that were saved by a build that counted U+3000 in a reference, and knew
// nothing of losses. Shipment 1 has two loadings of 3 that are now twins, and July is locked.
fn with_wide_twins(scene: fn(Company)) {
  saved: [Sql; 5] = [
    "insert into books values (1, 'America/New_York', 'USD', '2026-07')",
    """
      insert into contract values (default, 'PO-1', 'purchase', 'Acme', 'loading'),
        (default, U&'PO-2\\3000', 'purchase', 'Acme', 'loading')
      """,
    """
      insert into shipment values (default, 'S-1', 'Kettles', 10, 12.50, 1, null, null, 1),
        (default, U&'S-2\\3000', 'Kettles', 0, 12.50, 1, null, null, 1)
      """,
    """
      insert into handoff values
        (default, 1, 'loading', 3, 'BL-1', '2026-07-20T10:00', 'America/New_York', '2026-07-20 14:00Z', 1),
        (default, 1, 'loading', 3, U&'BL-1\\3000', '2026-07-20T10:00', 'America/New_York', '2026-07-20 14:00Z', 1)
      """,
    """
      with locked as (
        insert into closing values ('2026-07', '2026-08-01 04:00Z', now(), 1, {locked_with_wide_twins}))
      insert into entry values (1, '2026-07', '2026-07', 0, 75, 0, 0, 0, -75, 0)
      """,
  ]
  with_rows_of(:no_losses, saved, () => {
    company = hire()
    to_forwarder = json.object().put("forwarder_id", company.forwarder.id).finish()
    expect company.buyer.patch("/shipments/1", to_forwarder).status() == 200
    scene(company)
  })
}

test "references that differ by a wide space are twins, and those that are saved both count" {
  with_wide_twins(company => {
    expect company.report("2026-07").body == locked_with_wide_twins
    august = company.report("2026-08")
    expect august.int_at("shipments.0.owners.company") == 6
    expect august.json_at("shipments.0.lost") == `{"supplier":0,"company":0,"customer":0}`
    expect august.json_at("losses") == "[]" and company.entries("2026-08").is_empty()
    expect is_taken(company.load("/shipments/1", 1, "BL-1\u{2003}"))
    expect company.load("/shipments/1", 1, "BL-1\u{200b}").status() == 201
  })
}

// Postgres would read tables this small without their indexes, so the test turns that off.
test "the indexes find saved references by their new keys" {
  with_wide_twins(_ => with db.Pool = db.new_pool(), db.Db = test_db.of_scene() {
    db.transaction(tx => {
      tx.execute("set local enable_seqscan = off")
      expect tx.all<Int>("select id from contract where reference_key(reference) = 'po-2'") == [2]
      expect tx.all<Int>("select id from shipment where reference_key(reference) = 's-2'") == [2]
      expect tx.all<Int>("""
        select id from handoff
        where shipment_id = 1 and step = 'loading' and voided_at is null
          and reference_key(reference) = 'bl-1'
        """)
          .sorted()
        == [1, 2]
    })
  })
}

// ## Time zones

test "books and handoffs that were saved in a refused zone go on working in it" {
  saved: [Sql; 5] = [
    "insert into books values (1, 'EST', 'USD', '2026-07')",
    "insert into contract values (1, 'PO-1', 'purchase', 'Acme', 'loading')",
    "insert into shipment values (1, 'S-1', 'Kettles', 100, 12.50, 1, null, null, 1)",
    """
      insert into handoff
      values (1, 1, 'loading', 100, 'BL-1', '2026-08-01T09:00', 'Etc/GMT+8', '2026-08-01 17:00Z', 1)
      """,
    "insert into closing values ('2026-07', '2026-08-01 05:00Z', now(), 1, '')",
  ]
  with_rows_of(:exact_references, saved, () => {
    company = hire()
    expect company.buyer.get("/books").text_at("zone") == "EST"
    expect company.buyer.get("/shipments/1/handoffs").text_at("items.0.at")
      == "2026-08-01T17:00:00.000Z"
    expect company.report("2026-08").text_at("closes_at") == "2026-09-01T05:00:00.000Z"
    expect company.lock("2026-08").text_at("closes_at") == "2026-09-01T05:00:00.000Z"
    expect company.entries("2026-08")
      == ["regular 2026-08: goods_in_transit 1250.00, payables -1250.00"]
  })
}

// ## Voided losses

// The supplier's loss of 3 was listed in July, and voided before August was locked. All 10 arrived.
test "a void that an earlier build passed over is listed by the next open month" {
  saved: [Sql; 8] = [
    "insert into books values (1, 'UTC', 'USD', '2026-07')",
    "insert into contract values (1, 'PO', 'purchase', 'Acme', 'delivery')",
    "insert into shipment values (1, 'S', 'Kettles', 10, 12.50, 1, null, null, 1)",
    "insert into handoff values (1, 1, 'delivery', 10, 'R', '', 'UTC', '2026-08-20 10:00Z', 1)",
    """
      insert into loss
      values (1, 1, 'loading', 3, 'R', '', 'UTC', '2026-07-20 10:00Z', 1, now(), now(), 1)
      """,
    "insert into closing values ('2026-07', '2026-08-01 00:00Z', now(), 1, 'null')",
    "insert into listed_loss values (1, '2026-07')",
    """
      with locked as (insert into closing values ('2026-08', '2026-09-01 00:00Z', now(), 1, 'null'))
      insert into entry values (1, '2026-08', '2026-08', 125, 0, 0, 0, 0, -125, 0)
      """,
  ]
  with_rows_of(:dates_at_noon, saved, () => {
    company = hire()
    expect company.lock("2026-09").status() == 201 and company.entries("2026-09").is_empty()
    expect company.voided_losses("2026-09") == ["loss 1, listed in 2026-07"]
    expect company.voided_losses("2026-10").is_empty()
  })
}

// ## Dates

const july_by_noon: Str = `{"month":"2026-07","status":"locked","closes_at":"2026-08-01T04:00:00.000Z","zone":"America/New_York","currency":"USD","totals":{"company":0.00,"company_in_transit":0.00,"held_for_customer":62.50,"undecided":62.50},"shipments":[{"shipment_id":1,"reference":"S","goods":"Kettles","quantity":10,"owners":{"supplier":0,"company":0,"customer":5,"undecided":5},"lost":{"supplier":0,"company":0,"customer":0},"company_in_transit":0,"held_for_customer":5,"unconfirmed":0,"value":{"company":0.00,"company_in_transit":0.00,"held_for_customer":62.50,"undecided":62.50}}],"uncertain":[{"shipment_id":1,"reference":"S","month":"2026-07","undecided":5,"value":62.50,"missing":[{"step":"pickup","quantity":5}]}],"losses":[],"entries":[{"shipment_id":1,"reference":"S","kind":"regular","for_month":"2026-07","lines":[{"account":"undecided_goods","debit":62.50,"credit":0.00},{"account":"cost_of_sales","debit":62.50,"credit":0.00},{"account":"receivables","debit":100.00,"credit":0.00},{"account":"inventory","debit":0.00,"credit":125.00},{"account":"revenue","debit":0.00,"credit":100.00}]}]}`

const august_by_noon: Str = `{"month":"2026-08","status":"locked","closes_at":"2026-09-01T04:00:00.000Z","zone":"America/New_York","currency":"USD","totals":{"company":0.00,"company_in_transit":0.00,"held_for_customer":62.50,"undecided":62.50},"shipments":[{"shipment_id":1,"reference":"S","goods":"Kettles","quantity":10,"owners":{"supplier":0,"company":0,"customer":5,"undecided":5},"lost":{"supplier":0,"company":0,"customer":0},"company_in_transit":0,"held_for_customer":5,"unconfirmed":0,"value":{"company":0.00,"company_in_transit":0.00,"held_for_customer":62.50,"undecided":62.50}}],"uncertain":[{"shipment_id":1,"reference":"S","month":"2026-07","undecided":5,"value":62.50,"missing":[{"step":"pickup","quantity":5}]},{"shipment_id":1,"reference":"S","month":"2026-08","undecided":5,"value":62.50,"missing":[{"step":"pickup","quantity":5}]}],"losses":[],"entries":[]}`

// These rows are as the build that went by noon saved them.
test "a doubt that only noon raised in a locked month is settled by an adjustment" {
  saved: [Sql; 7] = [
    "insert into books values (1, 'America/New_York', 'USD', '2026-07')",
    "insert into contract values (1, 'SO', 'sale', 'Acme', 'pickup')",
    "insert into shipment values (1, 'S', 'Kettles', 10, 12.50, null, 1, 20, 1)",
    """
      insert into handoff values
        (1, 1, 'pickup', 5, 'R', '2026-07-10T15:00', 'America/New_York', '2026-07-10 19:00Z', 1,
          now(), null, null, null, null),
        (2, 1, 'loading', 5, 'R', '2026-07-10', 'America/New_York', '2026-07-10 16:00Z', 1,
          now(), null, null, '2026-07-10 04:00Z', '2026-07-11 03:59:59.999999Z')
      """,
    """
      with locked as (
        insert into closing values ('2026-07', '2026-08-01 04:00Z', now(), 1, {july_by_noon}))
      insert into entry values (1, '2026-07', '2026-07', -125, 0, 62.50, 62.50, 100, 0, -100)
      """,
    "insert into closing values ('2026-08', '2026-09-01 04:00Z', now(), 1, {august_by_noon})",
    "insert into doubt values (1, '2026-07', 5)",
  ]
  with_rows_of(:dates_at_noon, saved, () => {
    company = hire()
    expect company.report("2026-07").body == july_by_noon
    expect company.report("2026-08").body == august_by_noon
    expect company.report("2026-09").json_at("shipments.0.owners")
      == `{"supplier":0,"company":5,"customer":5,"undecided":0}`
    expect company.doubts("2026-09").is_empty()
    expect company.entries("2026-09")
      == ["adjustment 2026-07: inventory 62.50, undecided_goods -62.50"]
  })
}

// ## Shipments that had ended

// July is locked, with 10 units delivered for each of 5,003 shipments. The first has since had its
// cost corrected, and so has the last. The second has more units to come.
test "an upgrade settles just the old shipments that have ended and have no news" {
  set_time_limit(2m)
  saved: [Sql; 7] = [
    "insert into books values (1, 'UTC', 'USD', '2026-07')",
    "insert into contract values (1, 'PO', 'purchase', 'Acme', 'loading')",
    """
      insert into shipment
      select id, 'S' || id, 'Kettles', 10, 12.50, 1, null, null, 1 from generate_series(1, 5003) id
      """,
    """
      insert into handoff
      select id, id, 'delivery', 10, 'R', '', 'UTC', '2026-07-20 10:00Z', 1 from shipment
      """,
    """
      with locked as (insert into closing values ('2026-07', '2026-08-01 00:00Z', now(), 1, 'null'))
      insert into entry select id, '2026-07', '2026-07', 125, 0, 0, 0, 0, -125, 0 from shipment
      """,
    "update shipment set unit_cost = 13 where id in (1, 5003)",
    "update shipment set quantity = 11 where id = 2",
  ]
  with_rows_of(:dates_at_noon, saved, () => {
    company = hire()
    expect unsettled() == ["1", "2", "5003"]
    expect company.report("2026-08").int_at("shipments.0.shipment_id") == 2
    expect company.entries("2026-08")
      == List.filled(2, "adjustment 2026-07: inventory 5.00, payables -5.00")
  })
}
