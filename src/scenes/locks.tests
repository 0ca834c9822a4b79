// Locking a month, and the news that comes afterward.
import error
import tasks
import server/db
import server/scenarios { kill, start }
import server/test_db
import ../main { with_server }
import ./helpers { Company, company_with_lot, found_company, lot, unsettled }

with main

// ## The lock

test "months are locked once each, in order, after they've ended" {
  with_server(() => {
    company = found_company()
    expect company.set_books("Pacific/Honolulu", "2027-01").status() == 204
    expect company.lock("2027-02").text_at("code") == "earlier_month_open"
    expect company.buyer.post("/months/2027-01/lock", "").status() == 403
    expect company.lock("2027-01").status() == 201
    expect company.lock("2027-01").text_at("code") == "already_locked"
    expect company.set_books().text_at("code") == "books_locked"

    // February has an hour to go in Honolulu.
    expect company.lock("2027-02").text_at("code") == "not_ended"
    scenarios.wait(1h)
    expect company.lock("2027-02").status() == 201
    expect company.buyer.get("/months").text_at("next_open") == "2027-03"
  })
}

test "a lock is all or nothing, and a retry books nothing twice" {
  set_time_limit(120s)
  with_server(() => {
    company = found_company()
    expect company.enter(company.buy("S", "loading"), "loading", 100, "2026-12-20T09:00").status()
      == 201
    retrying = company.accountant.with_header("idempotency-key", "k")
    _ = simulate(() => retrying.post("/months/2026-12/lock", ""))
    expect scenarios.becomes_true(
      2m,
      () => retrying.post("/months/2026-12/lock", "").end is :status(201),
    )
    expect company.entries("2026-12")
      == ["regular 2026-12: goods_in_transit 250.00, payables -250.00"]
    expect company.entries("2027-01").is_empty()
  })
}

test "the database itself refuses to change a locked month, or to unbalance an entry" {
  with_server(() => {
    company = found_company()
    expect company.enter(company.buy("S", "loading"), "loading", 100, "2026-12-20T09:00").status()
      == 201
    expect company.lock("2026-12").status() == 201 and company.lock("2027-01").status() == 201
    with db.Pool = db.new_pool(), db.Db = test_db.of_scene() {
      expect db.execute("update closing set report = ''") fails error.Error { .. }
      expect db.execute("delete from closing where month = '2027-01'") fails error.Error { .. }
      expect db.execute("update entry set payables = 0, goods_in_transit = 0") fails error.Error {
        ..,
      }

      expect db.execute("delete from entry") fails error.Error { .. }
      expect db.execute(
        "insert into entry values (1, '2026-12', '2027-01', 1, 0, 0, 0, 0, 0, 0)"
      ) fails error.Error { cause: :constraint("entry_balances"), .. }
      expect db.execute(
        "insert into entry values (1, '2026-12', '2027-01', 1, 0, 0, 0, 0, -1, 0)"
      ) fails error.Error { cause: :constraint("entry_comes_with_lock"), .. }
    }

    expect test_db.rows("select count(*) from entry") == [["1"]]
  })
}

// ## Late news

test "late news leaves a locked month alone, and is adjusted once in the next open one" {
  with_server(() => {
    company = found_company()
    path = company.buy("S", "loading")
    expect company.enter(path, "loading", 10, "2026-12-20T09:00").status() == 201
    draft = company.report("2026-12").body
    expect company.lock("2026-12").status() == 201
    december = company.report("2026-12").body
    expect december == draft.replace(`"open"`, `"locked"`)

    expect company.enter(path, "loading", 60, "2026-12-30T09:00").status() == 201
    expect company.enter(path, "loading", 30, "2027-01-02T09:00").status() == 201
    january: List<Text> = [
      "adjustment 2026-12: goods_in_transit 150.00, payables -150.00",
      "regular 2027-01: goods_in_transit 75.00, payables -75.00",
    ]
    expect company.entries("2027-01") == january and company.entries("2027-02").is_empty()
    expect company.lock("2027-01").status() == 201

    kill()
    start([])
    expect company.entries("2027-01") == january and company.entries("2027-02").is_empty()
    expect company.report("2026-12").body == december
    expect company.accountant.get("{path}/ownership/2026-12").int_at("owners.company") == 70
  })
}

test "news that races a lock is booked exactly once" {
  with_server(() => {
    company = found_company()
    path = company.buy("S", "loading")
    statuses = tasks.map_index(6, i => {
      if i is 2 | 3 { return company.lock("2026-12").status() }
      company.enter(path, "loading", 25, "2026-12-1{i}T10:00").status()
    })

    expect statuses.sorted() == [201, 201, 201, 201, 201, 409]
    expect company.lock("2027-01").status() == 201
    expect test_db.rows("select sum(payables) from entry where for_month = '2026-12'")
      == [["-250.00"]]
  })
}

test "late news that leaves a locked month undecided is listed in the next open one" {
  with_server(() => {
    company = found_company()
    path = company.buy("S", "loading")
    expect company.enter(path, "pickup", 100, "2026-12-28T09:00").status() == 201
    expect company.lock("2026-12").status() == 201 and company.lock("2027-01").status() == 201

    // They're booked for January, but may have been loaded in December.
    expect company.enter(path, "delivery", 100, "2027-01-20T09:00").status() == 201
    expect company.entries("2027-02") == ["adjustment 2027-01: inventory 250.00, payables -250.00"]
    expect company.doubts("2027-02") == ["2026-12: 100"]
    expect company.lock("2027-02").status() == 201
    expect company.doubts("2027-02") == ["2026-12: 100"] and company.doubts("2027-03").is_empty()
  })
}

test "a doubt that was settled is listed again if its record is voided" {
  with_server(() => {
    company = found_company()
    path = company.buy("S", "loading")
    expect company.enter(path, "delivery", 100, "2027-01-20T09:00").status() == 201
    expect company.lock("2026-12").status() == 201 and company.lock("2027-01").status() == 201
    expect company.doubts("2027-01") == ["2026-12: 100"] and company.doubts("2027-02").is_empty()

    loading = company.enter(path, "loading", 100, "2027-01-02T09:00").int_at("id")
    expect company.lock("2027-02").status() == 201 and company.doubts("2027-02").is_empty()
    company.void("{path}/handoffs/{loading}")
    expect company.doubts("2027-03") == ["2026-12: 100"]
  })
}

test "a correction that leaves a locked month undecided is listed, though it changes no amount" {
  with_server(() => {
    company = found_company()
    path = company.buy("S", "delivery")
    expect company.enter(path, "pickup", 100, "2026-12-28T09:00").status() == 201
    expect company.enter(path, "delivery", 100, "2027-01-20T09:00").status() == 201
    expect company.lock("2026-12").status() == 201 and company.lock("2027-01").status() == 201
    expect company.buyer.patch("/contracts/1", `{"passes_at":"loading"}`).status() == 200
    expect company.entries("2027-02").is_empty()
    expect company.doubts("2027-02") == ["2026-12: 100"]
  })
}

// ## Shipments that have ended

// All 10 units are delivered in July, which is locked.
fn ten_delivered() -> Company {
  company = company_with_lot().sent_off()
  expect company.enter(lot, "delivery", 10, "2026-07-25T10:00").status() == 201
  expect company.lock("2026-07").status() == 201
  company
}

test "a shipment is reviewed until a locked month has its end, and again once it has news" {
  with_server(() => {
    company = ten_delivered()
    _ = company.buy("T", "loading")
    expect company.lock("2026-08").status() == 201 and unsettled() == ["2"]

    expect company.buyer.patch(lot, `{"quantity":12}`).status() == 200
    expect company.lock("2026-09").status() == 201 and unsettled() == ["1", "2"]
    expect company.report("2026-10").int_at("shipments.0.owners.supplier") == 2
  })
}

test "news of an ended shipment that races a lock is booked exactly once" {
  with_server(() => {
    company = ten_delivered()
    statuses = tasks.map_index(4, i => match i {
      0 => company.buyer.patch(lot, `{"unit_cost":13}`).status()
      1 => company.lock("2026-08").status()
      2 => company.buyer.patch("/contracts/1", `{"passes_at":"delivery"}`).status()
      else => company.forwarder.client.delete("{lot}/handoffs/3").status()
    })

    expect statuses == [200, 201, 200, 204] and company.lock("2026-09").status() == 201
    expect test_db.rows("select sum(inventory), sum(payables) from entry") == [["0.00", "0.00"]]
  })
}
