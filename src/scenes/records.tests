// Entering, listing and voiding handoffs and losses.
import json
import tasks
import server/scenarios { Reply }
import ../main { with_server }
import ./helpers {
  Kind, add_person, company_with_lot, found_company, hire, is_contradiction, is_taken, lot,
  record_body,
}

with main

// ## Handoffs

test "a handoff is entered once, in a local time that has really been" {
  with_server(() => {
    company = hire()
    path = company.buy("S", "loading")
    added = company.enter(path, "pickup", 10, "2027-02-01T07:30", "Asia/Shanghai")
    expect added.text_at("at") == "2027-01-31T23:30:00.000Z"
    expect company.enter(path, "pickup", 10, "2027-02-01T07:30").text_at("code")
      == "reference_taken"
    expect company.enter(path, "pickup", 0, "2027-02-01T07:30").text_at("field") == "quantity"
    expect company.enter(path, "pickup", 1, "2027-02-01T07:30", "China").text_at("field") == "zone"
    expect company.enter(path, "pickup", 1, "2026-11-01T01:30").text_at("field") == "occurrence"
    for bad in [
      "2026-03-08T02:30", "2027-03-01T05:00", "9999-12-31T23:59", "0000-01-01T00:00", "2027-03-01",
    ] {
      expect company.enter(path, "pickup", 1, bad).text_at("field") == "local_time"
    }

    expect company.buyer.get("{path}/handoffs").int_at("items.size") == 1
  })
}

test "news may come in any order, but can't contradict itself" {
  with_server(() => {
    company = hire()
    path = company.buy("S", "loading")
    expect company.enter(path, "delivery", 100, "2027-02-05T10:00").status() == 201
    expect company.enter(path, "loading", 60, "2027-02-06T10:00").text_at("code") == "contradiction"
    expect company.enter(path, "loading", 60, "2027-01-20T10:00").status() == 201
    expect company.enter(path, "loading", 41, "2027-01-21T10:00").text_at("code") == "contradiction"
    expect company.forwarder.client.get("{path}/missing").json_at("missing")
      == `[{"step":"pickup","quantity":100},{"step":"loading","quantity":40}]`
    expect company.buyer.get("{path}/handoffs").int_at("items.size") == 2
  })
}

test "handoffs that are entered at once can't load the same units" {
  with_server(() => {
    company = hire()
    path = company.buy("S", "loading")
    statuses =
      tasks.map_index(4, i => company.enter(path, "loading", 40, "2027-01-1{i}T10:00").status())
    expect statuses.sorted() == [201, 201, 409, 409]
  })
}

test "a forwarder on a slow line doesn't hold up other writers" {
  with_server(() => {
    company = hire()
    path = company.buy("S", "loading")
    slow = company.forwarder.client.with_slow_body(20s).with_timeout(1m)
    statuses = tasks.map_index(2, i => {
      if i == 0 {
        return slow.post("{path}/handoffs", record_body(:handoff, "pickup", 5, "2027-01-05T10:00"))
          .status()
      }

      scenarios.wait(5s)
      company.buyer.with_timeout(2s).patch(path, `{"goods":"Teapots"}`).status()
    })

    expect statuses == [201, 200]
  })
}

test "a voided handoff stays in the list, and its booking is reversed" {
  with_server(() => {
    (company, rival) = (found_company(), add_person("rita", "forwarder").client)
    (path, forwarder) = (company.buy("S", "loading"), company.forwarder.client)
    handoff =
      "{path}/handoffs/{company.enter(path, "delivery", 100, "2026-12-20T09:00").int_at("id")}"
    expect company.lock("2026-12").status() == 201
    expect rival.delete(handoff).status() == 404
    expect forwarder.delete(handoff).status() == 204 and forwarder.delete(handoff).status() == 404
    expect forwarder.get("{path}/handoffs").int_at("items.0.voided_by") == company.forwarder.id
    expect company.entries("2027-01") == ["adjustment 2026-12: payables 250.00, inventory -250.00"]
    expect company.enter(path, "delivery", 100, "2026-12-20T09:00").status() == 201
    expect company.entries("2027-01").is_empty()
  })
}

// ## Losses

test "a loss is after pickup or loading, in a local time that has really been" {
  with_server(() => {
    (company, found) = (company_with_lot().sent_off(), "2026-08-25T10:00")
    for (reply, field) in [
      (company.lose(lot, "delivery", 1, found), "after"),
      (company.lose(lot, "loading", 0, found), "quantity"),
      (company.lose(lot, "loading", 1, found, reference: " "), "reference"),
      (company.lose(lot, "loading", 1, "2027-03-01T05:00"), "local_time"),
      (company.lose(lot, "loading", 1, "2026-03-08T02:30"), "local_time"),
      (company.lose(lot, "loading", 1, "2026-11-01T01:30"), "occurrence"),
      (company.lose(lot, "loading", 1, found, "EST"), "zone"),
    ] {
      expect reply.status() == 400 and reply.text_at("field") == field
    }

    twice =
      record_body(:loss, "loading", 1, "2026-11-01T01:30").replace("}", `,"occurrence":"second"}`)
    added = company.forwarder.client.post("{lot}/losses", twice)
    expect added.status() == 201 and added.text_at("after") == "loading"
    expect added.text_at("at") == "2026-11-01T06:30:00.000Z"
    expect company.accountant.get("{lot}/losses").json_at("items") == "[{added.body}]"
  })
}

test "a loss is entered once, whichever step it's after, until it's voided" {
  with_server(() => {
    (company, found) = (company_with_lot().sent_off(), "2026-08-25T10:00")
    forwarder = company.forwarder.client
    retrying = forwarder.with_header("idempotency-key", "k")
    body = record_body(:loss, "loading", 1, found, reference: "SR-1")
    added = retrying.post("{lot}/losses", body)
    expect added.status() == 201 and retrying.post("{lot}/losses", body).body == added.body
    for after in ["pickup", "loading"] {
      expect is_taken(company.lose(lot, after, 1, found, reference: "sr-1 "))
    }

    // A handoff may be on the same document, and so may another shipment's loss.
    expect company.enter(lot, "delivery", 9, found, reference: "SR-1").status() == 201
    expect company.lose(company.buy("T", "loading"), "loading", 1, found, reference: "SR-1")
        .status()
      == 201

    loss = "{lot}/losses/{added.int_at("id")}"
    expect forwarder.delete("/shipments/2/losses/{added.int_at("id")}").status() == 404
    expect forwarder.delete(loss).status() == 204 and forwarder.delete(loss).status() == 404
    expect forwarder.get("{lot}/losses").int_at("items.0.voided_by") == company.forwarder.id
    expect company.lose(lot, "loading", 1, found, reference: "sr-1 ").status() == 201
    expect forwarder.get("{lot}/handoffs").int_at("items.size") == 3
  })
}

test "no handoff, loss or correction has lost units take a further step" {
  with_server(() => {
    company = company_with_lot().sent_off(loaded: 8)
    expect company.lose(lot, "pickup", 2, "2026-07-19T10:00").status() == 201
    expect is_contradiction(company.enter(lot, "loading", 1, "2026-07-21T10:00"))
    expect is_contradiction(company.enter(lot, "delivery", 9, "2026-08-21T10:00"))
    expect is_contradiction(company.lose(lot, "pickup", 1, "2026-08-21T10:00"))
    expect is_contradiction(company.buyer.patch(lot, `{"quantity":9}`))

    // Without the pickup, it's only the loss that needs the last two units.
    company.void("{lot}/handoffs/1")
    expect is_contradiction(company.buyer.patch(lot, `{"quantity":9}`))
    expect company.forwarder.client.get("{lot}/missing").json_at("missing")
      == `[{"step":"pickup","quantity":10}]`
  })
}

test "losses and deliveries that are entered at once can't take the same units" {
  with_server(() => {
    company = company_with_lot().sent_off()
    replies = tasks.map_index(6, i => if i % 2 == 0 {
      company.lose(lot, "loading", 4, "2026-08-1{i}T10:00")
    } else {
      company.enter(lot, "delivery", 4, "2026-08-1{i}T10:00")
    })

    expect replies.count(reply => reply.status() == 201) == 2
    expect replies.count(is_contradiction) == 4
  })
}

// ## What handoffs and losses have in common

test "a record is refused for its shipment, then its time, then its reference, then its units" {
  (kind, twin) = each(
    (Kind.handoff, "That loading is already handoff 1."),
    (Kind.loss, "That's already loss 1."),
  )
  with_server(() => {
    (company, rival) = (company_with_lot(), add_person("rita", "forwarder").client)
    (path, forwarder) = ("{lot}/{kind.list}", company.forwarder.client)
    first = record_body(kind, "loading", 4, "2026-07-20T10:00", reference: "BL-1")
    expect forwarder.post(path, first).status() == 201

    all_wrong = record_body(kind, "loading", 11, "2026-02-30", reference: "bl-1")
    expect rival.post(path, all_wrong).status() == 404
    undated = forwarder.post(path, all_wrong)
    expect undated.status() == 400 and undated.text_at("field") == "local_time"

    retyped = all_wrong.replace("2026-02-30", "2026-07-21T10:00")
    taken = forwarder.post(path, retyped)
    expect is_taken(taken) and taken.text_at("error") == twin
    expect is_contradiction(forwarder.post(path, retyped.replace("bl-1", "BL-2")))
  })
}

test "a body that has several bad fields is refused for the first of them" {
  kind = each(Kind.all)
  with_server(() => {
    (path, forwarder) = ("{lot}/{kind.list}", company_with_lot().forwarder.client)
    expect forwarder.post(path, `{}`).text_at("field") == kind.step_field
    expect forwarder.post(path, `{"quantity":0,"color":"red"}`).text_at("field") == "quantity"
  })
}

test "the reply to a new record has just its own fields, in order" {
  (kind, local_time) = (each(Kind.all), each("2026-07-20T10:00", "2026-07-20"))
  with_server(() => {
    forwarder = company_with_lot().forwarder.client
    added = forwarder.post("{lot}/{kind.list}", record_body(kind, "loading", 4, local_time))
    expect json.decode<Map<Text, json.RawJson>>(added.body).keys().join(" ")
      == "id {kind.step_field} quantity reference local_time zone at recorded_by recorded_at"
  })
}

test "records are listed a page at a time in order of id, and the voided ones too" {
  (kind, days) = each((Kind.handoff, [13, 12, 11]), (Kind.loss, [23, 22, 21]))
  with_server(() => {
    company = company_with_lot()
    (path, forwarder) = ("{lot}/{kind.list}", company.forwarder.client)
    for day in days {
      body = record_body(kind, "pickup", 1, "2026-07-{day}T10:00")
      expect forwarder.post(path, body).status() == 201
    }

    company.void("{path}/2")
    first = forwarder.get("{path}?limit=2")
    expect listed(first) == [(1, none), (2, some(company.forwarder.id))]
    rest = forwarder.get("{path}?limit=2&after={first.text_at("next")}")
    expect listed(rest) == [(3, none)] and not rest.body.contains(`"next"`)
  })
}

data SentRecord is json.Json { id: Int, voided_by: Int? }

// Each record's id, and who voided it.
fn listed(page: Reply) -> List<(Int, Int?)> {
  json.decode<List<SentRecord>>(page.json_at("items")).map(record => (record.id, record.voided_by))
}
