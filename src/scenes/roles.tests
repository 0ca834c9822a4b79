// Who may call each route, and on which shipments.
import json
import tasks
import server/scenarios { anonymous }
import ../main { with_server }
import ./helpers { add_person, admin, company_with_lot, found_company, hire, lot, record_body }

with main

// ## Every route

fn may_call(role: Str, method: Str, pattern: Str) -> Bool {
  is_about_events =
    pattern.contains("/handoffs") or pattern.contains("/losses") or pattern.ends_with("/missing")
  if method == "GET" {
    return role != "forwarder" or is_about_events or pattern == "/assignments"
  }

  if is_about_events { return role == "forwarder" }
  if pattern.starts_with("/contracts") or pattern.starts_with("/shipments") {
    return role == "buyer"
  }

  if pattern.starts_with("/accounts") { role == "admin" } else { role == "accountant" }
}

// It goes by the server's own list of routes, so it covers any that are added later.
test "each role is let into its own routes, and no others" {
  with_server(() => {
    company = found_company()
    callers = [
      ("forwarder", company.forwarder.client),
      ("buyer", company.buyer),
      ("accountant", company.accountant),
      ("admin", admin()),
    ]
    for (method, pattern) in scenarios.served_routes() {
      if pattern == "/healthz" { continue }
      path = scenarios.fill_in_path(pattern.replace(":month", "2027-01"), ["99"])[0]
      body = if method == "GET" { "" } else { "\{}" }
      expect anonymous().call(method, path, body).status() == 401
      for (role, client) in callers {
        expect (client.call(method, path, body).status() != 403) == may_call(role, method, pattern)
      }
    }
  })
}

// This covers routes that are added later too. The body is just slow enough for the token to end
// first, since after a second or so the library would sign the caller in again.
test "no route lets in a write whose token ended while it was on its way" {
  with_server(() => {
    for (method, pattern) in scenarios.served_routes() {
      if method == "GET" { continue }
      path = scenarios.fill_in_path(pattern.replace(":month", "2027-01"), ["99"])[0]
      for role in ["forwarder", "buyer", "accountant", "admin"] {
        if not may_call(role, method, pattern) { continue }
        leaver = add_person("lee", role)
        statuses = tasks.map_index(2, i => {
          if i == 0 {
            return leaver.client.with_slow_body(400ms).call(method, path, "\{}").status()
          }

          scenarios.wait(100ms)
          admin().post("/accounts/{leaver.id}/token", "").status()
        })

        expect statuses == [401, 201]
      }
    }
  })
}

// ## A forwarder's own shipments

test "a forwarder sees only its own shipments, and no prices" {
  with_server(() => {
    (company, rival) = (hire(), add_person("rita", "forwarder").client)
    path = company.buy("S", "loading")
    expect company.accountant.get(path).json_at("unit_cost") == "2.50"
    expect company.buyer.get("/accounts").text_at("items.3.role") == "forwarder"
    for closed in [path, "/shipments", "/accounts"] {
      expect company.forwarder.client.get(closed).status() == 403
    }

    listed = company.forwarder.client.get("/assignments")
    expect listed.json_at("items") == `[{"id":1,"reference":"S","goods":"Kettles","quantity":100}]`
    expect rival.get("/assignments").int_at("items.size") == 0
  })
}

test "only a shipment's own forwarder enters its handoffs" {
  with_server(() => {
    (company, rival) = (hire(), add_person("rita", "forwarder").client)
    (path, body) =
      (company.buy("S", "loading"), record_body(:handoff, "pickup", 5, "2027-01-05T10:00"))
    expect rival.post("{path}/handoffs", body).status() == 404
    expect company.buyer.post("{path}/handoffs", body).status() == 403
    expect rival.get("{path}/handoffs").status() == 404
      and rival.get("{path}/missing").status() == 404
  })
}

test "only a shipment's own forwarder enters and voids its losses" {
  with_server(() => {
    (company, rival) = (company_with_lot().sent_off(), add_person("rita", "forwarder").client)
    body = record_body(:loss, "loading", 1, "2026-08-25T10:00")
    loss = "{lot}/losses/{company.lose(lot, "loading", 2, "2026-08-25T10:00").int_at("id")}"
    expect company.buyer.post("{lot}/losses", body).status() == 403
    expect rival.post("{lot}/losses", body).status() == 404
    expect rival.get("{lot}/losses").status() == 404 and rival.delete(loss).status() == 404
    company.void(loss)
  })
}

test "a shipment that's given to another forwarder is closed to the first" {
  with_server(() => {
    (company, rita) = (hire(), add_person("rita", "forwarder"))
    path = company.buy("S", "loading")
    expect company.buyer.patch(path, json.object().put("forwarder_id", rita.id).finish()).status()
      == 200
    expect company.enter(path, "pickup", 1, "2027-01-05T10:00").status() == 404
    expect rita.client.get("{path}/handoffs").status() == 200
  })
}

test "a shipment's new forwarder may void the first one's records, even in locked months" {
  with_server(() => {
    (company, rita) = (company_with_lot(), add_person("rita", "forwarder"))
    expect company.enter(lot, "loading", 10, "2026-07-20T10:00").status() == 201
    expect company.lose(lot, "loading", 3, "2026-07-25T10:00").status() == 201
    expect company.lock("2026-07").status() == 201 and company.lock("2026-08").status() == 201
    to_rita = json.object().put("forwarder_id", rita.id).finish()
    expect company.buyer.patch(lot, to_rita).status() == 200

    for path in ["{lot}/handoffs", "{lot}/losses"] {
      expect company.forwarder.client.delete("{path}/1").status() == 404
      expect rita.client.delete("{path}/1").status() == 204
      listed = rita.client.get(path)
      expect listed.int_at("items.0.recorded_by") == company.forwarder.id
      expect listed.int_at("items.0.voided_by") == rita.id
    }

    expect company.entries("2026-09")
      == ["adjustment 2026-07: payables 125.00, goods_in_transit -87.50, transit_losses -37.50"]
    expect company.voided_losses("2026-09") == ["loss 1, listed in 2026-07"]
  })
}
