// What a forwarder can tell. Each scene is played in two worlds, where the forwarder has to be sent
// the same bytes. After it, the forwarder also tries every route.
import json
import server/two_worlds
import ../main { with_server }
import ./helpers {
  Company, Person, add_person, company_with_lot, found_company, is_contradiction, is_taken, lot,
  record_body,
}

with main

// Shipment 1 is the forwarder's, and 2 is a rival's, who is returned.
fn set_up_rivals(company: Company) -> Person {
  rita = add_person("rita", "forwarder")
  expect company.enter(company.buy("S", "loading"), "pickup", 100, "2026-12-20T09:00").status()
    == 201
  expect company.buyer.post("/shipments", rivals_shipment(rita, "T")).int_at("id") == 2
  expect company.contract("SO", "sale", "delivery").int_at("id") == 2
  rita
}

fn rivals_shipment(rival: Person, reference: Str) -> Text {
  json.object()
    .put("reference", reference)
    .put("goods", "Tea")
    .put("quantity", 70)
    .put("unit_cost", 9)
    .put("purchase_id", 1)
    .put("forwarder_id", rival.id)
    .finish()
}

// These writes have fields that must agree, so the library wouldn't make them up. Between them they
// get each answer that hangs on what's saved.
fn probe(company: Company) {
  forwarder = company.forwarder.client
  loading = record_body(:handoff, "loading", 60, "2026-12-28T09:00")
  expect company.lock("2026-12").status() == 201
  expect forwarder.with_header("idempotency-key", "k")
      .post("/shipments/1/handoffs", loading)
      .status()
    == 201
  expect forwarder.post("/shipments/1/handoffs", loading).text_at("code") == "reference_taken"
  expect company.enter("/shipments/1", "loading", 41, "2026-12-29T09:00").text_at("code")
    == "contradiction"

  loss = record_body(:loss, "loading", 5, "2026-12-30T09:00")
  expect forwarder.post("/shipments/1/losses", loss).status() == 201
  expect is_taken(forwarder.post("/shipments/1/losses", loss))
  expect is_contradiction(company.lose("/shipments/1", "pickup", 41, "2026-12-30T09:00"))
  expect forwarder.get("/shipments/1/losses").int_at("items.size") == 1
  expect forwarder.delete("/shipments/1/losses/1").status() == 204

  expect company.enter("/shipments/1", "delivery", 100, "2027-01-20T09:00").status() == 201
  expect forwarder.delete("/shipments/1/handoffs/1").status() == 204
  expect forwarder.get("/assignments?limit=1").int_at("items.size") == 1
  for id in 2..=3 {
    expect forwarder.post("/shipments/{id}/handoffs", loading).status() == 404
    expect company.enter("/shipments/{id}", "loading", 71, "2026-12-29T09:00").status() == 404
    expect company.enter("/shipments/{id}", "loading", 1, "no time").status() == 404
    expect forwarder.delete("/shipments/{id}/handoffs/2").status() == 404
    expect forwarder.post("/shipments/{id}/losses", loss).status() == 404
  }
}

fn hide_correction(path: Str, first: Str, second: Str) {
  two_worlds.run(with_server, worlds => {
    company = found_company()
    _ = set_up_rivals(company)
    changed = worlds.secretly_either(
      owner: company.buyer,
      outsiders: [company.forwarder.client],
      () => company.buyer.patch(path, first),
      () => company.buyer.patch(path, second),
    )
    expect changed.status() == 200
    probe(company)
  })
}

test "a forwarder can't tell its shipment's prices, or whether it's bought or sold" {
  set_time_limit(5m)
  sold = `{"unit_cost":10000000000,"purchase_id":null,"sale_id":2,"unit_price":9999999999}`
  hide_correction("/shipments/1", `{"unit_cost":0}`, sold)
}

test "a forwarder can't tell a contract's terms" {
  set_time_limit(5m)
  other_terms = `{"passes_at":"delivery","counterparty":"Zenith","reference":"PO-2"}`
  hide_correction("/contracts/1", `{"passes_at":"pickup"}`, other_terms)
}

// This loss is still standing when the forwarder tries every route.
test "a forwarder can't tell whose a loss is" {
  set_time_limit(5m)
  two_worlds.run(with_server, worlds => {
    company = company_with_lot().sent_off()
    changed = worlds.secretly_either(
      owner: company.buyer,
      outsiders: [company.forwarder.client],
      () => company.buyer.patch("/contracts/1", `{"passes_at":"loading"}`),
      () => company.buyer.patch("/contracts/1", `{"passes_at":"delivery"}`),
    )
    expect changed.status() == 200
    expect company.lose(lot, "loading", 3, "2026-08-25T10:00").status() == 201
    expect company.forwarder.client.get("{lot}/losses").int_at("items.size") == 1
  })
}

test "a forwarder can't tell that a rival has been given a shipment" {
  set_time_limit(5m)
  two_worlds.run(with_server, worlds => {
    company = found_company()
    rita = set_up_rivals(company)
    added = worlds.secretly(
      owner: rita.client,
      outsiders: [company.forwarder.client],
      () => company.buyer.post("/shipments", rivals_shipment(rita, "U")),
    )
    expect added.int_at("id") == 3
    probe(company)
  })
}

// Handoffs are numbered across all shipments (NOTES.md), so the rival uses up one id in each world.
// In the second it's for a handoff that's refused.
test "a forwarder can't tell what a rival has entered" {
  set_time_limit(5m)
  two_worlds.run(with_server, worlds => {
    company = found_company()
    rita = set_up_rivals(company).client
    keyed = rita.with_header("idempotency-key", "k")
    _ = worlds.secretly_either(
      owner: rita,
      outsiders: [company.forwarder.client],
      () => keyed.post(
        "/shipments/2/handoffs",
        record_body(:handoff, "loading", 60, "2026-12-28T09:00"),
      ),
      () => rita.post(
        "/shipments/2/handoffs",
        record_body(:handoff, "loading", 71, "2026-12-28T09:00"),
      ),
    )
    expect company.forwarder.client.delete("/shipments/1/handoffs/2").status() == 404
    probe(company)
  })
}
