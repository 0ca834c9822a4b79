// Steps that the tests of the routes share. They run the real server beside an empty database, on a
// simulated network, with a clock that starts on 2027-03-01 just after 09:00 UTC.
import json
import server/scenarios { Reply, TestClient, as_user }
import server/test_db
import ../main { admin_token }

// ## People

pub data Person { id: Int, client: TestClient }

pub fn with_token(name: Str, token: Str) -> TestClient {
  as_user(name).with_header("authorization", "Bearer {token}")
}

pub fn admin() -> TestClient { with_token("admin", admin_token) }

pub fn add_person(name: Str, role: Str) -> Person {
  body = json.object().put("name", name).put("role", role).finish()
  id = admin().post("/accounts", body).int_at("id")
  Person { id, client: with_token(name, admin().post("/accounts/{id}/token", "").text_at("token")) }
}

// ## Setting up
// Each of these builds on the one before it.

pub data Company { buyer: TestClient, accountant: TestClient, forwarder: Person }

pub fn hire() -> Company {
  Company {
    buyer: add_person("bea", "buyer").client,
    accountant: add_person("acc", "accountant").client,
    forwarder: add_person("fred", "forwarder"),
  }
}

// Its books are in New York.
pub fn found_company(first_month: Str = "2026-12") -> Company {
  company = hire()
  expect company.set_books(first_month: first_month).status() == 204
  company
}

// The path of the shipment that `company_with_lot` adds.
pub const lot: Str = "/shipments/1"

// Its books begin with July 2026. Its shipment S-1 has no records, and units that cost 12.50 and
// sell for 20.00. Their contracts are PO-1 and SO-1, whose ids count from 1 in that order.
pub fn company_with_lot(
  bought_at: Str? = "loading",
  sold_at: Str? = none,
  quantity: Int = 10,
) -> Company {
  company = found_company("2026-07")
  var more = `"unit_cost":12.50,"quantity":` + "{quantity}"
  if bought_at is some(step) {
    more += `,"purchase_id":` + "{company.contract("PO-1", "purchase", step).int_at("id")}"
  }

  if sold_at is some(step) {
    more += `,"unit_price":20,"sale_id":` + "{company.contract("SO-1", "sale", step).int_at("id")}"
  }

  expect company.shipment("S-1", more).int_at("id") == 1
  company
}

// The lot's 10 units are picked up on July 18, and `loaded` of them are loaded on July 20.
pub fn Company.sent_off(take self, loaded: Int = 10) -> Company {
  expect @enter(lot, "pickup", 10, "2026-07-18T10:00").status() == 201
  if loaded > 0 {
    expect @enter(lot, "loading", loaded, "2026-07-20T10:00").status() == 201
  }

  self
}

// ## What a buyer does

pub fn Company.contract(self, reference: Str, kind: Str, passes_at: Str) -> Reply {
  body = json.object()
    .put("reference", reference)
    .put("kind", kind)
    .put("counterparty", "Acme")
    .put("passes_at", passes_at)
  @buyer.post("/contracts", body.finish())
}

// `more` has the rest of the JSON object's members.
pub fn Company.shipment(self, reference: Str, more: Str) -> Reply {
  known =
    "\"reference\":{json.quote(reference)},\"goods\":\"Kettles\",\"forwarder_id\":{@forwarder.id}"
  @buyer.post("/shipments", "\{{known},{more}}")
}

// Adds a shipment of 100 units that cost 2.50, under a contract of its own, and returns its path.
pub fn Company.buy(self, reference: Str, passes_at: Str) -> Text {
  contract_id = @contract(reference, "purchase", passes_at).int_at("id")
  added = @shipment(reference, `"quantity":100,"unit_cost":2.50,"purchase_id":` + "{contract_id}")
  "/shipments/{added.int_at("id")}"
}

// Adds a shipment of 100 units that cost 12.50, under contract 1.
pub fn Company.ship(self, reference: Str) -> Reply {
  @shipment(reference, `"quantity":100,"unit_cost":12.50,"purchase_id":1`)
}

// `path` is a contract's or a shipment's.
pub fn Company.rename(self, path: Str, reference: Str) -> Reply {
  @buyer.patch(path, json.object().put("reference", reference).finish())
}

// ## What a forwarder does

pub table Kind | list: Str  | step_field: Str {
  handoff      | "handoffs" | "step"
  loss         | "losses"   | "after"
}

// Unless it's given a reference, one is made from its time and quantity.
pub fn record_body(
  kind: Kind,
  step: Str,
  quantity: Int,
  local_time: Str,
  zone: Str = "America/New_York",
  reference: Str? = none,
) -> Text {
  json.object()
    .put(kind.step_field, step)
    .put("quantity", quantity)
    .put("reference", reference else "{quantity} at {local_time}")
    .put("local_time", local_time)
    .put("zone", zone)
    .finish()
}

pub fn Company.enter(
  self,
  shipment: Str,
  step: Str,
  quantity: Int,
  local_time: Str,
  zone: Str = "America/New_York",
  reference: Str? = none,
) -> Reply {
  body = record_body(:handoff, step, quantity, local_time, zone, reference)
  @forwarder.client.post("{shipment}/handoffs", body)
}

pub fn Company.lose(
  self,
  shipment: Str,
  after: Str,
  quantity: Int,
  local_time: Str,
  zone: Str = "America/New_York",
  reference: Str? = none,
) -> Reply {
  body = record_body(:loss, after, quantity, local_time, zone, reference)
  @forwarder.client.post("{shipment}/losses", body)
}

// Enters a loading on July 20 in Shanghai.
pub fn Company.load(self, shipment: Str, quantity: Int, reference: Str) -> Reply {
  @enter(shipment, "loading", quantity, "2026-07-20T10:00", "Asia/Shanghai", reference)
}

// `path` is a handoff's or a loss's.
pub fn Company.void(self, path: Str) { expect @forwarder.client.delete(path).status() == 204 }

// ## What an accountant does

pub fn Company.set_books(
  self,
  zone: Str = "America/New_York",
  first_month: Str = "2026-12",
) -> Reply {
  body = json.object().put("zone", zone).put("currency", "USD").put("first_month", first_month)
  @accountant.put("/books", body.finish())
}

pub fn Company.report(self, month: Str) -> Reply { @accountant.get("/months/{month}") }

pub fn Company.lock(self, month: Str) -> Reply { @accountant.post("/months/{month}/lock", "") }

// ## Reading the answers

pub fn is_taken(reply: Reply) -> Bool {
  reply.status() == 409 and reply.text_at("code") == "reference_taken"
}

pub fn is_contradiction(reply: Reply) -> Bool {
  reply.status() == 409 and reply.text_at("code") == "contradiction"
}

// The lot's counts that aren't 0 at a month's closing, as in "company 7, lost by company 3".
pub fn Company.counts(self, month: Str) -> Text {
  reply = @accountant.get("{lot}/ownership/{month}")
  var found = List<Text>()
  for field in [
    "owners.supplier", "owners.company", "owners.customer", "owners.undecided", "lost.supplier",
    "lost.company", "lost.customer",
  ] {
    name = field.trim_prefix("owners.").replace(".", " by ")
    if reply.int_at(field) != 0 { found.push("{name} {reply.int_at(field)}") }
  }

  found.join(", ")
}

// The lot's missing handoffs, as JSON.
pub fn Company.missing(self) -> Text { @buyer.get("{lot}/missing").json_at("missing") }

// The ids of the shipments that the next report will review.
pub fn unsettled() -> List<Text> {
  test_db.rows("select shipment_id from unsettled order by 1").filter_map(row => row[0])
}

// Each of a report's doubts, as in "2026-12: 100".
pub fn Company.doubts(self, month: Str) -> List<Text> {
  json.decode<List<SentDoubt>>(@report(month).json_at("uncertain"))
    .map(doubt => "{doubt.month}: {doubt.undecided}")
}

// Each of a report's entries, as in "adjustment 2027-01: goods_in_transit 150.00,
// payables -150.00".
pub fn Company.entries(self, month: Str) -> List<Text> {
  json.decode<List<SentEntry>>(@report(month).json_at("entries")).map(entry => {
    lines = entry.lines.map(line => "{line.account} {line.debit - line.credit}")
    "{entry.kind} {entry.for_month}: {lines.join(", ")}"
  })
}

// Each of a report's losses, as in "2026-08: 3 by company, 37.50".
pub fn Company.losses(self, month: Str) -> List<Text> {
  json.decode<List<SentLoss>>(@report(month).json_at("losses"))
    .map(loss => "{loss.month}: {loss.quantity} by {loss.borne_by}, {loss.value}")
}

// Each of a report's voided losses, as in "loss 1, listed in 2026-07".
pub fn Company.voided_losses(self, month: Str) -> List<Text> {
  json.decode<List<SentVoid>>(@report(month).json_at("voided_losses"))
    .map(void => "loss {void.loss_id}, listed in {void.listed_in}")
}

type Usd = Decimal(2)
data SentDoubt is json.Json { month: Text, undecided: Int }
data SentLine is json.Json { account: Text, debit: Usd, credit: Usd }
data SentEntry is json.Json { kind: Text, for_month: Text, lines: List<SentLine> }
data SentLoss is json.Json { month: Text, quantity: Int, borne_by: Text, value: Usd }
data SentVoid is json.Json { loss_id: Int, listed_in: Text }
