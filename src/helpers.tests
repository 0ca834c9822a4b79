// Steps that the tests of the routes share. They run the real server beside an empty database, on a
// simulated network, with a clock that starts on 2027-03-01 just after 09:00 UTC.
import json
import server/scenarios { Reply, TestClient, as_user }

pub const admin_token: Str = "the admin's token for tests"

pub data Person { id: Int, client: TestClient }

pub fn with_token(name: Str, token: Str) -> TestClient {
  as_user(name).with_header("authorization", "Bearer {token}")
}

pub fn admin() -> TestClient { with_token("admin", admin_token) }

pub fn add_person(name: Str, role: Str) -> Person {
  body = json.object().put("name", name).put("role", role).finish()
  id = admin().post("/accounts", body).int_at("id")
  Person { id, client: with_token(name, admin().post("/accounts/{id}/token", "").text_at("token")) }
}

pub data Company { buyer: TestClient, accountant: TestClient, forwarder: Person }

pub fn hire() -> Company {
  Company {
    buyer: add_person("bea", "buyer").client,
    accountant: add_person("acc", "accountant").client,
    forwarder: add_person("fred", "forwarder"),
  }
}

pub fn Company.contract(self, reference: Str, kind: Str, passes_at: Str) -> Reply {
  body = json.object()
    .put("reference", reference)
    .put("kind", kind)
    .put("counterparty", "Acme")
    .put("passes_at", passes_at)
  @buyer.post("/contracts", body.finish())
}

// `more` has the rest of the JSON object's members.
pub fn Company.shipment(self, reference: Str, more: Str) -> Reply {
  known =
    "\"reference\":{json.quote(reference)},\"goods\":\"Kettles\",\"forwarder_id\":{@forwarder.id}"
  @buyer.post("/shipments", "\{{known},{more}}")
}

// Adds a shipment of 100 units that cost 2.50, under a contract of its own, and returns its path.
pub fn Company.buy(self, reference: Str, passes_at: Str) -> Text {
  contract_id = @contract(reference, "purchase", passes_at).int_at("id")
  added = @shipment(reference, `"quantity":100,"unit_cost":2.50,"purchase_id":` + "{contract_id}")
  "/shipments/{added.int_at("id")}"
}

// Unless it's given a reference, one is made from its time and quantity.
pub fn handoff_body(
  step: Str,
  quantity: Int,
  local_time: Str,
  zone: Str = "America/New_York",
  reference: Str? = none,
) -> Text {
  json.object()
    .put("step", step)
    .put("quantity", quantity)
    .put("reference", reference else "{quantity} at {local_time}")
    .put("local_time", local_time)
    .put("zone", zone)
    .finish()
}

pub fn Company.enter(
  self,
  shipment: Str,
  step: Str,
  quantity: Int,
  local_time: Str,
  zone: Str = "America/New_York",
  reference: Str? = none,
) -> Reply {
  body = handoff_body(step, quantity, local_time, zone, reference)
  @forwarder.client.post("{shipment}/handoffs", body)
}

pub fn loss_body(
  after: Str,
  quantity: Int,
  local_time: Str,
  zone: Str = "America/New_York",
  reference: Str? = none,
) -> Text {
  json.object()
    .put("after", after)
    .put("quantity", quantity)
    .put("reference", reference else "{quantity} at {local_time}")
    .put("local_time", local_time)
    .put("zone", zone)
    .finish()
}

pub fn Company.lose(
  self,
  shipment: Str,
  after: Str,
  quantity: Int,
  local_time: Str,
  zone: Str = "America/New_York",
  reference: Str? = none,
) -> Reply {
  body = loss_body(after, quantity, local_time, zone, reference)
  @forwarder.client.post("{shipment}/losses", body)
}

pub fn Company.set_books(
  self,
  zone: Str = "America/New_York",
  first_month: Str = "2026-12",
) -> Reply {
  body = json.object().put("zone", zone).put("currency", "USD").put("first_month", first_month)
  @accountant.put("/books", body.finish())
}

// Its books are in New York, and begin with December 2026.
pub fn found_company() -> Company {
  company = hire()
  expect company.set_books().status() == 204
  company
}

pub fn Company.report(self, month: Str) -> Reply { @accountant.get("/months/{month}") }

pub fn Company.lock(self, month: Str) -> Reply { @accountant.post("/months/{month}/lock", "") }

// Each of a report's entries, as in "adjustment 2027-01: goods_in_transit 150.00,
// payables -150.00".
pub fn Company.entries(self, month: Str) -> List<Text> {
  json.decode<List<SentEntry>>(@report(month).json_at("entries")).map(entry => {
    lines = entry.lines.map(line => "{line.account} {line.debit - line.credit}")
    "{entry.kind} {entry.for_month}: {lines.join(", ")}"
  })
}

// Each of a report's losses, as in "2026-08: 3 by company, 37.50".
pub fn Company.losses(self, month: Str) -> List<Text> {
  json.decode<List<SentLoss>>(@report(month).json_at("losses"))
    .map(loss => "{loss.month}: {loss.quantity} by {loss.borne_by}, {loss.value}")
}

// Each of a report's voided losses, as in "loss 1, listed in 2026-07".
pub fn Company.voided_losses(self, month: Str) -> List<Text> {
  json.decode<List<SentVoid>>(@report(month).json_at("voided_losses"))
    .map(void => "loss {void.loss_id}, listed in {void.listed_in}")
}

type Usd = Decimal(2)
data SentLine is json.Json { account: Text, debit: Usd, credit: Usd }
data SentEntry is json.Json { kind: Text, for_month: Text, lines: List<SentLine> }
data SentLoss is json.Json { month: Text, quantity: Int, borne_by: Text, value: Usd }
data SentVoid is json.Json { loss_id: Int, listed_in: Text }
