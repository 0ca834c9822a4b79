// Tests of the whole server, through its routes.
import keys { FakeKeys }
import server/db { Schema }
import server/scenarios { anonymous }
import server/test_db
import ./helpers { add_person, admin, admin_token, hire }

with scenarios

// The test database accepts any client, so its password is empty.
with Keys, KeyChecks =
  FakeKeys.with_keys([("DATABASE_URL", "".bytes), ("ADMIN_TOKEN", admin_token.bytes)])

fn with_server(scene: fn()) { test_db.run(main, database.Migrations.steps, scene) }

// ## Accounts

test "only the admin hands out tokens, and a new token ends the last one" {
  with_server(() => {
    ann = add_person("ann", "accountant")
    path = "/accounts/{ann.id}/token"
    expect anonymous().post(path, "").status() == 401
    expect ann.client.post(path, "").status() == 403
    expect admin().post(path, "").status() == 201
    expect ann.client.post(path, "").status() == 401
  })
}

// ## Contracts

test "a buyer records a contract once, and the office can read it" {
  with_server(() => {
    company = hire()
    path = "/contracts/{company.contract("PO-1", "purchase", "loading").int_at("id")}"
    expect company.contract("PO-1", "sale", "pickup").text_at("code") == "reference_taken"
    expect company.contract("PO-2", "purchase", "customs").status() == 400
    expect company.contract(" ", "purchase", "loading").status() == 400
    expect company.accountant.get(path).text_at("passes_at") == "loading"
    expect company.buyer.get("/contracts").int_at("items.size") == 1
    expect company.forwarder.client.get(path).status() == 403
    expect company.accountant.post("/contracts", "\{}").status() == 403
  })
}
