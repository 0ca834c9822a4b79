// Accounts, and the tokens that they sign in with.
import sql
import tasks
import server/scenarios { anonymous, start }
import ../main { admin_token, with_rows_of, with_server }
import ./helpers { add_person, admin, hire, with_token }

with main

test "only the admin hands out tokens, and a new token ends the last one" {
  with_server(() => {
    ann = add_person("ann", "accountant")
    path = "/accounts/{ann.id}/token"
    expect anonymous().post(path, "").status() == 401
    expect ann.client.post(path, "").status() == 403
    expect admin().post(path, "").status() == 201
    expect ann.client.post(path, "").status() == 401
  })
}

test "writes that are waiting for their turn aren't saved once their token has ended" {
  with_server(() => {
    company = hire()
    path = company.buy("S", "loading")
    counts = tasks.map_index(9, i => {
      if i < 8 {
        _ = company.enter(path, "pickup", 5, "2027-01-1{i}T10:00")
      } else {
        expect admin().post("/accounts/{company.forwarder.id}/token", "").status() == 201
      }

      company.buyer.get("{path}/handoffs").int_at("items.size")
    })

    // There are no more in the end than there were when the admin got the new token.
    expect company.buyer.get("{path}/handoffs").int_at("items.size") == counts[8]
  })
}

const new_buyer: Str = `{"name":"Bo","role":"buyer"}`

test "account 1 can't be given a token, but another admin can" {
  with_server(() => {
    (buyer, second) = (add_person("bea", "buyer").client, add_person("sam", "admin").client)
    for caller in [admin(), second] {
      refused = caller.post("/accounts/1/token", "")
      expect refused.status() == 409 and refused.text_at("code") == "token_is_a_setting"
      expect refused.text_at("error").contains("change ADMIN_TOKEN")
      expect caller.post("/accounts", new_buyer).status() == 201
    }

    expect buyer.post("/accounts/1/token", "").status() == 403
  })
}

// Account 1 has the token "old-1", a buyer has "old-2", and a second admin has "old-3".
fn with_old_tokens(scene: fn()) {
  saved: [Sql; 3] = [
    "insert into account (name, role) values ('bea', 'buyer')",
    "insert into account (name, role) values ('sam', 'admin')",
    "update account set token_hash = sha256(convert_to('old-' || id, 'UTF8'))",
  ]
  with_rows_of(:exact_references, saved, scene)
}

test "a token that was stored for account 1 has ended, and no other has" {
  with_old_tokens(() => {
    expect with_token("bea", "old-2").get("/accounts").status() == 200
    expect with_token("sam", "old-3").post("/accounts", new_buyer).status() == 201
    expect with_token("thief", "old-1").get("/accounts").status() == 401
    expect with_token("thief", "old-1").post("/accounts", new_buyer).status() == 401
  })
}

type AccountId = Int where 1 <= it <= 3
type Rotation = replace_token(AccountId) | change_setting

// Whichever way an admin is told that an account has a new token, its earlier ones have to end.
test "only an account's latest token works" (rotations: [Rotation; 4]) {
  set_time_limit(2m)
  with_old_tokens(() => {
    var setting: Text = admin_token
    var tokens: List<List<Text>> = [["old-1", setting], ["old-2"], ["old-3"]]
    for i, rotation in rotations {
      match rotation {
        :replace_token(id) => {
          reply = with_token("admin", setting).post("/accounts/{id}/token", "")
          if reply.status() == 201 { tokens[id - 1].push(reply.text_at("token")) }
        }
        :change_setting => {
          setting = "{admin_token}, change {i}"
          Keys.put("ADMIN_TOKEN", setting.bytes)
          start([])
          tokens[0].push(setting)
        }
      }

      for of_account in tokens {
        for token in of_account {
          expect with_token("someone", token).get("/accounts").status()
            == if token == of_account.last() { 200 } else { 401 }
        }
      }
    }
  })
}
