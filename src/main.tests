// Tests of the whole server, through its routes.
import error
import json
import sql
import tasks
import tzdata
import server/access_test { Customer }
import server/request_search
import server/scenarios { Reply, anonymous, kill, start }
import server/test_db
import server/two_worlds
import ./scenes/helpers {
  Company, Person, add_person, admin, company_with_lot, found_company, hire, is_contradiction,
  is_taken, lot, record_body, unsettled, with_token,
}
import ./scenes/model { Action, News }

with main

// ## Accounts

test "only the admin hands out tokens, and a new token ends the last one" {
  with_server(() => {
    ann = add_person("ann", "accountant")
    path = "/accounts/{ann.id}/token"
    expect anonymous().post(path, "").status() == 401
    expect ann.client.post(path, "").status() == 403
    expect admin().post(path, "").status() == 201
    expect ann.client.post(path, "").status() == 401
  })
}

test "writes that are waiting for their turn aren't saved once their token has ended" {
  with_server(() => {
    company = hire()
    path = company.buy("S", "loading")
    counts = tasks.map_index(9, i => {
      if i < 8 {
        _ = company.enter(path, "pickup", 5, "2027-01-1{i}T10:00")
      } else {
        expect admin().post("/accounts/{company.forwarder.id}/token", "").status() == 201
      }

      company.buyer.get("{path}/handoffs").int_at("items.size")
    })

    // There are no more in the end than there were when the admin got the new token.
    expect company.buyer.get("{path}/handoffs").int_at("items.size") == counts[8]
  })
}

const new_buyer: Str = `{"name":"Bo","role":"buyer"}`

test "account 1 can't be given a token, but another admin can" {
  with_server(() => {
    (buyer, second) = (add_person("bea", "buyer").client, add_person("sam", "admin").client)
    for caller in [admin(), second] {
      refused = caller.post("/accounts/1/token", "")
      expect refused.status() == 409 and refused.text_at("code") == "token_is_a_setting"
      expect refused.text_at("error").contains("change ADMIN_TOKEN")
      expect caller.post("/accounts", new_buyer).status() == 201
    }

    expect buyer.post("/accounts/1/token", "").status() == 403
  })
}

// Account 1 has the token "old-1", a buyer has "old-2", and a second admin has "old-3".
fn with_old_tokens(scene: fn()) {
  saved: [Sql; 3] = [
    "insert into account (name, role) values ('bea', 'buyer')",
    "insert into account (name, role) values ('sam', 'admin')",
    "update account set token_hash = sha256(convert_to('old-' || id, 'UTF8'))",
  ]
  with_rows_of(:exact_references, saved, scene)
}

test "a token that was stored for account 1 has ended, and no other has" {
  with_old_tokens(() => {
    expect with_token("bea", "old-2").get("/accounts").status() == 200
    expect with_token("sam", "old-3").post("/accounts", new_buyer).status() == 201
    expect with_token("thief", "old-1").get("/accounts").status() == 401
    expect with_token("thief", "old-1").post("/accounts", new_buyer).status() == 401
  })
}

type AccountId = Int where 1 <= it <= 3
type Rotation = replace_token(AccountId) | change_setting

// Whichever way an admin is told that an account has a new token, its earlier ones have to end.
test "only an account's latest token works" (rotations: [Rotation; 4]) {
  set_time_limit(2m)
  with_old_tokens(() => {
    var setting: Text = admin_token
    var tokens: List<List<Text>> = [["old-1", setting], ["old-2"], ["old-3"]]
    for i, rotation in rotations {
      match rotation {
        :replace_token(id) => {
          reply = with_token("admin", setting).post("/accounts/{id}/token", "")
          if reply.status() == 201 { tokens[id - 1].push(reply.text_at("token")) }
        }
        :change_setting => {
          setting = "{admin_token}, change {i}"
          Keys.put("ADMIN_TOKEN", setting.bytes)
          start([])
          tokens[0].push(setting)
        }
      }

      for of_account in tokens {
        for token in of_account {
          expect with_token("someone", token).get("/accounts").status()
            == if token == of_account.last() { 200 } else { 401 }
        }
      }
    }
  })
}

// ## Contracts

test "a buyer records a contract once, and the office can read it" {
  with_server(() => {
    company = hire()
    path = "/contracts/{company.contract("PO-1", "purchase", "loading").int_at("id")}"
    expect company.contract("PO-1", "sale", "pickup").text_at("code") == "reference_taken"
    expect company.contract("PO-2", "purchase", "customs").status() == 400
    expect company.contract(" ", "purchase", "loading").status() == 400
    expect company.accountant.get(path).text_at("passes_at") == "loading"
    expect company.buyer.get("/contracts").int_at("items.size") == 1
    expect company.forwarder.client.get(path).status() == 403
    expect company.accountant.post("/contracts", "\{}").status() == 403
  })
}

// ## Shipments

test "a shipment has to fit its contracts" {
  with_server(() => {
    company = hire()
    expect company.contract("PO", "purchase", "loading").int_at("id") == 1
    expect company.contract("SO-early", "sale", "pickup").int_at("id") == 2
    expect company.contract("SO", "sale", "delivery").int_at("id") == 3
    for more in [
      `"quantity":1,"unit_cost":1`,
      `"quantity":1,"unit_cost":1,"purchase_id":3`,
      `"quantity":1,"unit_cost":1,"purchase_id":9`,
      `"quantity":1,"unit_cost":1,"purchase_id":1,"sale_id":2,"unit_price":2`,
      `"quantity":1,"unit_cost":1,"purchase_id":1,"unit_price":2`,
      `"quantity":1,"unit_cost":1,"sale_id":3`,
      `"quantity":1,"unit_cost":1.005,"purchase_id":1`,
      `"quantity":1,"unit_cost":-1,"purchase_id":1`,
      `"quantity":-1,"unit_cost":1,"purchase_id":1`,
      `"quantity":1000000000,"unit_cost":1000.01,"purchase_id":1`,
      `"quantity":1000000000,"unit_cost":1,"sale_id":3,"unit_price":1000.01`,
    ] {
      expect company.shipment("S", more).status() == 400
    }

    largest = `"quantity":1000000000,"unit_cost":1000,"purchase_id":1,"sale_id":3,"unit_price":1000`
    expect company.shipment("S", largest).status() == 201
    expect company.shipment("S", largest).text_at("code") == "reference_taken"
    to_admin =
      `{"reference":"T","goods":"Tea","quantity":1,"unit_cost":1,"purchase_id":1,"forwarder_id":1}`
    expect company.buyer.post("/shipments", to_admin).text_at("field") == "forwarder_id"
  })
}

test "a forwarder sees only its own shipments, and no prices" {
  with_server(() => {
    (company, rival) = (hire(), add_person("rita", "forwarder").client)
    path = company.buy("S", "loading")
    expect company.accountant.get(path).json_at("unit_cost") == "2.50"
    expect company.buyer.get("/accounts").text_at("items.3.role") == "forwarder"
    for closed in [path, "/shipments", "/accounts"] {
      expect company.forwarder.client.get(closed).status() == 403
    }

    listed = company.forwarder.client.get("/assignments")
    expect listed.json_at("items") == `[{"id":1,"reference":"S","goods":"Kettles","quantity":100}]`
    expect rival.get("/assignments").int_at("items.size") == 0
  })
}

// ## Handoffs

test "a handoff is entered once, in a local time that has really been" {
  with_server(() => {
    company = hire()
    path = company.buy("S", "loading")
    added = company.enter(path, "pickup", 10, "2027-02-01T07:30", "Asia/Shanghai")
    expect added.text_at("at") == "2027-01-31T23:30:00.000Z"
    expect company.enter(path, "pickup", 10, "2027-02-01T07:30").text_at("code")
      == "reference_taken"
    expect company.enter(path, "pickup", 0, "2027-02-01T07:30").text_at("field") == "quantity"
    expect company.enter(path, "pickup", 1, "2027-02-01T07:30", "China").text_at("field") == "zone"
    expect company.enter(path, "pickup", 1, "2026-11-01T01:30").text_at("field") == "occurrence"
    for bad in [
      "2026-03-08T02:30", "2027-03-01T05:00", "9999-12-31T23:59", "0000-01-01T00:00", "2027-03-01",
    ] {
      expect company.enter(path, "pickup", 1, bad).text_at("field") == "local_time"
    }

    expect company.buyer.get("{path}/handoffs").int_at("items.size") == 1
  })
}

test "news may come in any order, but can't contradict itself" {
  with_server(() => {
    company = hire()
    path = company.buy("S", "loading")
    expect company.enter(path, "delivery", 100, "2027-02-05T10:00").status() == 201
    expect company.enter(path, "loading", 60, "2027-02-06T10:00").text_at("code") == "contradiction"
    expect company.enter(path, "loading", 60, "2027-01-20T10:00").status() == 201
    expect company.enter(path, "loading", 41, "2027-01-21T10:00").text_at("code") == "contradiction"
    expect company.forwarder.client.get("{path}/missing").json_at("missing")
      == `[{"step":"pickup","quantity":100},{"step":"loading","quantity":40}]`
    expect company.buyer.get("{path}/handoffs").int_at("items.size") == 2
  })
}

test "only a shipment's own forwarder enters its handoffs" {
  with_server(() => {
    (company, rival) = (hire(), add_person("rita", "forwarder").client)
    (path, body) =
      (company.buy("S", "loading"), record_body(:handoff, "pickup", 5, "2027-01-05T10:00"))
    expect rival.post("{path}/handoffs", body).status() == 404
    expect company.buyer.post("{path}/handoffs", body).status() == 403
    expect rival.get("{path}/handoffs").status() == 404
      and rival.get("{path}/missing").status() == 404
  })
}

test "handoffs that are entered at once can't load the same units" {
  with_server(() => {
    company = hire()
    path = company.buy("S", "loading")
    statuses =
      tasks.map_index(4, i => company.enter(path, "loading", 40, "2027-01-1{i}T10:00").status())
    expect statuses.sorted() == [201, 201, 409, 409]
  })
}

test "a forwarder on a slow line doesn't hold up other writers" {
  with_server(() => {
    company = hire()
    path = company.buy("S", "loading")
    slow = company.forwarder.client.with_slow_body(20s).with_timeout(1m)
    statuses = tasks.map_index(2, i => {
      if i == 0 {
        return slow.post("{path}/handoffs", record_body(:handoff, "pickup", 5, "2027-01-05T10:00"))
          .status()
      }

      scenarios.wait(5s)
      company.buyer.with_timeout(2s).patch(path, `{"goods":"Teapots"}`).status()
    })

    expect statuses == [201, 200]
  })
}

// ## References

test "a retyped document counts once" {
  with_server(() => {
    company = company_with_lot(quantity: 100)
    expect company.ship("S-2").int_at("id") == 2
    expect company.load(lot, 30, "BL-1").int_at("id") == 1
    for retyped in ["bl-1", "BL-1 ", "BL-1\t", "BL-1\u{a0}", "B L-1"] {
      expect is_taken(company.load(lot, 30, retyped))
    }

    july = company.report("2026-07")
    expect july.json_at("shipments.0.owners")
      == `{"supplier":70,"company":30,"customer":0,"undecided":0}`
    expect july.json_at("totals.company") == "375.00"

    // These are another document, another step and another shipment.
    expect company.load(lot, 10, "BL1").status() == 201
    expect company.enter(lot, "pickup", 40, "2026-07-18T10:00", "Asia/Shanghai", "bl-1").status()
      == 201
    expect company.load("/shipments/2", 30, "bl-1").status() == 201

    company.void("{lot}/handoffs/1")
    expect company.load(lot, 30, "bl-1 ").status() == 201
    expect company.buyer.get("{lot}/handoffs").text_at("items.3.reference") == "bl-1 "
    owned = company.accountant.get("{lot}/ownership/2026-07")
    expect owned.int_at("owners.company") == 40 and owned.json_at("value.company") == "500.00"
  })
}

test "no shipment or contract takes another's reference by retyping it" {
  with_server(() => {
    company = company_with_lot(quantity: 100)
    expect company.ship("S-2").int_at("id") == 2
    expect is_taken(company.ship(" s-1"))
    expect is_taken(company.rename("/shipments/2", "s-1"))
    expect company.rename("/shipments/1", "s-1").status() == 200

    expect company.contract("PO-2", "purchase", "loading").int_at("id") == 2
    expect is_taken(company.contract(" po-1", "purchase", "loading"))
    expect is_taken(company.rename("/contracts/2", "po-1"))
    expect company.rename("/contracts/1", "po-1").status() == 200
  })
}

test "of two calls that race for one reference, one gets it" {
  with_server(() => {
    company = company_with_lot(quantity: 100)
    expect company.ship("S-2").int_at("id") == 2
    for race in 0..4 {
      replies = tasks.map_index(2, i => match race {
        0 => company.ship(["S-3", "s-3"][i])
        1 => company.contract(["PO-3", "po-3"][i], "purchase", "loading")
        2 => company.load("/shipments/1", 30, ["BL-3", "bl-3"][i])
        else => company.rename("/shipments/{i + 1}", ["S-4", "s-4"][i])
      })

      expect replies.count(reply => reply.status() == if race < 3 { 201 } else { 200 }) == 1
      expect replies.count(is_taken) == 1
    }
  })
}

// Unicode's white space.
const blanks: [Char; 25] = [
  ' ', '\t', '\n', '\u{b}', '\u{c}', '\r', '\u{85}', '\u{a0}', '\u{1680}', '\u{2000}', '\u{2001}',
  '\u{2002}', '\u{2003}', '\u{2004}', '\u{2005}', '\u{2006}', '\u{2007}', '\u{2008}', '\u{2009}',
  '\u{200a}', '\u{2028}', '\u{2029}', '\u{202f}', '\u{205f}', '\u{3000}',
]

test "the blanks are all of Unicode's white space" {
  expect blanks.all(char => char.is_space())
  expect List
      .filled_by(0x110000, code => Char.of(u32(code)))
      .count(char => char is some(c) and c.is_space())
    == blanks.size
}

test "only blanks and the case of A to Z make no difference to a reference" {
  with_server(() => {
    company = hire()
    ascii = List.filled_by(127, i => Char(u8(i + 1)))

    // Some of these change case by Unicode's rules, and some have no width.
    others = "éÉßẞıİſ\u{212a}Ａａ\u{ad}\u{180e}\u{200b}\u{200c}\u{200d}\u{2060}\u{feff}".char_list()
    expect company.contract("<>", "sale", "pickup").status() == 201
    for char in ascii + others + copy blanks[..] {
      reply = company.contract("<{char}>", "sale", "pickup")

      // Each capital has come before its small letter.
      expect if blanks.has(char) or char is 'a'..='z' {
        is_taken(reply)
      } else {
        reply.status() == 201
      }
    }
  })
}

const documents: [Str; 3] = ["bl-é", "bl-É", "blé"]

type Document = Int where 0 <= it < documents.size
type Blank = Int where 0 <= it < blanks.size
type Gap = List<Blank> where it.size <= 2

// One way to type a document's number, with a gap before each character and after the last.
data Typed { document: Document, capitals: [Bool; 4], gaps: [Gap; 5] }

fn Typed.text(self) -> Text {
  var text = ""
  chars = documents[@document].char_list()
  for i, gap in @gaps {
    for blank in gap { text.push_char(blanks[blank]) }
    if chars.get(i) is some(char) {
      text.add(if @capitals[i] { "{char}".upper_ascii() } else { "{char}" })
    }
  }

  text
}

// Each is a list in which references are unique.
table Register   | path: Str {
  contracts      | "/contracts"
  shipments      | "/shipments"
  pickups        | "/shipments/1/handoffs"
  loadings       | "/shipments/1/handoffs"
  other_loadings | "/shipments/2/handoffs"
}

fn Register.add(self, company: Company, reference: Str) -> Reply {
  match self {
    :contracts => company.contract(reference, "sale", "pickup")
    :shipments => company.ship(reference)
    :pickups => company.enter("/shipments/1", "pickup", 1, "2026-07-18T10:00", reference: reference)
    :loadings => company.load("/shipments/1", 1, reference)
    :other_loadings => company.load("/shipments/2", 1, reference)
  }
}

// With `replaces`, that document's record is renamed, or voided first if it's a handoff.
data Typing { register: Register, typed: Typed, replaces: Document? }

// This knows which document was meant, so it never compares two references.
test "each document gets one record, however it's typed" (typings: [Typing; 30]) {
  set_time_limit(2m)
  with_server(() => {
    company = company_with_lot(quantity: 100)
    expect company.ship("S-2").int_at("id") == 2
    var paths = Map<(Register, Document), Text>()
    for typing in typings {
      (register, document, text) = (typing.register, typing.typed.document, typing.typed.text())
      var to_rename: Document? = none
      if typing.replaces is some(earlier) and paths.get((register, earlier)) is some(path) {
        if register is :contracts | :shipments {
          to_rename = earlier
        } else {
          company.void(path)
          _ = paths.swap_remove((register, earlier))
        }
      }

      reply = match to_rename {
        some(earlier) => company.rename(paths[(register, earlier)], text)
        none => register.add(company, text)
      }

      if paths.has((register, document)) and to_rename != document {
        expect is_taken(reply)
        continue
      }

      expect reply.text_at("reference") == text
      if to_rename is some(earlier) { _ = paths.swap_remove((register, earlier)) }
      paths[(register, document)] = "{register.path}/{reply.int_at("id")}"
    }
  })
}

// ## Time zones

fn asks_for_a_place(reply: Reply) -> Bool {
  reply.status() == 400
    and reply.text_at("field") == "zone"
    and reply.text_at("error").contains("place, such as Asia/Shanghai")
}

test "a zone that's easily mistaken for a place is refused" {
  with_server(() => {
    company = company_with_lot(quantity: 100)
    for zone in ["EST", "Etc/GMT+8", "Etc/GMT-8", "GMT", "CET", "PST8PDT", "Japan"] {
      expect asks_for_a_place(company.enter(lot, "loading", 100, "2026-07-31T23:30", zone))
      expect asks_for_a_place(company.set_books(zone, "2026-07"))
    }

    expect company.enter(lot, "loading", 100, "2026-07-31T23:30", "America/New_York").text_at("at")
      == "2026-08-01T03:30:00.000Z"
    expect company.report("2026-07").int_at("shipments.0.owners.company") == 100

    for zone in [
      "UTC", "Etc/UTC", "US/Eastern", "Asia/Calcutta", "America/Argentina/Buenos_Aires",
    ] {
      expect company.enter(lot, "pickup", 1, "2026-07-20T10:00", zone, zone).status() == 201
      expect company.set_books(zone, "2026-07").status() == 204
    }
  })
}

const regions: [Str; 15] = [
  "Africa", "America", "Antarctica", "Arctic", "Asia", "Atlantic", "Australia", "Brazil", "Canada",
  "Chile", "Europe", "Indian", "Mexico", "Pacific", "US",
]

// This lists what's right, so it fails if a later database of zones has a new kind of name.
test "both routes accept every zone that's a place or UTC, and no other name" {
  set_time_limit(2m)
  with_server(() => {
    company = company_with_lot(quantity: 100)
    known = tzdata.names()
    made_up: List<Text> = [
      "",
      " ",
      "utc",
      "etc/GMT+8",
      "/EST",
      "./EST",
      "posix/EST",
      "US/../EST",
      "Asia/",
      "Asia/Atlantis",
      "x".repeat(201),
    ]
    for zone in known + made_up {
      // Only a zone that's accepted gets as far as finding that the shipment is too small.
      entered = company.enter(lot, "loading", 101, "2026-07-20T10:00", zone, "BL-1")
      books = company.set_books(zone, "2026-07")
      if zone is "UTC" | "Etc/UTC" or known.has(zone) and regions.has(zone.cut('/').0) {
        expect entered.text_at("code") == "contradiction" and books.status() == 204
      } else {
        expect asks_for_a_place(entered) and asks_for_a_place(books)
      }
    }
  })
}

// ## Reports

test "the books say which months there are" {
  with_server(() => {
    company = hire()
    expect company.report("2027-01").text_at("code") == "no_books"
    expect company.set_books(zone: "Eastern").text_at("field") == "zone"
    expect company.set_books(first_month: "2027-04").text_at("field") == "first_month"
    expect company.set_books("UTC").status() == 204 and company.set_books().status() == 204
    expect company.buyer.get("/books").text_at("zone") == "America/New_York"
    expect company.report("2027-03").text_at("closes_at") == "2027-04-01T04:00:00.000Z"
    for month in ["2026-11", "2027-04", "9999-12", "2027-13"] {
      expect company.report(month).status() == 404
    }

    expect company.forwarder.client.get("/months/2027-01").status() == 403
  })
}

test "the company's midnight decides, whatever the date was at the port" {
  with_server(() => {
    company = found_company()
    path = company.buy("S", "loading")
    expect company.enter(path, "loading", 60, "2027-02-01T12:59:59", "Asia/Shanghai").status()
      == 201
    expect company.enter(path, "loading", 30, "2027-01-31T21:00", "America/Los_Angeles").status()
      == 201

    january = company.report("2027-01")
    expect january.json_at("shipments.0.owners")
      == `{"supplier":40,"company":60,"customer":0,"undecided":0}`
    expect january.int_at("shipments.0.unconfirmed") == 10
    expect january.json_at("totals.company_in_transit") == "150.00"
    expect january.json_at("entries.0.lines")
      == `[{"account":"goods_in_transit","debit":150.00,"credit":0.00},{"account":"payables","debit":0.00,"credit":150.00}]`
    expect company.report("2027-02").json_at("entries.0.lines.0.debit") == "75.00"
    expect company.accountant.get("{path}/ownership/2026-12").int_at("owners.undecided") == 0
    expect company.accountant.get("/shipments/9/ownership/2026-12").status() == 404
  })
}

test "a shipment is uncertain until its missing record comes" {
  with_server(() => {
    company = found_company()
    path = company.buy("S", "loading")
    expect company.enter(path, "pickup", 100, "2027-01-28T09:00").status() == 201
    expect company.enter(path, "delivery", 100, "2027-02-20T09:00").status() == 201
    january = company.report("2027-01")
    expect january.json_at("uncertain")
      == `[{"shipment_id":1,"reference":"S","month":"2027-01","undecided":100,"value":250.00,"missing":[{"step":"loading","quantity":100}]}]`
    expect january.int_at("entries.size") == 0

    expect company.enter(path, "loading", 100, "2027-01-30T09:00").status() == 201
    expect company.report("2027-01").int_at("uncertain.size") == 0
    expect company.report("2027-01").json_at("totals.company") == "250.00"
  })
}

// ## Locks

test "months are locked once each, in order, after they've ended" {
  with_server(() => {
    company = found_company()
    expect company.set_books("Pacific/Honolulu", "2027-01").status() == 204
    expect company.lock("2027-02").text_at("code") == "earlier_month_open"
    expect company.buyer.post("/months/2027-01/lock", "").status() == 403
    expect company.lock("2027-01").status() == 201
    expect company.lock("2027-01").text_at("code") == "already_locked"
    expect company.set_books().text_at("code") == "books_locked"

    // February has an hour to go in Honolulu.
    expect company.lock("2027-02").text_at("code") == "not_ended"
    scenarios.wait(1h)
    expect company.lock("2027-02").status() == 201
    expect company.buyer.get("/months").text_at("next_open") == "2027-03"
  })
}

test "late news leaves a locked month alone, and is adjusted once in the next open one" {
  with_server(() => {
    company = found_company()
    path = company.buy("S", "loading")
    expect company.enter(path, "loading", 10, "2026-12-20T09:00").status() == 201
    draft = company.report("2026-12").body
    expect company.lock("2026-12").status() == 201
    december = company.report("2026-12").body
    expect december == draft.replace(`"open"`, `"locked"`)

    expect company.enter(path, "loading", 60, "2026-12-30T09:00").status() == 201
    expect company.enter(path, "loading", 30, "2027-01-02T09:00").status() == 201
    january: List<Text> = [
      "adjustment 2026-12: goods_in_transit 150.00, payables -150.00",
      "regular 2027-01: goods_in_transit 75.00, payables -75.00",
    ]
    expect company.entries("2027-01") == january and company.entries("2027-02").is_empty()
    expect company.lock("2027-01").status() == 201

    kill()
    start([])
    expect company.entries("2027-01") == january and company.entries("2027-02").is_empty()
    expect company.report("2026-12").body == december
    expect company.accountant.get("{path}/ownership/2026-12").int_at("owners.company") == 70
  })
}

test "news that races a lock is booked exactly once" {
  with_server(() => {
    company = found_company()
    path = company.buy("S", "loading")
    statuses = tasks.map_index(6, i => {
      if i is 2 | 3 { return company.lock("2026-12").status() }
      company.enter(path, "loading", 25, "2026-12-1{i}T10:00").status()
    })

    expect statuses.sorted() == [201, 201, 201, 201, 201, 409]
    expect company.lock("2027-01").status() == 201
    expect test_db.rows("select sum(payables) from entry where for_month = '2026-12'")
      == [["-250.00"]]
  })
}

test "a lock is all or nothing, and a retry books nothing twice" {
  set_time_limit(120s)
  with_server(() => {
    company = found_company()
    expect company.enter(company.buy("S", "loading"), "loading", 100, "2026-12-20T09:00").status()
      == 201
    retrying = company.accountant.with_header("idempotency-key", "k")
    _ = simulate(() => retrying.post("/months/2026-12/lock", ""))
    expect scenarios.becomes_true(
      2m,
      () => retrying.post("/months/2026-12/lock", "").end is :status(201),
    )
    expect company.entries("2026-12")
      == ["regular 2026-12: goods_in_transit 250.00, payables -250.00"]
    expect company.entries("2027-01").is_empty()
  })
}

test "the database itself refuses to change a locked month, or to unbalance an entry" {
  with_server(() => {
    company = found_company()
    expect company.enter(company.buy("S", "loading"), "loading", 100, "2026-12-20T09:00").status()
      == 201
    expect company.lock("2026-12").status() == 201 and company.lock("2027-01").status() == 201
    with db.Pool = db.new_pool(), db.Db = test_db.of_scene() {
      expect db.execute("update closing set report = ''") fails error.Error { .. }
      expect db.execute("delete from closing where month = '2027-01'") fails error.Error { .. }
      expect db.execute("update entry set payables = 0, goods_in_transit = 0") fails error.Error {
        ..,
      }

      expect db.execute("delete from entry") fails error.Error { .. }
      expect db.execute(
        "insert into entry values (1, '2026-12', '2027-01', 1, 0, 0, 0, 0, 0, 0)"
      ) fails error.Error { cause: :constraint("entry_balances"), .. }
      expect db.execute(
        "insert into entry values (1, '2026-12', '2027-01', 1, 0, 0, 0, 0, -1, 0)"
      ) fails error.Error { cause: :constraint("entry_comes_with_lock"), .. }
    }

    expect test_db.rows("select count(*) from entry") == [["1"]]
  })
}

test "late news that leaves a locked month undecided is listed in the next open one" {
  with_server(() => {
    company = found_company()
    path = company.buy("S", "loading")
    expect company.enter(path, "pickup", 100, "2026-12-28T09:00").status() == 201
    expect company.lock("2026-12").status() == 201 and company.lock("2027-01").status() == 201

    // They're booked for January, but may have been loaded in December.
    expect company.enter(path, "delivery", 100, "2027-01-20T09:00").status() == 201
    expect company.entries("2027-02") == ["adjustment 2027-01: inventory 250.00, payables -250.00"]
    expect company.doubts("2027-02") == ["2026-12: 100"]
    expect company.lock("2027-02").status() == 201
    expect company.doubts("2027-02") == ["2026-12: 100"] and company.doubts("2027-03").is_empty()
  })
}

test "a doubt that was settled is listed again if its record is voided" {
  with_server(() => {
    company = found_company()
    path = company.buy("S", "loading")
    expect company.enter(path, "delivery", 100, "2027-01-20T09:00").status() == 201
    expect company.lock("2026-12").status() == 201 and company.lock("2027-01").status() == 201
    expect company.doubts("2027-01") == ["2026-12: 100"] and company.doubts("2027-02").is_empty()

    loading = company.enter(path, "loading", 100, "2027-01-02T09:00").int_at("id")
    expect company.lock("2027-02").status() == 201 and company.doubts("2027-02").is_empty()
    company.void("{path}/handoffs/{loading}")
    expect company.doubts("2027-03") == ["2026-12: 100"]
  })
}

test "a correction that leaves a locked month undecided is listed, though it changes no amount" {
  with_server(() => {
    company = found_company()
    path = company.buy("S", "delivery")
    expect company.enter(path, "pickup", 100, "2026-12-28T09:00").status() == 201
    expect company.enter(path, "delivery", 100, "2027-01-20T09:00").status() == 201
    expect company.lock("2026-12").status() == 201 and company.lock("2027-01").status() == 201
    expect company.buyer.patch("/contracts/1", `{"passes_at":"loading"}`).status() == 200
    expect company.entries("2027-02").is_empty()
    expect company.doubts("2027-02") == ["2026-12: 100"]
  })
}

// ## Corrections

test "a voided handoff stays in the list, and its booking is reversed" {
  with_server(() => {
    (company, rival) = (found_company(), add_person("rita", "forwarder").client)
    (path, forwarder) = (company.buy("S", "loading"), company.forwarder.client)
    handoff =
      "{path}/handoffs/{company.enter(path, "delivery", 100, "2026-12-20T09:00").int_at("id")}"
    expect company.lock("2026-12").status() == 201
    expect rival.delete(handoff).status() == 404
    expect forwarder.delete(handoff).status() == 204 and forwarder.delete(handoff).status() == 404
    expect forwarder.get("{path}/handoffs").int_at("items.0.voided_by") == company.forwarder.id
    expect company.entries("2027-01") == ["adjustment 2026-12: payables 250.00, inventory -250.00"]
    expect company.enter(path, "delivery", 100, "2026-12-20T09:00").status() == 201
    expect company.entries("2027-01").is_empty()
  })
}

test "a corrected cost or term adjusts a locked month" {
  with_server(() => {
    company = found_company()
    path = company.buy("S", "loading")
    expect company.enter(path, "loading", 60, "2026-12-20T09:00").status() == 201
    expect company.lock("2026-12").status() == 201
    expect company.buyer.patch(path, `{"quantity":59}`).text_at("code") == "contradiction"
    expect company.buyer.patch(path, `{"purchase_id":null}`).status() == 400
    expect company.buyer.patch(path, `{"quantity":60,"unit_cost":3}`).int_at("quantity") == 60
    expect company.entries("2027-01")
      == ["adjustment 2026-12: goods_in_transit 30.00, payables -30.00"]
    expect company.buyer.patch("/contracts/1", `{"passes_at":"delivery"}`).status() == 200
    expect company.entries("2027-01")
      == ["adjustment 2026-12: payables 150.00, goods_in_transit -150.00"]
  })
}

test "no correction has goods sold before they're bought, or takes another's reference" {
  with_server(() => {
    company = found_company()
    (path, _) = (company.buy("S", "loading"), company.buy("T", "loading"))
    expect company.contract("SO", "sale", "loading").int_at("id") == 3
    expect company.buyer.patch(path, `{"sale_id":3,"unit_price":4}`).status() == 200
    expect company.buyer.patch("/contracts/1", `{"passes_at":"delivery"}`).status() == 409
    expect company.buyer.patch("/contracts/3", `{"passes_at":"pickup"}`).status() == 409
    expect company.buyer.patch("/contracts/3", `{"kind":"purchase"}`).status() == 400
    expect company.buyer.patch("/contracts/3", `{"reference":"S"}`).status() == 409
    expect company.buyer.patch(path, `{"reference":"T"}`).status() == 409
    expect company.buyer.get("/contracts/3").text_at("passes_at") == "loading"
  })
}

test "a shipment that's given to another forwarder is closed to the first" {
  with_server(() => {
    (company, rita) = (hire(), add_person("rita", "forwarder"))
    path = company.buy("S", "loading")
    expect company.buyer.patch(path, json.object().put("forwarder_id", rita.id).finish()).status()
      == 200
    expect company.enter(path, "pickup", 1, "2027-01-05T10:00").status() == 404
    expect rita.client.get("{path}/handoffs").status() == 200
  })
}

// ## Losses

test "a loss is after pickup or loading, in a local time that has really been" {
  with_server(() => {
    (company, found) = (company_with_lot().sent_off(), "2026-08-25T10:00")
    for (reply, field) in [
      (company.lose(lot, "delivery", 1, found), "after"),
      (company.lose(lot, "loading", 0, found), "quantity"),
      (company.lose(lot, "loading", 1, found, reference: " "), "reference"),
      (company.lose(lot, "loading", 1, "2027-03-01T05:00"), "local_time"),
      (company.lose(lot, "loading", 1, "2026-03-08T02:30"), "local_time"),
      (company.lose(lot, "loading", 1, "2026-11-01T01:30"), "occurrence"),
      (company.lose(lot, "loading", 1, found, "EST"), "zone"),
    ] {
      expect reply.status() == 400 and reply.text_at("field") == field
    }

    twice =
      record_body(:loss, "loading", 1, "2026-11-01T01:30").replace("}", `,"occurrence":"second"}`)
    added = company.forwarder.client.post("{lot}/losses", twice)
    expect added.status() == 201 and added.text_at("after") == "loading"
    expect added.text_at("at") == "2026-11-01T06:30:00.000Z"
    expect company.accountant.get("{lot}/losses").json_at("items") == "[{added.body}]"
  })
}

test "a loss is entered once, whichever step it's after, until it's voided" {
  with_server(() => {
    (company, found) = (company_with_lot().sent_off(), "2026-08-25T10:00")
    forwarder = company.forwarder.client
    retrying = forwarder.with_header("idempotency-key", "k")
    body = record_body(:loss, "loading", 1, found, reference: "SR-1")
    added = retrying.post("{lot}/losses", body)
    expect added.status() == 201 and retrying.post("{lot}/losses", body).body == added.body
    for after in ["pickup", "loading"] {
      expect is_taken(company.lose(lot, after, 1, found, reference: "sr-1 "))
    }

    // A handoff may be on the same document, and so may another shipment's loss.
    expect company.enter(lot, "delivery", 9, found, reference: "SR-1").status() == 201
    expect company.lose(company.buy("T", "loading"), "loading", 1, found, reference: "SR-1")
        .status()
      == 201

    loss = "{lot}/losses/{added.int_at("id")}"
    expect forwarder.delete("/shipments/2/losses/{added.int_at("id")}").status() == 404
    expect forwarder.delete(loss).status() == 204 and forwarder.delete(loss).status() == 404
    expect forwarder.get("{lot}/losses").int_at("items.0.voided_by") == company.forwarder.id
    expect company.lose(lot, "loading", 1, found, reference: "sr-1 ").status() == 201
    expect forwarder.get("{lot}/handoffs").int_at("items.size") == 3
  })
}

test "only a shipment's own forwarder enters and voids its losses" {
  with_server(() => {
    (company, rival) = (company_with_lot().sent_off(), add_person("rita", "forwarder").client)
    body = record_body(:loss, "loading", 1, "2026-08-25T10:00")
    loss = "{lot}/losses/{company.lose(lot, "loading", 2, "2026-08-25T10:00").int_at("id")}"
    expect company.buyer.post("{lot}/losses", body).status() == 403
    expect rival.post("{lot}/losses", body).status() == 404
    expect rival.get("{lot}/losses").status() == 404 and rival.delete(loss).status() == 404
    company.void(loss)
  })
}

test "no handoff, loss or correction has lost units take a further step" {
  with_server(() => {
    company = company_with_lot().sent_off(loaded: 8)
    expect company.lose(lot, "pickup", 2, "2026-07-19T10:00").status() == 201
    expect is_contradiction(company.enter(lot, "loading", 1, "2026-07-21T10:00"))
    expect is_contradiction(company.enter(lot, "delivery", 9, "2026-08-21T10:00"))
    expect is_contradiction(company.lose(lot, "pickup", 1, "2026-08-21T10:00"))
    expect is_contradiction(company.buyer.patch(lot, `{"quantity":9}`))

    // Without the pickup, it's only the loss that needs the last two units.
    company.void("{lot}/handoffs/1")
    expect is_contradiction(company.buyer.patch(lot, `{"quantity":9}`))
    expect company.forwarder.client.get("{lot}/missing").json_at("missing")
      == `[{"step":"pickup","quantity":10}]`
  })
}

test "losses and deliveries that are entered at once can't take the same units" {
  with_server(() => {
    company = company_with_lot().sent_off()
    replies = tasks.map_index(6, i => if i % 2 == 0 {
      company.lose(lot, "loading", 4, "2026-08-1{i}T10:00")
    } else {
      company.enter(lot, "delivery", 4, "2026-08-1{i}T10:00")
    })

    expect replies.count(reply => reply.status() == 201) == 2
    expect replies.count(is_contradiction) == 4
  })
}

test "a shipment that arrives short is closed, and only the company's loss is written off" {
  with_server(() => {
    company = company_with_lot().sent_off()
    expect company.enter(lot, "delivery", 7, "2026-08-25T10:00").status() == 201
    expect company.lose(lot, "loading", 3, "2026-08-25T10:00").status() == 201
    expect company.counts("2026-07") == "company 10"
    expect company.counts("2026-08") == "company 7, lost by company 3"
    expect company.entries("2026-08")
      == ["regular 2026-08: inventory 87.50, transit_losses 37.50, goods_in_transit -125.00"]
    expect company.report("2026-08").int_at("shipments.size") == 0
    expect company.losses("2026-07").is_empty()
    expect company.report("2026-08").json_at("losses")
      == `[{"shipment_id":1,"reference":"S-1","loss_id":1,"month":"2026-08","quantity":3,"borne_by":"company","value":37.50}]`

    expect company.buyer.patch("/contracts/1", `{"passes_at":"delivery"}`).status() == 200
    expect company.counts("2026-08") == "company 7, lost by supplier 3"
    expect company.losses("2026-08") == ["2026-08: 3 by supplier, 37.50"]
    expect company.entries("2026-08") == ["regular 2026-08: inventory 87.50, payables -87.50"]
  })
}

fn lose_3_and_deliver_7(company: Company) {
  expect company.lose(lot, "loading", 3, "2026-08-10T10:00").status() == 201
  expect company.enter(lot, "delivery", 7, "2026-09-05T10:00").status() == 201
}

test "a sale stands if the goods were the customer's when they were lost" {
  with_server(() => {
    company = company_with_lot(none, "loading").sent_off()
    lose_3_and_deliver_7(company)
    expect company.entries("2026-07") == [
      "regular 2026-07: cost_of_sales 125.00, receivables 200.00, inventory -125.00, revenue -200.00",
    ]
    expect company.entries("2026-08").is_empty() and company.entries("2026-09").is_empty()
    expect company.counts("2026-08") == "customer 7, lost by customer 3"
    expect company.losses("2026-08") == ["2026-08: 3 by customer, 37.50"]
    expect company.report("2026-08").int_at("shipments.0.held_for_customer") == 7
    expect company.report("2026-08").json_at("totals.held_for_customer") == "87.50"
  })
}

test "goods that are lost before their sale are never sold" {
  with_server(() => {
    company = company_with_lot("loading", "delivery").sent_off()
    lose_3_and_deliver_7(company)
    expect company.entries("2026-08")
      == ["regular 2026-08: transit_losses 37.50, goods_in_transit -37.50"]
    expect company.entries("2026-09") == [
      "regular 2026-09: cost_of_sales 87.50, receivables 140.00, goods_in_transit -87.50, revenue -140.00",
    ]
  })
}

test "a loss goes by the terms as they now stand" {
  with_server(() => {
    company = company_with_lot().sent_off(loaded: 8)
    expect company.lose(lot, "pickup", 2, "2026-07-19T10:00").status() == 201
    expect company.counts("2026-07") == "company 8, lost by supplier 2"
    expect company.report("2026-07").int_at("shipments.0.unconfirmed") == 0
    expect company.entries("2026-07")
      == ["regular 2026-07: goods_in_transit 100.00, payables -100.00"]

    expect company.buyer.patch("/contracts/1", `{"passes_at":"pickup"}`).status() == 200
    expect company.counts("2026-07") == "company 8, lost by company 2"
    expect company.entries("2026-07")
      == ["regular 2026-07: goods_in_transit 100.00, transit_losses 25.00, payables -125.00"]
  })
}

test "a loss after an unrecorded loading leaves an earlier closing undecided" {
  with_server(() => {
    company = company_with_lot().sent_off(loaded: 0)
    expect company.lose(lot, "loading", 4, "2026-08-10T10:00").status() == 201
    expect company.counts("2026-07") == "supplier 6, undecided 4"
    expect company.entries("2026-07").is_empty()
    expect company.report("2026-07").json_at("uncertain.0.missing")
      == `[{"step":"loading","quantity":4}]`
    expect company.counts("2026-08") == "supplier 6, lost by company 4"
    expect company.entries("2026-08") == ["regular 2026-08: transit_losses 50.00, payables -50.00"]
  })
}

test "units that are lost after pickup can't have been loaded before that" {
  with_server(() => {
    company = company_with_lot().sent_off(loaded: 0)
    expect company.lose(lot, "pickup", 4, "2026-08-10T10:00").status() == 201
    expect company.counts("2026-07") == "supplier 10"
    expect company.report("2026-07").int_at("shipments.0.unconfirmed") == 6
    expect company.buyer.get("{lot}/missing").int_at("missing.size") == 0
  })
}

test "the company's midnight decides a loss's month" {
  with_server(() => {
    company = company_with_lot().sent_off()
    expect company.lose(lot, "loading", 1, "2026-08-01T11:59", "Asia/Shanghai").status() == 201
    expect company.lose(lot, "loading", 2, "2026-08-01T12:00", "Asia/Shanghai").status() == 201
    expect company.counts("2026-07") == "company 9, lost by company 1"
    expect company.report("2026-07").json_at("shipments.0.value.company") == "112.50"
    expect company.losses("2026-07") == ["2026-07: 1 by company, 12.50"]
    expect company.losses("2026-08") == ["2026-08: 2 by company, 25.00"]
    expect company.counts("2026-08") == "company 7, lost by company 3"
    expect company.entries("2026-08")
      == ["regular 2026-08: transit_losses 25.00, goods_in_transit -25.00"]
  })
}

test "a loss from before the first month belongs to it" {
  with_server(() => {
    company = company_with_lot().sent_off()
    expect company.lose(lot, "loading", 3, "2026-07-25T10:00").status() == 201
    expect company.set_books(first_month: "2026-09").status() == 204
    expect company.losses("2026-09") == ["2026-09: 3 by company, 37.50"]

    expect company.lock("2026-09").status() == 201
    expect company.lose(lot, "loading", 1, "2026-07-24T10:00").status() == 201
    expect company.losses("2026-10") == ["2026-09: 1 by company, 12.50"]
  })
}

test "a late loss is listed and adjusted once, and so is its void" {
  with_server(() => {
    company = company_with_lot().sent_off()
    expect company.enter(lot, "delivery", 7, "2026-08-25T10:00").status() == 201
    expect company.lock("2026-07").status() == 201 and company.lock("2026-08").status() == 201
    august = company.report("2026-08").body
    loss = "{lot}/losses/{company.lose(lot, "loading", 3, "2026-08-25T10:00").int_at("id")}"
    expect company.report("2026-08").body == august
    expect company.losses("2026-09") == ["2026-08: 3 by company, 37.50"]
    expect company.entries("2026-09")
      == ["adjustment 2026-08: transit_losses 37.50, goods_in_transit -37.50"]
    expect company.losses("2026-10").is_empty()

    expect company.lock("2026-09").status() == 201
    expect company.losses("2026-09") == ["2026-08: 3 by company, 37.50"]
    expect company.losses("2026-10").is_empty() and company.entries("2026-10").is_empty()

    company.void(loss)
    expect company.entries("2026-10")
      == ["adjustment 2026-08: goods_in_transit 37.50, transit_losses -37.50"]
    expect company.losses("2026-10").is_empty()
    expect company.voided_losses("2026-10") == ["loss 1, listed in 2026-09"]
    expect company.report("2026-10").int_at("shipments.0.company_in_transit") == 3
  })
}

test "a loss that a locked report has listed is only adjusted by a correction" {
  with_server(() => {
    company = company_with_lot().sent_off()
    expect company.lose(lot, "loading", 2, "2026-07-25T10:00").status() == 201
    expect company.lock("2026-07").status() == 201
    expect company.buyer.patch("/contracts/1", `{"passes_at":"delivery"}`).status() == 200
    expect company.losses("2026-07") == ["2026-07: 2 by company, 25.00"]
    expect company.losses("2026-08").is_empty()
    expect company.entries("2026-08")
      == ["adjustment 2026-07: payables 125.00, goods_in_transit -100.00, transit_losses -25.00"]
  })
}

// Only the closings before a shipment's first record are all alike.
test "a shipment whose only records are losses has begun, and each closing in doubt is listed" {
  with_server(() => {
    company = company_with_lot(quantity: 100)
    expect company.lose(lot, "loading", 30, "2026-08-10T10:00").status() == 201
    expect company.report("2026-08").int_at("shipments.0.owners.supplier") == 70

    expect company.lock("2026-07").status() == 201 and company.lock("2026-08").status() == 201
    expect company.lose(lot, "loading", 20, "2026-09-10T10:00").status() == 201
    expect company.doubts("2026-09") == ["2026-07: 50", "2026-08: 20"]
  })
}

test "losses that race a lock are each listed and written off exactly once" {
  with_server(() => {
    company = company_with_lot().sent_off()
    statuses = tasks.map_index(5, i => {
      if i == 2 { return company.lock("2026-07").status() }
      company.lose(lot, "loading", 2, "2026-07-2{i}T10:00").status()
    })

    expect statuses.all(status => status == 201) and company.lock("2026-08").status() == 201
    listed = company.losses("2026-07") + company.losses("2026-08") + company.losses("2026-09")
    expect listed.size == 4 and listed.all(loss => loss == "2026-07: 2 by company, 25.00")
    expect test_db.rows("select sum(transit_losses) from entry") == [["100.00"]]
  })
}

test "a listed loss that's voided and entered again is listed as voided once, by the next open month" {
  with_server(() => {
    company = company_with_lot().sent_off()
    expect company.lose(lot, "loading", 3, "2026-07-20").int_at("id") == 1
    expect company.lock("2026-07").status() == 201
    july = company.report("2026-07").body
    company.void("{lot}/losses/1")
    expect company.lose(lot, "loading", 3, "2026-07-20T10:00").int_at("id") == 2

    august = company.report("2026-08")
    expect august.json_at("voided_losses")
      == `[{"shipment_id":1,"reference":"S-1","loss_id":1,"listed_in":"2026-07"}]`
    expect august.int_at("losses.size") == 1 and august.int_at("losses.0.loss_id") == 2
    expect company.entries("2026-08").is_empty() and company.voided_losses("2026-09").is_empty()

    expect company.lock("2026-08").status() == 201
    expect company.report("2026-08").body == august.body.replace(`"open"`, `"locked"`)
    expect company.losses("2026-09").is_empty() and company.voided_losses("2026-09").is_empty()
    expect company.report("2026-07").body == july
  })
}

test "a void is listed though it changes no amount, unless no locked report listed its loss" {
  with_server(() => {
    company = company_with_lot("delivery").sent_off()
    expect company.lose(lot, "loading", 3, "2026-07-20").int_at("id") == 1
    expect company.lose(lot, "loading", 1, "2026-07-21").int_at("id") == 2
    company.void("{lot}/losses/2")
    expect company.lock("2026-07").status() == 201
    expect company.losses("2026-07").size == 1 and company.voided_losses("2026-07").is_empty()

    company.void("{lot}/losses/1")
    expect company.voided_losses("2026-08") == ["loss 1, listed in 2026-07"]
    expect company.losses("2026-08").is_empty() and company.entries("2026-08").is_empty()
  })
}

test "voids are in order of shipment and then of loss, and name the report that listed each" {
  with_server(() => {
    company = company_with_lot().sent_off()
    other = company.buy("T", "loading")
    expect company.lose(other, "loading", 1, "2026-07-25T10:00").int_at("id") == 1
    expect company.lose(lot, "loading", 1, "2026-07-25T10:00").int_at("id") == 2
    expect company.lock("2026-07").status() == 201
    expect company.lose(lot, "loading", 1, "2026-07-22T10:00").int_at("id") == 3
    expect company.lock("2026-08").status() == 201

    company.void("{other}/losses/1")
    for id in [3, 2] { company.void("{lot}/losses/{id}") }
    expect company.voided_losses("2026-09")
      == ["loss 2, listed in 2026-07", "loss 3, listed in 2026-08", "loss 1, listed in 2026-07"]
  })
}

// ## Shipments that have ended

// All 10 units are delivered in July, which is locked.
fn ten_delivered() -> Company {
  company = company_with_lot().sent_off()
  expect company.enter(lot, "delivery", 10, "2026-07-25T10:00").status() == 201
  expect company.lock("2026-07").status() == 201
  company
}

test "a shipment is reviewed until a locked month has its end, and again once it has news" {
  with_server(() => {
    company = ten_delivered()
    _ = company.buy("T", "loading")
    expect company.lock("2026-08").status() == 201 and unsettled() == ["2"]

    expect company.buyer.patch(lot, `{"quantity":12}`).status() == 200
    expect company.lock("2026-09").status() == 201 and unsettled() == ["1", "2"]
    expect company.report("2026-10").int_at("shipments.0.owners.supplier") == 2
  })
}

test "news of an ended shipment that races a lock is booked exactly once" {
  with_server(() => {
    company = ten_delivered()
    statuses = tasks.map_index(4, i => match i {
      0 => company.buyer.patch(lot, `{"unit_cost":13}`).status()
      1 => company.lock("2026-08").status()
      2 => company.buyer.patch("/contracts/1", `{"passes_at":"delivery"}`).status()
      else => company.forwarder.client.delete("{lot}/handoffs/3").status()
    })

    expect statuses == [200, 201, 200, 204] and company.lock("2026-09").status() == 201
    expect test_db.rows("select sum(inventory), sum(payables) from entry") == [["0.00", "0.00"]]
  })
}

// ## Dates alone

test "a date alone is shown as it was typed, with its noon there" {
  with_server(() => {
    company = company_with_lot()
    expect company.enter(lot, "pickup", 10, "2026-07-18", "Asia/Shanghai").status() == 201
    added = company.enter(lot, "loading", 10, "2026-07-20", "Asia/Shanghai")
    expect added.status() == 201 and added.text_at("local_time") == "2026-07-20"
    expect added.text_at("at") == "2026-07-20T04:00:00.000Z"
    expect company.buyer.get("{lot}/handoffs").json_at("items.1") == added.body
    expect company.counts("2026-07") == "company 10"
    expect company.entries("2026-07")
      == ["regular 2026-07: goods_in_transit 125.00, payables -125.00"]
  })
}

test "a date in the company's own zone belongs to its own month" {
  with_server(() => {
    company = company_with_lot().sent_off(loaded: 0)
    expect company.enter(lot, "loading", 6, "2026-07-31").status() == 201
    expect company.enter(lot, "loading", 4, "2026-08-01").status() == 201
    expect company.counts("2026-07") == "supplier 4, company 6"
    expect company.entries("2026-07")
      == ["regular 2026-07: goods_in_transit 75.00, payables -75.00"]
    expect company.counts("2026-08") == "company 10"
    expect company.entries("2026-08")
      == ["regular 2026-08: goods_in_transit 50.00, payables -50.00"]
  })
}

test "a pickup, a loading, a delivery and a loss may all have one date" {
  with_server(() => {
    company = company_with_lot()
    expect company.lose(lot, "loading", 3, "2026-08-12").status() == 201
    for (step, quantity) in [("delivery", 7), ("loading", 10), ("pickup", 10)] {
      expect company.enter(lot, step, quantity, "2026-08-12").status() == 201
    }

    expect company.buyer.get("{lot}/missing").int_at("missing.size") == 0
    expect company.entries("2026-07").is_empty()
    expect company.entries("2026-08")
      == ["regular 2026-08: inventory 87.50, transit_losses 37.50, payables -125.00"]
    expect company.buyer.get("{lot}/losses").text_at("items.0.local_time") == "2026-08-12"
  })
}

test "a date needs no occurrence, even if the clocks changed that day" {
  with_server(() => {
    company = company_with_lot()
    for (date, zone, hour) in [
      ("2026-03-08", "America/New_York", 16),
      ("2026-11-01", "America/New_York", 17),
      ("2026-09-06", "America/Santiago", 15),
      ("1970-01-01", "Asia/Karachi", 7),  // This day began in 1969, by UTC.
    ] {
      expect company.enter(lot, "pickup", 1, date, zone).text_at("at")
        == "{date}T{hour.zero_pad(2)}:00:00.000Z"
    }

    expect company.report("2026-07").status() == 200
  })
}

test "a date has to be whole, and one whose noon has really been" {
  with_server(() => {
    (company, home) = (company_with_lot(), "America/New_York")
    for (date, zone, field) in [
      ("2026-02-30", home, "local_time"),
      ("2026-07", home, "local_time"),
      ("2026-07-20T", home, "local_time"),
      ("07/20/2026", home, "local_time"),
      ("1969-12-15", home, "local_time"),
      ("2099-07-15", home, "local_time"),
      ("2011-12-30", "Pacific/Apia", "local_time"),
      ("2026-07-20 ", home, "local_time"),
      ("0000-01-01", "Asia/Tokyo", "local_time"),
      ("9999-12-31", home, "local_time"),
      ("2026-07-20", "EST", "zone"),
    ] {
      for reply in [
        company.enter(lot, "pickup", 1, date, zone),
        company.lose(lot, "pickup", 1, date, zone),
      ] {
        expect reply.status() == 400 and reply.text_at("field") == field
      }
    }
  })
}

test "a date can be late news, and be voided once its time is known" {
  with_server(() => {
    company = company_with_lot().sent_off(loaded: 0)
    expect company.enter(lot, "delivery", 10, "2026-08-25T10:00").status() == 201
    expect company.lock("2026-07").status() == 201 and company.counts("2026-07") == "undecided 10"
    july = company.report("2026-07").body
    expect is_contradiction(company.enter(lot, "loading", 10, "2026-08-27"))
    dated = company.enter(lot, "loading", 10, "2026-07-20", reference: "BL-1")
    expect dated.status() == 201 and company.report("2026-07").body == july
    august = company.entries("2026-08")
    expect august.has("adjustment 2026-07: goods_in_transit 125.00, payables -125.00")

    expect is_taken(company.enter(lot, "loading", 10, "2026-07-20T16:30", reference: "bl-1"))
    company.void("{lot}/handoffs/{dated.int_at("id")}")
    expect company.enter(lot, "loading", 10, "2026-07-20T16:30", reference: "bl-1").status() == 201
    expect company.entries("2026-08") == august
  })
}

// New York's midnight falls within each of these days. Noon is before it, at it, and after it.
const split_days: [(Str, Str); 4] = [
  ("2026-07-31", "America/Los_Angeles"),
  ("2026-08-01", "Asia/Tokyo"),
  ("2026-08-01", "Asia/Shanghai"),
  ("2026-08-01", "Europe/London"),
]

test "noon doesn't decide an owner if the company's midnight falls within the day" {
  with_server(() => {
    company = company_with_lot().sent_off(loaded: 0)
    for (date, zone) in split_days {
      dated = company.enter(lot, "loading", 10, date, zone)
      expect company.counts("2026-07") == "undecided 10" and company.entries("2026-07").is_empty()
      expect company.doubts("2026-07") == ["2026-07: 10"]
      expect company.counts("2026-08") == "company 10"
      company.void("{lot}/handoffs/{dated.int_at("id")}")
    }

    // Its hour only matters while ownership passes at that step.
    expect company.enter(lot, "loading", 10, "2026-08-01", "Asia/Shanghai").status() == 201
    expect company.buyer.patch("/contracts/1", `{"passes_at":"pickup"}`).status() == 200
    expect company.counts("2026-07") == "company 10"
  })
}

test "nor does it decide a loss's month" {
  with_server(() => {
    company = company_with_lot().sent_off()
    for (date, zone) in split_days {
      dated = company.lose(lot, "loading", 3, date, zone)
      expect company.counts("2026-07") == "company 7, undecided 3"
      expect company.losses("2026-07").is_empty()
      expect company.losses("2026-08") == ["2026-08: 3 by company, 37.50"]
      expect company.entries("2026-08")
        == ["regular 2026-08: transit_losses 37.50, undecided_goods -37.50"]
      company.void("{lot}/losses/{dated.int_at("id")}")
    }
  })
}

test "a date goes by the books' zone as it now stands, even if it was entered before that was set" {
  with_server(() => {
    company = hire()
    expect company.enter(company.buy("S", "loading"), "loading", 100, "2026-08-01", "Asia/Shanghai")
        .status()
      == 201
    expect company.set_books(first_month: "2026-07").status() == 204
    expect company.counts("2026-07") == "undecided 100"
    expect company.set_books("Asia/Shanghai", "2026-07").status() == 204
    expect company.counts("2026-07") == "supplier 100"
  })
}

test "a date that's entered before the company's midnight came before it" {
  with_server(() => {
    company = company_with_lot().sent_off(loaded: 0)
    scenarios.move_clock(24h * 30 + 18h)  // It's 23:00 on March 31 in New York.
    expect company.enter(lot, "loading", 6, "2027-03-31", "America/Los_Angeles").status() == 201
    scenarios.move_clock(2h)
    expect company.enter(lot, "loading", 4, "2027-03-31", "America/Los_Angeles").status() == 201
    expect company.counts("2027-03") == "company 6, undecided 4"
  })
}

test "noon doesn't order a day's records" {
  with_server(() => {
    company = company_with_lot()
    expect company.enter(lot, "loading", 5, "2026-07-20T15:00").status() == 201
    expect company.enter(lot, "delivery", 5, "2026-07-20").status() == 201
    expect company.counts("2026-07") == "supplier 5, company 5"
    expect company.missing() == `[{"step":"pickup","quantity":5}]`

    expect company.enter(lot, "delivery", 1, "2026-07-20").status() == 201
    expect company.counts("2026-07") == "supplier 4, company 6"
    expect company.missing() == `[{"step":"pickup","quantity":6},{"step":"loading","quantity":1}]`
  })
}

test "a pickup and a loading on one day are accepted if some hours would put them in order" {
  home = "America/New_York"
  (picked_up, zone, loaded) = each(
    ("2026-07-10", home, "2026-07-10T09:00"),
    ("2026-07-10T23:59", home, "2026-07-10"),
    ("2026-07-10", "America/Chicago", "2026-07-10"),
  )
  records = [("pickup", picked_up, zone), ("loading", loaded, home)]
  first = each(0..2)
  with_server(() => {
    company = company_with_lot()
    for (step, local_time, place) in [records[first], records[1 - first]] {
      expect company.enter(lot, step, 10, local_time, place).status() == 201
    }

    expect company.missing() == "[]" and company.counts("2026-07") == "company 10"
    expect company.entries("2026-07")
      == ["regular 2026-07: goods_in_transit 125.00, payables -125.00"]
  })
}

test "a record is a contradiction only if no hours of the dated ones would fit" {
  with_server(() => {
    company = company_with_lot()
    expect company.enter(lot, "loading", 10, "2026-07-10").status() == 201
    expect is_contradiction(company.enter(lot, "pickup", 10, "2026-07-11"))
    expect is_contradiction(company.enter(lot, "pickup", 10, "2026-07-11T00:00"))
    expect company.enter(lot, "pickup", 10, "2026-07-10T15:00").status() == 201
    expect is_contradiction(company.enter(lot, "delivery", 10, "2026-07-10T14:00"))
    expect company.lose(lot, "loading", 5, "2026-07-10").status() == 201
    expect company.counts("2026-07") == "company 5, lost by company 5"
    expect company.entries("2026-07")
      == ["regular 2026-07: goods_in_transit 62.50, transit_losses 62.50, payables -125.00"]
  })
}

test "a dated record's units needn't have moved together" {
  with_server(() => {
    company = company_with_lot()
    expect company.enter(lot, "loading", 10, "2026-07-10").status() == 201
    expect company.enter(lot, "pickup", 4, "2026-07-10T07:00").status() == 201
    expect company.enter(lot, "delivery", 4, "2026-07-10T09:00").status() == 201
    expect company.enter(lot, "pickup", 6, "2026-07-10T15:00").status() == 201
    expect company.missing() == "[]"
  })
}

test "a date's hours end when it was entered" {
  with_server(() => {
    company = company_with_lot()
    scenarios.move_clock(9h)  // It's just after 13:00 on March 1 in New York.
    expect company.enter(lot, "loading", 10, "2027-03-01").status() == 201
    scenarios.move_clock(2h)
    expect is_contradiction(company.enter(lot, "pickup", 10, "2027-03-01T14:00"))
    expect company.enter(lot, "pickup", 10, "2027-03-01T12:59").status() == 201
  })
}

// July closes at 21:00 on July 31 in Los Angeles.
test "a record with a time can settle which month a date was in" {
  (bought_at, picked_up, loaded, july) = each(
    ("pickup", "2026-07-31", "2026-07-31T09:00", "company 10"),
    ("loading", "2026-07-31T22:00", "2026-07-31", "supplier 10"),
    ("loading", "2026-07-31T15:00", "2026-07-31", "undecided 10"),
  )
  with_server(() => {
    company = company_with_lot(bought_at)
    expect company.enter(lot, "pickup", 10, picked_up, "America/Los_Angeles").status() == 201
    expect company.enter(lot, "loading", 10, loaded, "America/Los_Angeles").status() == 201
    expect company.counts("2026-07") == july and company.counts("2026-08") == "company 10"
    expect company.missing() == "[]"
  })
}

// It's bought at pickup. 5 units are picked up at 15:00, and 5 are loaded sometime that day.
fn half_moved() -> Company {
  company = company_with_lot("pickup")
  expect company.enter(lot, "pickup", 5, "2026-07-10T15:00").status() == 201
  expect company.enter(lot, "loading", 5, "2026-07-10").status() == 201
  company
}

test "units that only some hours would prove to have moved are unconfirmed, and not missing" {
  with_server(() => {
    company = half_moved()
    expect company.missing() == "[]"
    for month in ["2026-07", "2026-12"] {
      expect company.counts(month) == "supplier 5, company 5" and company.doubts(month).is_empty()
      expect company.report(month).int_at("shipments.0.unconfirmed") == 5
    }
  })
}

test "such units may turn out never to have been there" {
  with_server(() => expect half_moved().buyer.patch(lot, `{"quantity":5}`).status() == 200)
}

test "or to have been picked up later" {
  with_server(() => {
    company = half_moved()
    expect company.enter(lot, "pickup", 5, "2026-07-25T09:00").status() == 201
    expect company.counts("2026-07") == "company 10"
    expect company.entries("2026-07")
      == ["regular 2026-07: goods_in_transit 125.00, payables -125.00"]
  })
}

test "or a record may prove that they moved, whatever the hour" {
  with_server(() => {
    company = half_moved()
    expect company.enter(lot, "delivery", 5, "2026-07-10T09:00").status() == 201
    expect company.missing() == `[{"step":"pickup","quantity":5}]`
    expect company.counts("2026-07") == "company 10"
    expect company.entries("2026-07")
      == ["regular 2026-07: inventory 62.50, goods_in_transit 62.50, payables -125.00"]
  })
}

// ## What a forwarder can tell
// Each scene is played in two worlds, where the forwarder has to be sent the same bytes. After it,
// the forwarder also tries every route.

// Shipment 1 is the forwarder's, and 2 is a rival's, who is returned.
fn set_up_rivals(company: Company) -> Person {
  rita = add_person("rita", "forwarder")
  expect company.enter(company.buy("S", "loading"), "pickup", 100, "2026-12-20T09:00").status()
    == 201
  expect company.buyer.post("/shipments", rivals_shipment(rita, "T")).int_at("id") == 2
  expect company.contract("SO", "sale", "delivery").int_at("id") == 2
  rita
}

fn rivals_shipment(rival: Person, reference: Str) -> Text {
  json.object()
    .put("reference", reference)
    .put("goods", "Tea")
    .put("quantity", 70)
    .put("unit_cost", 9)
    .put("purchase_id", 1)
    .put("forwarder_id", rival.id)
    .finish()
}

// These writes have fields that must agree, so the library wouldn't make them up. Between them they
// get each answer that hangs on what's saved.
fn probe(company: Company) {
  forwarder = company.forwarder.client
  loading = record_body(:handoff, "loading", 60, "2026-12-28T09:00")
  expect company.lock("2026-12").status() == 201
  expect forwarder.with_header("idempotency-key", "k")
      .post("/shipments/1/handoffs", loading)
      .status()
    == 201
  expect forwarder.post("/shipments/1/handoffs", loading).text_at("code") == "reference_taken"
  expect company.enter("/shipments/1", "loading", 41, "2026-12-29T09:00").text_at("code")
    == "contradiction"

  loss = record_body(:loss, "loading", 5, "2026-12-30T09:00")
  expect forwarder.post("/shipments/1/losses", loss).status() == 201
  expect is_taken(forwarder.post("/shipments/1/losses", loss))
  expect is_contradiction(company.lose("/shipments/1", "pickup", 41, "2026-12-30T09:00"))
  expect forwarder.get("/shipments/1/losses").int_at("items.size") == 1
  expect forwarder.delete("/shipments/1/losses/1").status() == 204

  expect company.enter("/shipments/1", "delivery", 100, "2027-01-20T09:00").status() == 201
  expect forwarder.delete("/shipments/1/handoffs/1").status() == 204
  expect forwarder.get("/assignments?limit=1").int_at("items.size") == 1
  for id in 2..=3 {
    expect forwarder.post("/shipments/{id}/handoffs", loading).status() == 404
    expect company.enter("/shipments/{id}", "loading", 71, "2026-12-29T09:00").status() == 404
    expect company.enter("/shipments/{id}", "loading", 1, "no time").status() == 404
    expect forwarder.delete("/shipments/{id}/handoffs/2").status() == 404
    expect forwarder.post("/shipments/{id}/losses", loss).status() == 404
  }
}

fn hide_correction(path: Str, first: Str, second: Str) {
  two_worlds.run(with_server, worlds => {
    company = found_company()
    _ = set_up_rivals(company)
    changed = worlds.secretly_either(
      owner: company.buyer,
      outsiders: [company.forwarder.client],
      () => company.buyer.patch(path, first),
      () => company.buyer.patch(path, second),
    )
    expect changed.status() == 200
    probe(company)
  })
}

test "a forwarder can't tell its shipment's prices, or whether it's bought or sold" {
  set_time_limit(5m)
  sold = `{"unit_cost":10000000000,"purchase_id":null,"sale_id":2,"unit_price":9999999999}`
  hide_correction("/shipments/1", `{"unit_cost":0}`, sold)
}

test "a forwarder can't tell a contract's terms" {
  set_time_limit(5m)
  other_terms = `{"passes_at":"delivery","counterparty":"Zenith","reference":"PO-2"}`
  hide_correction("/contracts/1", `{"passes_at":"pickup"}`, other_terms)
}

// This loss is still standing when the forwarder tries every route.
test "a forwarder can't tell whose a loss is" {
  set_time_limit(5m)
  two_worlds.run(with_server, worlds => {
    company = company_with_lot().sent_off()
    changed = worlds.secretly_either(
      owner: company.buyer,
      outsiders: [company.forwarder.client],
      () => company.buyer.patch("/contracts/1", `{"passes_at":"loading"}`),
      () => company.buyer.patch("/contracts/1", `{"passes_at":"delivery"}`),
    )
    expect changed.status() == 200
    expect company.lose(lot, "loading", 3, "2026-08-25T10:00").status() == 201
    expect company.forwarder.client.get("{lot}/losses").int_at("items.size") == 1
  })
}

test "a forwarder can't tell that a rival has been given a shipment" {
  set_time_limit(5m)
  two_worlds.run(with_server, worlds => {
    company = found_company()
    rita = set_up_rivals(company)
    added = worlds.secretly(
      owner: rita.client,
      outsiders: [company.forwarder.client],
      () => company.buyer.post("/shipments", rivals_shipment(rita, "U")),
    )
    expect added.int_at("id") == 3
    probe(company)
  })
}

// Handoffs are numbered across all shipments (NOTES.md), so the rival uses up one id in each world.
// In the second it's for a handoff that's refused.
test "a forwarder can't tell what a rival has entered" {
  set_time_limit(5m)
  two_worlds.run(with_server, worlds => {
    company = found_company()
    rita = set_up_rivals(company).client
    keyed = rita.with_header("idempotency-key", "k")
    _ = worlds.secretly_either(
      owner: rita,
      outsiders: [company.forwarder.client],
      () => keyed.post(
        "/shipments/2/handoffs",
        record_body(:handoff, "loading", 60, "2026-12-28T09:00"),
      ),
      () => rita.post(
        "/shipments/2/handoffs",
        record_body(:handoff, "loading", 71, "2026-12-28T09:00"),
      ),
    )
    expect company.forwarder.client.delete("/shipments/1/handoffs/2").status() == 404
    probe(company)
  })
}

// ## Against a model

type Batch = List<(News, Bool, Action?)> where it.size <= 12

// Random actions seldom lock a month between two pieces of news, so each batch ends with a lock.
fn follow_the_model(batches: [Batch], has_losses: Bool, has_dates: Bool = false) {
  with_server(() => {
    company = found_company()
    var expected = model.set_up(company)
    for batch in batches {
      for (drawn, may_be_loss, then) in batch {
        news = if has_dates { drawn } else { News { ..drawn, given: :time } }
        expected.enter(company, news, is_loss: has_losses and may_be_loss and news.stage < 2)
        if then is some(action) { expected.apply(company, action) }
      }

      expected.compare(company)
      expected.apply(company, :lock)
    }

    expected.compare(company)
  })
}

test "whenever news comes, the books end up as if it had come on time" (batches: [Batch; 3]) {
  set_time_limit(5m)
  follow_the_model(batches, has_losses: false)
}

test "they do so too when some of the news is of losses" (batches: [Batch; 3]) {
  set_time_limit(5m)
  follow_the_model(batches, has_losses: true)
}

test "they do so too when some of the news has only a date" (batches: [Batch; 3]) {
  set_time_limit(5m)
  follow_the_model(batches, has_losses: true, has_dates: true)
}

type LossNews = (News, Bool)

// Among other news, a listed loss is seldom drawn to be voided.
test "and when losses are voided as often as they're entered" (batches: [[LossNews; 4]; 3]) {
  set_time_limit(5m)
  follow_the_model(
    batches.map(
      batch => batch.map(
        ((news, voids)) => (
          News { ..news, stage: news.stage % 2, units: 1 },
          true,
          if voids { some(Action.void(news.which, 0)) } else { none },
        )
      )
    ),
    has_losses: true,
    has_dates: true,
  )
}

// Leaves the database as the migrations leave an earlier build's, and starts the server on it.
fn upgrade_again() {
  kill()
  with db.Pool = db.new_pool(), db.Db = test_db.of_scene() {
    db.transaction(tx => {
      tx.execute("delete from changed_terms")
      tx.execute("insert into unsettled select id from shipment on conflict do nothing")
      tx.execute("insert into upgrade_progress values (0)")
    })
  }

  start([])
}

// Other news seldom finishes a shipment. Here they all arrive in December, which is then locked.
test "and when the news is of shipments that had ended, with or without an upgrade" (
  batches: [[(Action, News, Bool); 2]; 2],
) {
  set_time_limit(5m)
  with_server(() => {
    company = found_company()
    var expected = model.set_up(company)
    for which in 0..3 {
      for stage in 0..3 {
        news = News { which, stage, units: 3, time: 0, is_retyped: false, given: :time }
        expected.enter(company, news, is_loss: false)
      }

      news = News { which, stage: 1, units: 1, time: 1, is_retyped: false, given: :time }
      expected.enter(company, news, is_loss: true)
    }

    for batch in batches {
      expected.apply(company, :lock)
      for (action, news, may_be_loss) in batch {
        expected.apply(company, action)
        expected.compare(company)
        expected.enter(company, news, is_loss: may_be_loss and news.stage < 2)
        expected.compare(company)
      }

      upgrade_again()
      expected.compare(company)
    }
  })
}

// ## Every route

fn may_call(role: Str, method: Str, pattern: Str) -> Bool {
  is_about_events =
    pattern.contains("/handoffs") or pattern.contains("/losses") or pattern.ends_with("/missing")
  if method == "GET" {
    return role != "forwarder" or is_about_events or pattern == "/assignments"
  }

  if is_about_events { return role == "forwarder" }
  if pattern.starts_with("/contracts") or pattern.starts_with("/shipments") {
    return role == "buyer"
  }

  if pattern.starts_with("/accounts") { role == "admin" } else { role == "accountant" }
}

// It goes by the server's own list of routes, so it covers any that are added later.
test "each role is let into its own routes, and no others" {
  with_server(() => {
    company = found_company()
    callers = [
      ("forwarder", company.forwarder.client),
      ("buyer", company.buyer),
      ("accountant", company.accountant),
      ("admin", admin()),
    ]
    for (method, pattern) in scenarios.served_routes() {
      if pattern == "/healthz" { continue }
      path = scenarios.fill_in_path(pattern.replace(":month", "2027-01"), ["99"])[0]
      body = if method == "GET" { "" } else { "\{}" }
      expect anonymous().call(method, path, body).status() == 401
      for (role, client) in callers {
        expect (client.call(method, path, body).status() != 403) == may_call(role, method, pattern)
      }
    }
  })
}

// This covers routes that are added later too. The body is just slow enough for the token to end
// first, since after a second or so the library would sign the caller in again.
test "no route lets in a write whose token ended while it was on its way" {
  with_server(() => {
    for (method, pattern) in scenarios.served_routes() {
      if method == "GET" { continue }
      path = scenarios.fill_in_path(pattern.replace(":month", "2027-01"), ["99"])[0]
      for role in ["forwarder", "buyer", "accountant", "admin"] {
        if not may_call(role, method, pattern) { continue }
        leaver = add_person("lee", role)
        statuses = tasks.map_index(2, i => {
          if i == 0 {
            return leaver.client.with_slow_body(400ms).call(method, path, "\{}").status()
          }

          scenarios.wait(100ms)
          admin().post("/accounts/{leaver.id}/token", "").status()
        })

        expect statuses == [401, 201]
      }
    }
  })
}

fn set_up_trade(name: Str) -> Customer {
  company = hire()
  _ = company.set_books()
  path = company.buy(name, "loading")
  _ = company.enter(path, "pickup", 100, "2026-12-20T09:00")
  _ = company.enter(path, "delivery", 40, "2027-01-20T09:00")
  _ = company.lose(path, "loading", 10, "2027-01-20T09:00")
  _ = company.report("2027-01")
  _ = company.accountant.get("{path}/ownership/2027-01")
  Customer {
    people: [company.buyer, company.accountant, company.forwarder.client],
    staff: [admin()],
  }
}

test "no run of requests gets a 500" (seed: request_search.Seed) {
  set_time_limit(5m)
  request_search.run(with_server, seed, set_up_trade, requests: 400)
}
