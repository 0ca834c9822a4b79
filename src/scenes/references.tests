// A document counts once, however its number is typed.
import tasks
import server/scenarios { Reply }
import ../main { with_server }
import ./helpers { Company, company_with_lot, hire, is_taken, lot }

with main

test "a retyped document counts once" {
  with_server(() => {
    company = company_with_lot(quantity: 100)
    expect company.ship("S-2").int_at("id") == 2
    expect company.load(lot, 30, "BL-1").int_at("id") == 1
    for retyped in ["bl-1", "BL-1 ", "BL-1\t", "BL-1\u{a0}", "B L-1"] {
      expect is_taken(company.load(lot, 30, retyped))
    }

    july = company.report("2026-07")
    expect july.json_at("shipments.0.owners")
      == `{"supplier":70,"company":30,"customer":0,"undecided":0}`
    expect july.json_at("totals.company") == "375.00"

    // These are another document, another step and another shipment.
    expect company.load(lot, 10, "BL1").status() == 201
    expect company.enter(lot, "pickup", 40, "2026-07-18T10:00", "Asia/Shanghai", "bl-1").status()
      == 201
    expect company.load("/shipments/2", 30, "bl-1").status() == 201

    company.void("{lot}/handoffs/1")
    expect company.load(lot, 30, "bl-1 ").status() == 201
    expect company.buyer.get("{lot}/handoffs").text_at("items.3.reference") == "bl-1 "
    owned = company.accountant.get("{lot}/ownership/2026-07")
    expect owned.int_at("owners.company") == 40 and owned.json_at("value.company") == "500.00"
  })
}

test "no shipment or contract takes another's reference by retyping it" {
  with_server(() => {
    company = company_with_lot(quantity: 100)
    expect company.ship("S-2").int_at("id") == 2
    expect is_taken(company.ship(" s-1"))
    expect is_taken(company.rename("/shipments/2", "s-1"))
    expect company.rename("/shipments/1", "s-1").status() == 200

    expect company.contract("PO-2", "purchase", "loading").int_at("id") == 2
    expect is_taken(company.contract(" po-1", "purchase", "loading"))
    expect is_taken(company.rename("/contracts/2", "po-1"))
    expect company.rename("/contracts/1", "po-1").status() == 200
  })
}

test "of two calls that race for one reference, one gets it" {
  with_server(() => {
    company = company_with_lot(quantity: 100)
    expect company.ship("S-2").int_at("id") == 2
    for race in 0..4 {
      replies = tasks.map_index(2, i => match race {
        0 => company.ship(["S-3", "s-3"][i])
        1 => company.contract(["PO-3", "po-3"][i], "purchase", "loading")
        2 => company.load("/shipments/1", 30, ["BL-3", "bl-3"][i])
        else => company.rename("/shipments/{i + 1}", ["S-4", "s-4"][i])
      })

      expect replies.count(reply => reply.status() == if race < 3 { 201 } else { 200 }) == 1
      expect replies.count(is_taken) == 1
    }
  })
}

// Unicode's white space.
const blanks: [Char; 25] = [
  ' ', '\t', '\n', '\u{b}', '\u{c}', '\r', '\u{85}', '\u{a0}', '\u{1680}', '\u{2000}', '\u{2001}',
  '\u{2002}', '\u{2003}', '\u{2004}', '\u{2005}', '\u{2006}', '\u{2007}', '\u{2008}', '\u{2009}',
  '\u{200a}', '\u{2028}', '\u{2029}', '\u{202f}', '\u{205f}', '\u{3000}',
]

test "the blanks are all of Unicode's white space" {
  expect blanks.all(char => char.is_space())
  expect List
      .filled_by(0x110000, code => Char.of(u32(code)))
      .count(char => char is some(c) and c.is_space())
    == blanks.size
}

test "only blanks and the case of A to Z make no difference to a reference" {
  with_server(() => {
    company = hire()
    ascii = List.filled_by(127, i => Char(u8(i + 1)))

    // Some of these change case by Unicode's rules, and some have no width.
    others = "éÉßẞıİſ\u{212a}Ａａ\u{ad}\u{180e}\u{200b}\u{200c}\u{200d}\u{2060}\u{feff}".char_list()
    expect company.contract("<>", "sale", "pickup").status() == 201
    for char in ascii + others + copy blanks[..] {
      reply = company.contract("<{char}>", "sale", "pickup")

      // Each capital has come before its small letter.
      expect if blanks.has(char) or char is 'a'..='z' {
        is_taken(reply)
      } else {
        reply.status() == 201
      }
    }
  })
}

const documents: [Str; 3] = ["bl-é", "bl-É", "blé"]

type Document = Int where 0 <= it < documents.size
type Blank = Int where 0 <= it < blanks.size
type Gap = List<Blank> where it.size <= 2

// One way to type a document's number, with a gap before each character and after the last.
data Typed { document: Document, capitals: [Bool; 4], gaps: [Gap; 5] }

fn Typed.text(self) -> Text {
  var text = ""
  chars = documents[@document].char_list()
  for i, gap in @gaps {
    for blank in gap { text.push_char(blanks[blank]) }
    if chars.get(i) is some(char) {
      text.add(if @capitals[i] { "{char}".upper_ascii() } else { "{char}" })
    }
  }

  text
}

// Each is a list in which references are unique.
table Register   | path: Str {
  contracts      | "/contracts"
  shipments      | "/shipments"
  pickups        | "/shipments/1/handoffs"
  loadings       | "/shipments/1/handoffs"
  other_loadings | "/shipments/2/handoffs"
}

fn Register.add(self, company: Company, reference: Str) -> Reply {
  match self {
    :contracts => company.contract(reference, "sale", "pickup")
    :shipments => company.ship(reference)
    :pickups => company.enter("/shipments/1", "pickup", 1, "2026-07-18T10:00", reference: reference)
    :loadings => company.load("/shipments/1", 1, reference)
    :other_loadings => company.load("/shipments/2", 1, reference)
  }
}

// With `replaces`, that document's record is renamed, or voided first if it's a handoff.
data Typing { register: Register, typed: Typed, replaces: Document? }

// This knows which document was meant, so it never compares two references.
test "each document gets one record, however it's typed" (typings: [Typing; 30]) {
  set_time_limit(2m)
  with_server(() => {
    company = company_with_lot(quantity: 100)
    expect company.ship("S-2").int_at("id") == 2
    var paths = Map<(Register, Document), Text>()
    for typing in typings {
      (register, document, text) = (typing.register, typing.typed.document, typing.typed.text())
      var to_rename: Document? = none
      if typing.replaces is some(earlier) and paths.get((register, earlier)) is some(path) {
        if register is :contracts | :shipments {
          to_rename = earlier
        } else {
          company.void(path)
          _ = paths.swap_remove((register, earlier))
        }
      }

      reply = match to_rename {
        some(earlier) => company.rename(paths[(register, earlier)], text)
        none => register.add(company, text)
      }

      if paths.has((register, document)) and to_rename != document {
        expect is_taken(reply)
        continue
      }

      expect reply.text_at("reference") == text
      if to_rename is some(earlier) { _ = paths.swap_remove((register, earlier)) }
      paths[(register, document)] = "{register.path}/{reply.int_at("id")}"
    }
  })
}
