// Writes a report's JSON in parts, so that no more than a little of it need be in memory at once.
import json { Json }
import sql { Row }
import time { YearMonth }
import ./books { Books }
import ./report { Findings, Item, Month, Values }

pub type Status = open | locked

// All that comes before a report's lists.
pub data Heading is Json {
  month: YearMonth,
  status: Status,
  closes_at: Moment,
  zone: Text,
  currency: Text,
  totals: Values = Values {},
}

pub fn Heading.of(company: Books, month: Month, status: Status) -> Heading {
  Heading {
    month: month.name,
    status,
    closes_at: month.period.closes_at,
    zone: company.zone,
    currency: company.currency,
  }
}

// A report's lists, by the names and in the order that its JSON has them.
type Section = shipments | uncertain | losses | voided_losses | entries

const list_count = Section.all.size

// `texts` has the JSON of each list's items, with a comma before every one.
fn write_item(item: Item, edit texts: [Text]) {
  match item {
    :ownership(ownership) => write_in(:shipments, ownership, edit texts)
    :uncertainty(uncertainty) => write_in(:uncertain, uncertainty, edit texts)
    :loss(loss) => write_in(:losses, loss, edit texts)
    :void(void) => write_in(:voided_losses, void, edit texts)
    :entry(entry) => write_in(:entries, entry, edit texts)
  }
}

fn write_in(section: Section, value: any Json, edit texts: [Text]) {
  edit text = texts[Int(section)]
  text.add(",")
  json.encode_to(value, edit text)
}

// A report is the text of its parts, in order of `list` and then of `place`. A `list` is the
// position of a `Section`.
pub data Part is Row { month: YearMonth, list: Int, place: Int, text: Text }

// `counts` has how many parts of each list have been written.
pub type Writer { heading: Heading, counts: [Int; list_count] = [0; list_count] }

pub fn Writer.new(take heading: Heading) -> Writer { Writer { heading } }

// The parts for the next few shipments' findings.
pub fn Writer.add(edit self, findings: Findings) -> List<Part> {
  @heading.totals.add(findings.totals)
  var texts = List<Text>.filled(list_count, "")
  for item in findings.items { write_item(item, edit texts) }

  var parts = List<Part>()
  for list, items in texts {
    if items.is_empty() { continue }
    text = if @counts[list] == 0 { items.trim_prefix(",") } else { items }
    @counts[list] += 1
    parts.push(Part { month: @heading.month, list, place: @counts[list], text })
  }

  parts
}

// The parts that go before, between and after the lists' items.
pub fn Writer.finish(take self) -> List<Part> {
  var parts = List<Part>(), before: Text = json.encode(@heading).trim_suffix("}")
  for list, section in Section.all {
    parts.push(Part {
      month: @heading.month,
      list,
      place: 0,
      text: "{before},\"{section.name}\":[",
    })

    before = "]"
  }

  parts + [Part { month: @heading.month, list: list_count, place: 0, text: "]}" }]
}
