// Writes a report's JSON in parts, so that no more than a little of it need be in memory at once.
import json { Json }
import sql { Row }
import time { YearMonth }
import ./books { Books }
import ./report { Findings, Month, Values }

pub type Status = open | locked

// All that comes before a report's lists.
pub data Heading is Json {
  month: YearMonth,
  status: Status,
  closes_at: Moment,
  zone: Text,
  currency: Text,
  totals: Values = Values {},
}

pub fn Heading.of(company: Books, month: Month, status: Status) -> Heading {
  Heading {
    month: month.name,
    status,
    closes_at: month.period.closes_at,
    zone: company.zone,
    currency: company.currency,
  }
}

// A report is the text of its parts, in order of `list` and then of `place`.
pub data Part is Row { month: YearMonth, list: Int, place: Int, text: Text }

const list_names: [Str; 5] = ["shipments", "uncertain", "losses", "voided_losses", "entries"]

// `counts` has how many parts of each list have been written.
pub type Writer { heading: Heading, counts: [Int; 5] = [0; 5] }

pub fn Writer.new(take heading: Heading) -> Writer { Writer { heading } }

// The parts for the next few shipments' findings.
pub fn Writer.add(edit self, findings: Findings) -> List<Part> {
  @heading.totals.add(findings.totals)
  lists = [
    json.encode(findings.shipments),
    json.encode(findings.uncertain),
    json.encode(findings.losses),
    json.encode(findings.voided_losses),
    json.encode(findings.entries),
  ]

  var parts = List<Part>()
  for list, encoded in lists {
    items = encoded.trim_prefix("[").trim_suffix("]")
    if items.is_empty() { continue }
    comma = if @counts[list] > 0 { "," } else { "" }
    @counts[list] += 1
    parts.push(Part { month: @heading.month, list, place: @counts[list], text: comma + items })
  }

  parts
}

// The parts that go before, between and after the lists' items.
pub fn Writer.finish(take self) -> List<Part> {
  var parts = List<Part>(), before: Text = json.encode(@heading).trim_suffix("}")
  for list, name in list_names {
    parts.push(Part { month: @heading.month, list, place: 0, text: "{before},\"{name}\":[" })
    before = "]"
  }

  parts + [Part { month: @heading.month, list: list_names.size, place: 0, text: "]}" }]
}
