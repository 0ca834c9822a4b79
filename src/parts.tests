import format
import ./ledger { Money }
import ./report { Listed, LossItem, VoidedLoss }

const july = YearMonth { year: 2026, month: 7 }

fn text_of(pieces: [Findings]) -> Text {
  heading = Heading {
    month: july,
    status: :open,
    closes_at: Moment.epoch(),
    zone: "UTC",
    currency: "USD",
  }

  var writer = Writer(heading), written = List<Part>()
  for findings in pieces { written.append(writer.add(findings)) }
  written.append(writer.finish())
  written.sorted_by(part => (part.list, part.place)).map(part => part.text).join("")
}

expect text_of([])
  == `{"month":"2026-07","status":"open","closes_at":"1970-01-01T00:00:00.000Z","zone":"UTC","currency":"USD","totals":{"company":0.00,"company_in_transit":0.00,"held_for_customer":0.00,"undecided":0.00},"shipments":[],"uncertain":[],"losses":[],"voided_losses":[],"entries":[]}`

// Each pair is a reference, and whether it's of a loss or a void.
fn findings_of(items: [(Text, Bool)]) -> Findings {
  var findings = Findings { totals: Values { company: Money(items.size) } }
  for (reference, is_void) in items {
    if is_void {
      listed = format.Flat(Listed { loss_id: 1, listed_in: july })
      findings.items.push(:void(VoidedLoss { shipment_id: 1, reference, listed }))
    } else {
      findings.items.push(:loss(LossItem {
        shipment_id: 1,
        reference,
        loss_id: 1,
        month: july,
        quantity: 1,
        borne_by: :company,
        value: 1,
      }))
    }
  }

  findings
}

test "a report is the same bytes however it's cut up" (pieces: List<List<(Text, Bool)>>) {
  expect text_of(pieces.map(findings_of)) == text_of([findings_of(pieces.flat_map(items => items))])
}
