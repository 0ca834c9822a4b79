// Accountants lock the months in order. A lock saves its month's report, and all that later reports
// need to know of it.
import error
import sql { Row }
import time { YearMonth }
import server/db { Tx }
import server/http { Created }
import ./access { Accountant }
import ./calendar { Calendar, Lock }
import ./ledger { Amounts }
import ./parts { Heading, Writer }
import ./report { Findings, Listed }
import ./review

pub fn lock(accountant: Accountant, edit tx: Tx, month: YearMonth) -> Created<Lock> {
  (months, now) = (Calendar.load(accountant.office(), edit tx), Clock.now())
  scope = months.scope(month, now)
  closes_at = scope.month.period.closes_at
  if month < months.next_open() {
    fail error.conflict("That month is locked.", code: "already_locked")
  }

  if month > months.next_open() {
    fail error.conflict("An earlier month is still open.", code: "earlier_month_open")
  }

  if now < closes_at {
    fail error.conflict("That month hasn't ended.", code: "not_ended")
  }

  tx.execute("""
    insert into {accountant.closings()} (month, closes_at, locked_at, locked_by, report)
    values ({month}, {closes_at}, {now}, {accountant.id}, '')
    """)
  var writer = Writer(Heading.of(months.books, scope.month, :locked))
  review.in_pieces(accountant.office(), edit tx, scope, (same, findings) => {
    save(accountant, edit same, month, findings)
    _ = same.insert_all(accountant.report_parts(), writer.add(findings))
  })

  _ = tx.insert_all(accountant.report_parts(), writer.finish())
  tx.execute("delete from {accountant.changed_terms()}")
  Created(Lock { month, closes_at, locked_at: now, locked_by: accountant.id })
}

data NewEntry is Row { shipment_id: Int, for_month: YearMonth, month: YearMonth, amounts: Amounts }

// Saves what later reports need to know of this month's.
fn save(accountant: Accountant, edit tx: Tx, month: YearMonth, findings: Findings) {
  var entries = List<NewEntry>(), listed = List<Listed>(), voids = List<Listed>()
  for item in findings.items {
    match item {
      :entry(entry) => entries.push(NewEntry {
        shipment_id: entry.shipment_id,
        for_month: entry.for_month,
        month,
        amounts: entry.amounts,
      })
      :loss(loss) => listed.push(Listed { loss_id: loss.loss_id, listed_in: month })
      :void(void) => voids.push(Listed { ..void.listed.value, listed_in: month })
      :ownership(_) | :uncertainty(_) => {}
    }
  }

  _ = tx.insert_all(accountant.entries(), entries)
  _ = tx.insert_all(accountant.listed_losses(), listed)
  _ = tx.insert_all(accountant.listed_voids(), voids)
  _ = tx.insert_all(
    accountant.doubts(),
    findings.changed_doubts,
    on_conflict: "(shipment_id, month) do update set undecided = excluded.undecided",
  )

  // This report has all the news of these, so they're settled until there's more.
  tx.execute("delete from {accountant.unsettled()} where shipment_id = any({findings.ended})")
}
