// Goes over the shipments for an open month's report. Its rows become its bytes in four steps:
// 1. `to_review` picks the shipments, and loader.stet loads them in batches.
// 2. report.stet works out the `Findings` for each.
// 3. parts.stet writes those as pieces of the report's JSON.
// 4. drafts.stet sends the pieces, or locks.stet saves them for locked_reports.stet to send.
import error
import sql { Row }
import server/db { Tx }
import server/row
import ./access { Office }
import ./loader
import ./report { Findings, Scope }

const items_at_once = 2_000

// Calls `use` with the findings for a few shipments at a time, in order of id.
pub fn in_pieces(
  office: Office,
  edit tx: Tx,
  scope: Scope,
  use: fn(edit Tx, Findings) fails error.Error,
) {
  loader.use_indexes(edit tx)
  var findings = Findings {}
  for batch in to_review(office, edit tx).chunks(loader.batch_size) {
    for shipment in loader.load(office, edit tx, batch) {
      findings.add(shipment, scope)
      if findings.size() >= items_at_once { use(edit tx, replace(edit findings, Findings {})) }
    }
  }

  use(edit tx, findings)
}

data Ids is Row { ids: List<Int> }

// The ids of all the shipments that an open month's report can have anything to say about, in
// order.
fn to_review(office: Office, edit tx: Tx) -> List<Int> {
  changed = tx.all<Int>("select contract_id from {access.changed_terms(office)}")
  row.required(tx.one<Ids>("""
    select array(
      select shipment_id from {access.unsettled(office)}
      union
      select id from {access.shipments(office)} where purchase_id = any({changed})
      union
      select id from {access.shipments(office)} where sale_id = any({changed})
      order by 1) as ids
    """)).ids
}
