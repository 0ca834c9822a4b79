// An earlier build didn't note which shipments had news. So an upgrade begins with all of them
// unsettled, and has to work out which of them no open month has anything to say about.
import server/db { Tx }
import ./access { Upgrade }
import ./calendar { Calendar }
import ./loader

// It goes on from where it stopped, and copies that start together share the work.
pub fn finish() {
  while access.is_upgrading() {
    db.transaction(tx => settle_some(access.upgrade_turn(edit tx), edit tx))
  }
}

const shipments_at_once = 5_000

fn settle_some(upgrade: Upgrade, edit tx: Tx) {
  after_id = tx.one<Int>("select after_id from {upgrade.progress()}") else return
  loader.use_indexes(edit tx)
  ids = tx.all<Int>("""
    select shipment_id from {upgrade.unsettled()}
    where shipment_id > {after_id} order by shipment_id limit {shipments_at_once}
    """)
  last_id = ids.last() else return tx.execute("delete from {upgrade.progress()}")

  scope = Calendar.load(upgrade.office(), edit tx).next_open_scope()
  var settled = List<Int>()
  for batch in ids.chunks(loader.batch_size) {
    for shipment in loader.load(upgrade.office(), edit tx, batch) {
      if shipment.is_settled(scope) { settled.push(shipment.id) }
    }
  }

  tx.execute("delete from {upgrade.unsettled()} where shipment_id = any({settled})")
  tx.execute("update {upgrade.progress()} set after_id = {last_id}")
}
