// Loads all that a report needs to know about shipments.
import sql { Row }
import time { YearMonth }
import server/db { Tx }
import server/row
import ./access { Office }
import ./journey { Journey, Quantity, Record, Step }
import ./ledger { Amounts, Goods, Price }
import ./ownership { Terms }
import ./report { Doubt, Listed, Loss, Shipment }

data Stored is Row {
  id: Int,
  reference: Text,
  goods: Text,
  quantity: Quantity,
  unit_cost: Price,
  unit_price: Price?,
  entered_at: Moment,
  bought_at: Step?,
  sold_at: Step?,
}

data RecordOf is Row { shipment_id: Int, record: Record }
data LossOf is Row { shipment_id: Int, loss: Loss, listed_in: YearMonth? }
data VoidOf is Row { shipment_id: Int, loss_id: Int, listed_in: YearMonth? }
data Booked is Row { shipment_id: Int, for_month: YearMonth, amounts: Amounts }

// A report loads this many shipments at a time, so that their records needn't all be in memory.
pub const batch_size = 200

// Call this before loading many batches, so that Postgres looks up each row by an index.
// - It may otherwise read a whole table for each batch, if it last measured that table when it was
//   small, as it was just before a lock began to fill it.
// - A bitmap scan would go over deleted rows again and again, until they're vacuumed.
// - A plan that can't avoid either then looks so costly that it would stop to compile it.
pub fn use_indexes(edit tx: Tx) {
  _ = tx.all<Text>("""
    select set_config(setting, 'off', true) from unnest(array[
      'enable_seqscan', 'enable_bitmapscan', 'enable_hashjoin', 'enable_mergejoin', 'jit']) setting
    """)
}

data Ids is Row { ids: List<Int> }

// The ids of all the shipments that an open month's report can have anything to say about, in
// order.
pub fn to_review(office: Office, edit tx: Tx) -> List<Int> {
  changed = tx.all<Int>("select contract_id from {access.changed_terms(office)}")
  row.required(tx.one<Ids>("""
    select array(
      select shipment_id from {access.unsettled(office)}
      union
      select id from {access.shipments(office)} where purchase_id = any({changed})
      union
      select id from {access.shipments(office)} where sale_id = any({changed})
      order by 1) as ids
    """)).ids
}

// Returns those of the shipments that exist, in order of id.
pub fn load(office: Office, edit tx: Tx, ids: [Int]) -> List<Shipment> {
  contracts = access.contracts(office)
  batch = tx.all<Stored>("""
    select shipment.*,
      (select passes_at from {contracts} where contract.id = shipment.purchase_id) as bought_at,
      (select passes_at from {contracts} where contract.id = shipment.sale_id) as sold_at
    from {access.shipments(office)} where id = any({ids}) order by id
    """)

  standing = access.all_handoffs(office).where("voided_at is null")
  var recorded = Map<Int, List<Record>>()
  for found in tx.all<RecordOf>(
    "select *, false as is_loss from {standing} where shipment_id = any({ids})"
  ) {
    recorded.get_or_insert(found.shipment_id, []).push(found.record)
  }

  // With a join or an `exists`, Postgres would read every listed loss for each batch.
  var unlisted = Map<Int, List<Loss>>()
  for found in tx.all<LossOf>("""
    select shipment_id, id, after as step, true as is_loss, quantity, at, not_before, not_after,
      (select listed_in from {access.listed_losses(office)} where listed_loss.loss_id = loss.id)
    from {access.all_losses(office)} where shipment_id = any({ids}) and voided_at is null
    order by at, id
    """) {
    loss = found.loss
    recorded.get_or_insert(found.shipment_id, []).push(loss.record)
    if found.listed_in is none { unlisted.get_or_insert(found.shipment_id, []).push(loss) }
  }

  var voided = Map<Int, List<Listed>>()
  for found in tx.all<VoidOf>("""
    select shipment_id, id as loss_id,
      (select listed_in from {access.listed_losses(office)} where listed_loss.loss_id = loss.id)
    from {access.all_losses(office)} where shipment_id = any({ids}) and voided_at is not null
      and (select listed_in from {access.listed_voids(office)} where listed_void.loss_id = loss.id)
        is null
    order by id
    """) {
    listed = Listed { loss_id: found.loss_id, listed_in: found.listed_in else continue }
    voided.get_or_insert(found.shipment_id, []).push(listed)
  }

  var booked = Map<Int, Map<YearMonth, Amounts>>()
  totals = tx.all<Booked>("""
    select shipment_id, for_month, sum(inventory) as inventory,
      sum(goods_in_transit) as goods_in_transit, sum(undecided_goods) as undecided_goods,
      sum(transit_losses) as transit_losses, sum(cost_of_sales) as cost_of_sales,
      sum(receivables) as receivables, sum(payables) as payables, sum(revenue) as revenue
    from {access.entries(office)} where shipment_id = any({ids}) group by shipment_id, for_month
    """)
  for total in totals {
    booked.get_or_insert(total.shipment_id, Map()).put(total.for_month, total.amounts)
  }

  var doubted = Map<Int, Map<YearMonth, Int>>()
  for doubt in tx.all<Doubt>(
    "select * from {access.doubts(office)} where shipment_id = any({ids})"
  ) {
    doubted.get_or_insert(doubt.shipment_id, Map()).put(doubt.month, doubt.undecided)
  }

  batch.map(stored => Shipment {
    id: stored.id,
    reference: stored.reference,
    description: stored.goods,
    entered_at: stored.entered_at,
    goods: Goods {
      terms: Terms { bought_at: stored.bought_at, sold_at: stored.sold_at },
      journey: Journey.of_saved(stored.quantity, recorded.swap_remove(stored.id) else []),
      unit_cost: stored.unit_cost,
      unit_price: stored.unit_price else 0,
    },
    booked: booked.swap_remove(stored.id) else Map(),
    doubted: doubted.swap_remove(stored.id) else Map(),
    unlisted: unlisted.swap_remove(stored.id) else [],
    voided: voided.swap_remove(stored.id) else [],
  })
}
