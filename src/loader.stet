// Loads all that a report needs to know about shipments.
import sql { Row }
import time { YearMonth }
import server/db { Tx }
import ./access { Office }
import ./journey { Journey, Quantity, Record, Step }
import ./ledger { Amounts, Goods, Price }
import ./ownership { Terms }
import ./records { Standing }
import ./report { Doubt, Listed, Loss, Shipment }

// A report loads this many shipments at a time, so that their records needn't all be in memory.
pub const batch_size = 200

// Call this before loading many batches, so that Postgres looks up each row by an index.
// - It may otherwise read a whole table for each batch, if it last measured that table when it was
//   small, as it was just before a lock began to fill it.
// - A bitmap scan would go over deleted rows again and again, until they're vacuumed.
// - A plan that can't avoid either then looks so costly that it would stop to compile it.
pub fn use_indexes(edit tx: Tx) {
  _ = tx.all<Text>("""
    select set_config(setting, 'off', true) from unnest(array[
      'enable_seqscan', 'enable_bitmapscan', 'enable_hashjoin', 'enable_mergejoin', 'jit']) setting
    """)
}

// Returns those of the shipments that exist, in order of id.
pub fn load(office: Office, edit tx: Tx, ids: [Int]) -> List<Shipment> {
  batch = load_stored(office, edit tx, ids)
  standing = load_standing(office, edit tx, ids)
  var recorded = records_among(standing)
  var unlisted = load_unlisted_losses(office, edit tx, standing)
  var voided = load_unlisted_voids(office, edit tx, ids)
  var booked = load_booked(office, edit tx, ids)
  var doubted = load_doubted(office, edit tx, ids)
  batch.map(stored => Shipment {
    ..stored.with_records(recorded.swap_remove(stored.id) else []),
    booked: booked.swap_remove(stored.id) else Map(),
    doubted: doubted.swap_remove(stored.id) else Map(),
    unlisted: unlisted.swap_remove(stored.id) else [],
    voided: voided.swap_remove(stored.id) else [],
  })
}

// This leaves out what the locked reports have said of it, which has no bearing on its owners.
pub fn load_for_owners(office: Office, edit tx: Tx, id: Int) -> Shipment? {
  found = load_stored(office, edit tx, [id])
  stored = try found.first()
  stored.with_records(records.of_shipment(edit tx, records.all_standing(office), id))
}

data Stored is Row {
  id: Int,
  reference: Text,
  goods: Text,
  quantity: Quantity,
  unit_cost: Price,
  unit_price: Price?,
  entered_at: Moment,
  bought_at: Step?,
  sold_at: Step?,
}

fn Stored.with_records(self, take recorded: List<Record>) -> Shipment {
  Shipment {
    id: @id,
    reference: @reference,
    description: @goods,
    entered_at: @entered_at,
    goods: Goods {
      terms: Terms { bought_at: @bought_at, sold_at: @sold_at },
      journey: Journey.of_saved(@quantity, recorded),
      unit_cost: @unit_cost,
      unit_price: @unit_price else 0,
    },
  }
}

fn load_stored(office: Office, edit tx: Tx, ids: [Int]) -> List<Stored> {
  contracts = access.contracts(office)
  tx.all<Stored>("""
    select shipment.*,
      (select passes_at from {contracts} where contract.id = shipment.purchase_id) as bought_at,
      (select passes_at from {contracts} where contract.id = shipment.sale_id) as sold_at
    from {access.shipments(office)} where id = any({ids}) order by id
    """)
}

fn load_standing(office: Office, edit tx: Tx, ids: [Int]) -> List<Standing> {
  tx.all<Standing>("select * from {records.all_standing(office)} where shipment_id = any({ids})")
}

// Each function from here on fills one of a `Shipment`'s fields. They leave out a shipment that has
// nothing for it.
type ByShipment<T> = Map<Int, T>

fn records_among(standing: [Standing]) -> ByShipment<List<Record>> {
  var recorded = ByShipment<List<Record>>()
  for found in standing {
    recorded.get_or_insert(found.shipment_id, []).push(found.record)
  }

  recorded
}

// They're in the order that a report lists them.
fn load_unlisted_losses(
  office: Office,
  edit tx: Tx,
  standing: [Standing],
) -> ByShipment<List<Loss>> {
  losses = standing.filter(found => found.record.is_loss)
  if losses.is_empty() { return Map() }

  loss_ids = losses.map(found => found.id)
  listed = Set.of(
    tx.all<Int>(
      "select loss_id from {access.listed_losses(office)} where loss_id = any({loss_ids})"
    )
  )

  var unlisted = ByShipment<List<Loss>>()
  for found in losses {
    if listed.has(found.id) { continue }
    unlisted.get_or_insert(found.shipment_id, []).push(Loss { id: found.id, record: found.record })
  }

  for _, edit of_shipment in unlisted {
    of_shipment.sort_by(loss => (loss.record.when.at, loss.id))
  }

  unlisted
}

data VoidOf is Row { shipment_id: Int, loss_id: Int, listed_in: YearMonth? }

// A void needs no listing if its loss never had one. With a join or an `exists`, Postgres would
// read every listed loss for each batch.
fn load_unlisted_voids(office: Office, edit tx: Tx, ids: [Int]) -> ByShipment<List<Listed>> {
  rows = tx.all<VoidOf>("""
    select shipment_id, id as loss_id,
      (select listed_in from {access.listed_losses(office)} where listed_loss.loss_id = loss.id)
    from {access.all_losses(office)} where shipment_id = any({ids}) and voided_at is not null
      and (select listed_in from {access.listed_voids(office)} where listed_void.loss_id = loss.id)
        is null
    order by id
    """)
  var voided = ByShipment<List<Listed>>()
  for found in rows {
    listed = Listed { loss_id: found.loss_id, listed_in: found.listed_in else continue }
    voided.get_or_insert(found.shipment_id, []).push(listed)
  }

  voided
}

data Booked is Row { shipment_id: Int, for_month: YearMonth, amounts: Amounts }

fn load_booked(office: Office, edit tx: Tx, ids: [Int]) -> ByShipment<Map<YearMonth, Amounts>> {
  totals = tx.all<Booked>("""
    select shipment_id, for_month, sum(inventory) as inventory,
      sum(goods_in_transit) as goods_in_transit, sum(undecided_goods) as undecided_goods,
      sum(transit_losses) as transit_losses, sum(cost_of_sales) as cost_of_sales,
      sum(receivables) as receivables, sum(payables) as payables, sum(revenue) as revenue
    from {access.entries(office)} where shipment_id = any({ids}) group by shipment_id, for_month
    """)
  var booked = ByShipment<Map<YearMonth, Amounts>>()
  for total in totals {
    booked.get_or_insert(total.shipment_id, Map()).put(total.for_month, total.amounts)
  }

  booked
}

fn load_doubted(office: Office, edit tx: Tx, ids: [Int]) -> ByShipment<Map<YearMonth, Int>> {
  doubts = tx.all<Doubt>("select * from {access.doubts(office)} where shipment_id = any({ids})")
  var doubted = ByShipment<Map<YearMonth, Int>>()
  for doubt in doubts {
    doubted.get_or_insert(doubt.shipment_id, Map()).put(doubt.month, doubt.undecided)
  }

  doubted
}
