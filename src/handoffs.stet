// Forwarders enter pickups, loadings and deliveries, in the local time of wherever they happened.
import error
import json { Json }
import sql { Row }
import server/db { Page, Tx }
import server/http { Created, SignedIn }
import server/row
import server/row_ids { Id }
import server/verbs { Verbs }
import ./access { Assignment, Bearer, Forwarder, Handoffs, Losses }
import ./fields { Name, Paging, refusal, zone_refusal }
import ./journey { Journey, Missing, Quantity, Record, Step }
import ./local_time { Occurrence, When }

pub fn add_routes(edit router: http.Router<Bearer>) {
  router.change("POST /shipments/:id/handoffs", add_handoff)
  router.change("DELETE /shipments/:id/handoffs/:handoff_id", void_handoff)
  router.query("GET /shipments/:id/handoffs", list_handoffs)
  router.query("GET /shipments/:id/missing", list_missing)
}

// This counts handoffs and losses, since each new one is checked against all the others.
const max_per_shipment = 3_000

pub type Moved = Quantity where it >= 1

data NewHandoff is Json {
  step: Step,
  quantity: Moved,
  reference: Name,  // This is its document's number, which keeps it from being entered twice.
  local_time: Name,
  zone: Text,
  occurrence: Occurrence? = none,
}

data Recorded is Json, Row {
  id: Id<Handoffs>,
  step: Step,
  quantity: Quantity,
  reference: Text,
  local_time: Text,
  zone: Text,
  at: Moment,
  recorded_by: Int,
  recorded_at: Moment,
  voided_by: Int?,
  voided_at: Moment?,
}

// A shipment's handoffs and losses that aren't voided.
pub fn records_of(
  edit tx: Tx,
  handoffs: sql.Rows<Handoffs>,
  losses: sql.Rows<Losses>,
  shipment_id: Int,
) -> List<Record> {
  tx.all<Record>("""
    select step, quantity, at, false as is_loss, not_before, not_after
    from {handoffs} where shipment_id = {shipment_id} and voided_at is null
    union all
    select after, quantity, at, true, not_before, not_after
    from {losses} where shipment_id = {shipment_id} and voided_at is null
    """)
}

// Fails with 400 unless the clocks there have really shown that time, or that day's noon is past.
pub fn past_time(time: Str, zone: Str, occurrence: Occurrence?, now: Moment) -> When {
  local_time.when(time, zone, occurrence, now) catch e {
    fail match e {
      :malformed =>
        refusal("local_time", "must be a date, with or without a time, such as 2027-01-31T23:30")
      :unknown_zone => zone_refusal()
      :skipped => refusal("local_time", "never happened there, since the clocks went forward")
      :ambiguous => refusal("occurrence", "must be first or second, since that time came twice")
      :out_of_range => refusal("local_time", "must be between 1970 and now")
    }
  }
}

fn add_handoff(forwarder: Forwarder, edit tx: Tx, id: Int, new: NewHandoff) -> Created<Recorded> {
  shipment = error.found(tx.find<Assignment>(forwarder.shipments(), id))
  when = past_time(new.local_time, new.zone, new.occurrence, Clock.now())
  twins = tx.all<Int>("""
    select id from {forwarder.handoffs()}
    where shipment_id = {id} and step = {new.step} and voided_at is null
      and reference_key(reference) = reference_key({new.reference})
    """)
  if twins.min() is some(twin_id) {
    fail error.conflict("That {new.step} is already handoff {twin_id}.", code: "reference_taken")
  }

  added = row.required(tx.execute_one<Recorded>("""
    insert into {forwarder.handoffs().under_parent(id)}
      (step, quantity, reference, local_time, zone, at, not_before, not_after, recorded_by)
    values ({new.step}, {new.quantity}, {new.reference}, {new.local_time}, {new.zone}, {when.at},
      {when.not_before}, {when.not_after}, {forwarder.id})
    returning *
    """))
  check_added(forwarder, edit tx, shipment)
  Created(added)
}

// Call this once a handoff or a loss has been inserted, which a failure rolls back.
pub fn check_added(forwarder: Forwarder, edit tx: Tx, shipment: Assignment) {
  recorded = records_of(
    edit tx,
    forwarder.handoffs().read_only(),
    forwarder.losses().read_only(),
    shipment.id,
  )
  if recorded.size > max_per_shipment {
    fail error.conflict(
      "A shipment can have {max_per_shipment} handoffs and losses.",
      code: "too_many_handoffs",
    )
  }

  check_fit(shipment.quantity, recorded)
}

pub fn check_fit(quantity: Quantity, take recorded: List<Record>) {
  if Journey.of(quantity, recorded) is none {
    fail error.conflict(
      "The handoffs and losses would need more than the shipment's {quantity} units, or have them out of order.",
      code: "contradiction",
    )
  }
}

// A mistaken handoff stops counting, but stays in the list. The rest need no check, since
// `journey.the_rest_still_fit`.
fn void_handoff(forwarder: Forwarder, edit tx: Tx, id: Int, handoff_id: Int) {
  tx.must_change("""
    update {forwarder.handoffs()} set voided_at = now(), voided_by = {forwarder.id}
    where shipment_id = {id} and id = {handoff_id} and voided_at is null
    """)
}

fn list_handoffs(caller: SignedIn<Bearer>, edit tx: Tx, id: Int, paging: Paging) -> Page<Recorded> {
  _ = error.found(tx.find<Assignment>(access.assignments(caller), id))
  tx.page<Recorded>(access.handoffs(caller).where("shipment_id = {id}"), "id", paging.page())
}

data MissingRecords is Json { missing: List<Missing> }

fn list_missing(caller: SignedIn<Bearer>, edit tx: Tx, id: Int) -> MissingRecords {
  shipment = error.found(tx.find<Assignment>(access.assignments(caller), id))
  recorded = records_of(edit tx, access.handoffs(caller), access.losses(caller), id)
  MissingRecords { missing: Journey.of_saved(shipment.quantity, recorded).missing() }
}
