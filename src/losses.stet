// Forwarders enter the units that went missing on the way. Nothing here knows a shipment's terms,
// so no reply can tell them whose loss it is.
import error
import json { Json }
import sql { Row }
import server/db { Page, Tx }
import server/http { Created, SignedIn }
import server/row
import server/row_ids { Id }
import server/verbs { Verbs }
import ./access { Assignment, Bearer, Forwarder, Losses }
import ./fields { Name, Paging }
import ./handoffs { Moved }
import ./journey { Quantity }
import ./local_time { Occurrence }

pub fn add_routes(edit router: http.Router<Bearer>) {
  router.change("POST /shipments/:id/losses", add_loss)
  router.change("DELETE /shipments/:id/losses/:loss_id", void_loss)
  router.query("GET /shipments/:id/losses", list_losses)
}

// The last step that the lost units went through.
type LastStep = pickup | loading
LastStep is Json
LastStep is Row

data NewLoss is Json {
  after: LastStep,
  quantity: Moved,
  reference: Name,
  local_time: Name,  // This is when the loss was found.
  zone: Text,
  occurrence: Occurrence? = none,
}

data Recorded is Json, Row {
  id: Id<Losses>,
  after: LastStep,
  quantity: Quantity,
  reference: Text,
  local_time: Text,
  zone: Text,
  at: Moment,
  recorded_by: Int,
  recorded_at: Moment,
  voided_by: Int?,
  voided_at: Moment?,
}

fn add_loss(forwarder: Forwarder, edit tx: Tx, id: Int, new: NewLoss) -> Created<Recorded> {
  shipment = error.found(tx.find<Assignment>(forwarder.shipments(), id))
  when = handoffs.past_time(new.local_time, new.zone, new.occurrence, Clock.now())
  twin = tx.one<Int>("""
    select id from {forwarder.losses()}
    where shipment_id = {id} and voided_at is null
      and reference_key(reference) = reference_key({new.reference})
    """)
  if twin is some(twin_id) {
    fail error.conflict("That's already loss {twin_id}.", code: "reference_taken")
  }

  added = row.required(tx.execute_one<Recorded>("""
    insert into {forwarder.losses().under_parent(id)}
      (after, quantity, reference, local_time, zone, at, not_before, not_after, recorded_by)
    values ({new.after}, {new.quantity}, {new.reference}, {new.local_time}, {new.zone}, {when.at},
      {when.not_before}, {when.not_after}, {forwarder.id})
    returning *
    """))
  handoffs.check_added(forwarder, edit tx, shipment)
  Created(added)
}

// As with a handoff, it stays in the list, and the rest need no check.
fn void_loss(forwarder: Forwarder, edit tx: Tx, id: Int, loss_id: Int) {
  tx.must_change("""
    update {forwarder.losses()} set voided_at = now(), voided_by = {forwarder.id}
    where shipment_id = {id} and id = {loss_id} and voided_at is null
    """)
}

fn list_losses(caller: SignedIn<Bearer>, edit tx: Tx, id: Int, paging: Paging) -> Page<Recorded> {
  _ = error.found(tx.find<Assignment>(access.assignments(caller), id))
  tx.page<Recorded>(access.losses(caller).where("shipment_id = {id}"), "id", paging.page())
}
