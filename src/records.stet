// Forwarders enter a shipment's records, in the local time of wherever they happened. A record is a
// handoff, or the loss of units on the way. Nothing here knows a shipment's terms, so no reply can
// tell a forwarder whose loss it is.
import error
import format { Flat }
import json { Json }
import sql { Row }
import server/db { Page, Tx }
import server/http { Created, SignedIn }
import server/row
import server/row_ids { Id }
import server/verbs { Verbs }
import ./access { Assignment, Bearer, Forwarder, Handoffs, Losses, Office }
import ./fields { Name, Paging, refusal, zone_refusal }
import ./journey { Journey, Missing, Quantity, Record, Step }
import ./local_time { Occurrence, When }

pub fn add_routes(edit router: http.Router<Bearer>) {
  router.change("POST /shipments/:id/handoffs", add_handoff)
  router.change("DELETE /shipments/:id/handoffs/:handoff_id", void_handoff)
  router.query("GET /shipments/:id/handoffs", list_handoffs)
  router.query("GET /shipments/:id/missing", list_missing)
  router.change("POST /shipments/:id/losses", add_loss)
  router.change("DELETE /shipments/:id/losses/:loss_id", void_loss)
  router.query("GET /shipments/:id/losses", list_losses)
}

// ## The records that count

// A record that isn't voided. Its `id` is a handoff's or a loss's, which are numbered apart.
pub data Standing is Row { shipment_id: Int, id: Int, record: Record }

fn standing(handoffs: sql.Rows<Handoffs>, losses: sql.Rows<Losses>) -> sql.Rows<Standing> {
  """
    select shipment_id, id, step, quantity, at, not_before, not_after, false as is_loss
    from {handoffs} where voided_at is null
    union all
    select shipment_id, id, after, quantity, at, not_before, not_after, true
    from {losses} where voided_at is null
    """
}

pub fn all_standing(office: Office) -> sql.Rows<Standing> {
  standing(access.all_handoffs(office), access.all_losses(office))
}

pub fn of_shipment(edit tx: Tx, rows: sql.Rows<Standing>, shipment_id: Int) -> List<Record> {
  tx.all<Record>("""
    select step, quantity, at, not_before, not_after, is_loss
    from {rows} where shipment_id = {shipment_id}
    """)
}

pub fn check_fit(quantity: Quantity, take recorded: List<Record>) {
  if Journey.of(quantity, recorded) is none {
    fail error.conflict(
      "The handoffs and losses would need more than the shipment's {quantity} units, or have them out of order.",
      code: "contradiction",
    )
  }
}

data MissingRecords is Json { missing: List<Missing> }

fn list_missing(caller: SignedIn<Bearer>, edit tx: Tx, id: Int) -> MissingRecords {
  shipment = error.found(tx.find<Assignment>(access.assignments(caller), id))
  recorded = of_shipment(edit tx, standing(access.handoffs(caller), access.losses(caller)), id)
  MissingRecords { missing: Journey.of_saved(shipment.quantity, recorded).missing() }
}

// ## What's the same for handoffs and losses

// Each new record is checked against all the others.
const max_per_shipment = 3_000

type Moved = Quantity where it >= 1

// What a reply shows, after the record's id and step.
data Saved is Json, Row {
  quantity: Quantity,
  reference: Text,
  local_time: Text,
  zone: Text,
  at: Moment,
  recorded_by: Int,
  recorded_at: Moment,
  voided_by: Int?,
  voided_at: Moment?,
}

// Fails with 400 unless the clocks there have really shown that time, or that day's noon is past.
fn past_time(time: Str, zone: Str, occurrence: Occurrence?) -> When {
  local_time.when(time, zone, occurrence, Clock.now()) catch e {
    fail match e {
      :malformed =>
        refusal("local_time", "must be a date, with or without a time, such as 2027-01-31T23:30")
      :unknown_zone => zone_refusal()
      :skipped => refusal("local_time", "never happened there, since the clocks went forward")
      :ambiguous => refusal("occurrence", "must be first or second, since that time came twice")
      :out_of_range => refusal("local_time", "must be between 1970 and now")
    }
  }
}

// `insert` checks the record's time and its reference, and saves it. If it then doesn't fit with
// the others, the failure rolls it back.
fn add<R>(
  forwarder: Forwarder,
  edit tx: Tx,
  shipment_id: Int,
  insert: fn(edit Tx) -> R fails error.Error,
) -> R {
  shipment = error.found(tx.find<Assignment>(forwarder.shipments(), shipment_id))
  added = insert(edit tx)
  rows = standing(forwarder.handoffs().read_only(), forwarder.losses().read_only())
  recorded = of_shipment(edit tx, rows, shipment_id)
  if recorded.size > max_per_shipment {
    fail error.conflict(
      "A shipment can have {max_per_shipment} handoffs and losses.",
      code: "too_many_handoffs",
    )
  }

  check_fit(shipment.quantity, recorded)
  added
}

// The id of the first standing record with that reference. An earlier build may have saved several.
fn twin_among<T: sql.Named>(
  edit tx: Tx,
  rows: sql.Writable<T, sql.Children>,
  shipment_id: Int,
  reference: Str,
) -> Int? {
  tx.all<Int>("""
    select id from {rows}
    where shipment_id = {shipment_id} and voided_at is null
      and reference_key(reference) = reference_key({reference})
    """)
    .min()
}

// A mistaken record stops counting, but stays in its list. The rest need no check, since
// `journey.the_rest_still_fit`.
fn void<T: sql.Named>(
  forwarder: Forwarder,
  edit tx: Tx,
  rows: sql.Writable<T, sql.Children>,
  shipment_id: Int,
  id: Int,
) {
  tx.must_change("""
    update {rows} set voided_at = now(), voided_by = {forwarder.id}
    where shipment_id = {shipment_id} and id = {id} and voided_at is null
    """)
}

fn list<R: Row + Owned, T: sql.Named>(
  caller: SignedIn<Bearer>,
  edit tx: Tx,
  rows: sql.Rows<T>,
  shipment_id: Int,
  paging: Paging,
) -> Page<R> {
  _ = error.found(tx.find<Assignment>(access.assignments(caller), shipment_id))
  tx.page<R>(rows.where("shipment_id = {shipment_id}"), "id", paging.page())
}

// ## Handoffs

// This and `NewLoss` spell out their fields. With a `Flat` for those that they share, a body that
// has several bad ones wouldn't be refused for the first.
data NewHandoff is Json {
  step: Step,
  quantity: Moved,
  reference: Name,  // This is its document's number, which keeps it from being entered twice.
  local_time: Name,
  zone: Text,
  occurrence: Occurrence? = none,
}

data Handoff is Json, Row { id: Id<Handoffs>, step: Step, saved: Flat<Saved> }

// One document may be of several steps.
fn add_handoff(forwarder: Forwarder, edit tx: Tx, id: Int, new: NewHandoff) -> Created<Handoff> {
  Created(add(forwarder, edit tx, id, same => {
    when = past_time(new.local_time, new.zone, new.occurrence)
    of_step = forwarder.handoffs().where("step = {new.step}")
    if twin_among(edit same, of_step, id, new.reference) is some(twin_id) {
      fail error.conflict("That {new.step} is already handoff {twin_id}.", code: "reference_taken")
    }

    row.required(same.execute_one<Handoff>("""
      insert into {forwarder.handoffs().under_parent(id)}
        (step, quantity, reference, local_time, zone, at, not_before, not_after, recorded_by)
      values ({new.step}, {new.quantity}, {new.reference}, {new.local_time}, {new.zone},
        {when.at}, {when.not_before}, {when.not_after}, {forwarder.id})
      returning *
      """))
  }))
}

fn void_handoff(forwarder: Forwarder, edit tx: Tx, id: Int, handoff_id: Int) {
  void(forwarder, edit tx, forwarder.handoffs(), id, handoff_id)
}

fn list_handoffs(caller: SignedIn<Bearer>, edit tx: Tx, id: Int, paging: Paging) -> Page<Handoff> {
  list(caller, edit tx, access.handoffs(caller), id, paging)
}

// ## Losses

// The last step that the lost units went through.
type LastStep = pickup | loading
LastStep is Json
LastStep is Row

data NewLoss is Json {
  after: LastStep,
  quantity: Moved,
  reference: Name,
  local_time: Name,  // This is when the loss was found.
  zone: Text,
  occurrence: Occurrence? = none,
}

data Loss is Json, Row { id: Id<Losses>, after: LastStep, saved: Flat<Saved> }

fn add_loss(forwarder: Forwarder, edit tx: Tx, id: Int, new: NewLoss) -> Created<Loss> {
  Created(add(forwarder, edit tx, id, same => {
    when = past_time(new.local_time, new.zone, new.occurrence)
    if twin_among(edit same, forwarder.losses(), id, new.reference) is some(twin_id) {
      fail error.conflict("That's already loss {twin_id}.", code: "reference_taken")
    }

    row.required(same.execute_one<Loss>("""
      insert into {forwarder.losses().under_parent(id)}
        (after, quantity, reference, local_time, zone, at, not_before, not_after, recorded_by)
      values ({new.after}, {new.quantity}, {new.reference}, {new.local_time}, {new.zone},
        {when.at}, {when.not_before}, {when.not_after}, {forwarder.id})
      returning *
      """))
  }))
}

fn void_loss(forwarder: Forwarder, edit tx: Tx, id: Int, loss_id: Int) {
  void(forwarder, edit tx, forwarder.losses(), id, loss_id)
}

fn list_losses(caller: SignedIn<Bearer>, edit tx: Tx, id: Int, paging: Paging) -> Page<Loss> {
  list(caller, edit tx, access.losses(caller), id, paging)
}
