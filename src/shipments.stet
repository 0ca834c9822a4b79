// Buyers put goods under their contracts, and give each shipment to a forwarder.
import error
import format
import json { Json }
import sql { Row }
import server/db { Page, Tx }
import server/http { Created, SignedIn }
import server/row
import server/row_ids { Id }
import server/verbs { Verbs }
import ./access { Assignment, Bearer, Buyer, Office, Shipments }
import ./contracts { Contract, Kind }
import ./fields { Name, Paging, refusal }
import ./journey { Quantity, Step }
import ./ledger { Price }
import ./ownership
import ./records

pub fn add_routes(edit router: http.Router<Bearer>) {
  router.change("POST /shipments", add_shipment)
  router.change("PATCH /shipments/:id", correct_shipment)
  router.read("GET /shipments", list_shipments)
  router.read("GET /shipments/:id", show_shipment)
  router.read("GET /assignments", list_assignments)
}

// What a buyer says about a shipment. It's bought, sold or both.
data Details is Json, Row {
  reference: Name,
  goods: Name,
  quantity: Quantity,
  unit_cost: Price,
  purchase_id: Int? = none,
  sale_id: Int? = none,
  unit_price: Price? = none,
  forwarder_id: Int,
}

data Shipment is Json, Row { id: Id<Shipments>, details: format.Flat<Details> }

fn passes_at(buyer: Buyer, edit tx: Tx, contract_id: Int?, kind: Kind) -> Step? {
  contract = tx.find<Contract>(buyer.contracts(), try contract_id)
  if contract is some(found) and found.kind == kind { return found.passes_at }
  fail refusal("{kind}_id", "must be the id of a {kind} contract")
}

fn is_within_max_value(price: Price, quantity: Quantity) -> Bool {
  quantity == 0 or price <= ledger.max_value.div(quantity, :down)
}

fn check_details(buyer: Buyer, edit tx: Tx, details: Details) {
  bought_at = passes_at(buyer, edit tx, details.purchase_id, :purchase)
  sold_at = passes_at(buyer, edit tx, details.sale_id, :sale)
  if not ownership.can_pass(bought_at, sold_at) {
    fail error.bad_request(
      "A shipment needs a purchase or a sale, and can't be sold before it's bought."
    )
  }

  if (details.unit_price is none) != (sold_at is none) {
    fail refusal("unit_price", "is needed with a sale, and only then")
  }

  if not is_within_max_value(max(details.unit_cost, details.unit_price else 0), details.quantity) {
    fail error.bad_request("A shipment can't be worth more than 1,000,000,000,000.")
  }

  if tx.one<Int>("select id from {buyer.forwarders()} where id = {details.forwarder_id}") is none {
    fail refusal("forwarder_id", "must be the id of a forwarder's account")
  }
}

// `own_id` is that of the shipment that's being corrected, which can't clash with itself.
fn check_reference(buyer: Buyer, edit tx: Tx, reference: Str, own_id: Int? = none) {
  holders = tx.all<Int>(
    "select id from {buyer.shipments()} where reference_key(reference) = reference_key({reference})"
  )
  if holders.any(id => id != own_id) {
    fail error.conflict("A shipment has that reference.", code: "reference_taken")
  }
}

fn add_shipment(buyer: Buyer, edit tx: Tx, new: Details) -> Created<Shipment> {
  check_details(buyer, edit tx, new)
  check_reference(buyer, edit tx, new.reference)
  Created(row.required(tx.execute_one<Shipment>("""
    insert into {buyer.shipments()}
      (reference, goods, quantity, unit_cost, purchase_id, sale_id, unit_price, forwarder_id)
    values ({new.reference}, {new.goods}, {new.quantity}, {new.unit_cost}, {new.purchase_id},
      {new.sale_id}, {new.unit_price}, {new.forwarder_id})
    returning *
    """)))
}

// A correction applies to the shipment's whole history, so it may adjust locked months.
fn correct_shipment(buyer: Buyer, edit tx: Tx, id: Int, patch: http.Patch<Details>) -> Shipment {
  current = error.found(tx.find<Shipment>(buyer.shipments(), id))
  details = patch.applied_to(current.details.value)
  check_details(buyer, edit tx, details)
  recorded = records.of_shipment(edit tx, records.all_standing(buyer.office()), id)
  records.check_fit(details.quantity, recorded)
  if details.reference != current.details.value.reference {
    check_reference(buyer, edit tx, details.reference, id)
  }

  corrected = Shipment { id: current.id, details: format.Flat(details) }
  tx.save(buyer.shipments(), current, corrected)
  corrected
}

fn list_shipments(office: Office, paging: Paging) -> Page<Shipment> {
  db.page<Shipment>(access.shipments(office), "id", paging.page())
}

fn show_shipment(office: Office, id: Int) -> Shipment {
  error.found(db.find<Shipment>(access.shipments(office), id))
}

fn list_assignments(caller: SignedIn<Bearer>, paging: Paging) -> Page<Assignment> {
  db.page<Assignment>(access.assignments(caller), "id", paging.page())
}
