// Buyers record the handoff at which each contract passes ownership.
import error
import json { Json }
import sql { Row }
import server/db { Page, Tx }
import server/http { Created }
import server/row
import server/row_ids { Id }
import server/verbs { Verbs }
import ./access { Bearer, Buyer, Contracts, Office }
import ./fields { Name, Paging }
import ./journey { Step }
import ./ownership

pub fn add_routes(edit router: http.Router<Bearer>) {
  router.change("POST /contracts", add_contract)
  router.change("PATCH /contracts/:id", correct_contract)
  router.read("GET /contracts", list_contracts)
  router.read("GET /contracts/:id", show_contract)
}

pub type Kind = purchase | sale
pub Kind is Json
pub Kind is Row

data NewContract is Json { reference: Name, kind: Kind, counterparty: Name, passes_at: Step }

pub data Contract is Json, Row {
  id: Id<Contracts>,
  reference: Text,
  kind: Kind,
  counterparty: Text,
  passes_at: Step,
}

// `own_id` is that of the contract that's being corrected, which can't clash with itself.
fn check_reference(buyer: Buyer, edit tx: Tx, reference: Str, own_id: Int? = none) {
  holders = tx.all<Int>(
    "select id from {buyer.contracts()} where reference_key(reference) = reference_key({reference})"
  )
  if holders.any(id => id != own_id) {
    fail error.conflict("A contract has that reference.", code: "reference_taken")
  }
}

fn add_contract(buyer: Buyer, edit tx: Tx, new: NewContract) -> Created<Contract> {
  check_reference(buyer, edit tx, new.reference)
  Created(row.required(tx.execute_one<Contract>("""
    insert into {buyer.contracts()} (reference, kind, counterparty, passes_at)
    values ({new.reference}, {new.kind}, {new.counterparty}, {new.passes_at})
    returning *
    """)))
}

data Correction is Json, Row { reference: Name, counterparty: Name, passes_at: Step }
data Resale is Row { bought_at: Step, sold_at: Step }

// A correction applies to all of the contract's shipments, so it may adjust locked months.
fn correct_contract(buyer: Buyer, edit tx: Tx, id: Int, patch: http.Patch<Correction>) -> Contract {
  contracts = buyer.contracts()
  current = error.found(tx.one<Correction>("select * from {contracts} where id = {id}"))
  new = patch.applied_to(current)
  if new.reference != current.reference { check_reference(buyer, edit tx, new.reference, id) }
  corrected = row.required(tx.execute_one<Contract>("""
    update {contracts}
    set reference = {new.reference}, counterparty = {new.counterparty}, passes_at = {new.passes_at}
    where id = {id} returning *
    """))

  resales = tx.all<Resale>("""
    select distinct purchase.passes_at as bought_at, sale.passes_at as sold_at
    from {buyer.shipments()}
      join {contracts} purchase on purchase.id = shipment.purchase_id
      join {contracts} sale on sale.id = shipment.sale_id
    where shipment.purchase_id = {id} or shipment.sale_id = {id}
    """)
  if not resales.all(resale => ownership.can_pass(resale.bought_at, resale.sold_at)) {
    fail error.conflict("A shipment would be sold before it's bought.", code: "contradiction")
  }

  corrected
}

fn list_contracts(office: Office, paging: Paging) -> Page<Contract> {
  db.page<Contract>(access.contracts(office), "id", paging.page())
}

fn show_contract(office: Office, id: Int) -> Contract {
  error.found(db.find<Contract>(access.contracts(office), id))
}
