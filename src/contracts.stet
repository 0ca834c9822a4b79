// Buyers record the handoff at which each contract passes ownership.
import error
import json { Json }
import sql { Row }
import server/db { Page, Tx }
import server/http { Created }
import server/row_ids { Id }
import server/verbs { Verbs }
import ./access { Buyer, Contracts, Office }
import ./fields { Name, Paging }
import ./journey { Step }

pub fn add_routes(edit router: http.Router<Text>) {
  router.change("POST /contracts", add_contract)
  router.read("GET /contracts", list_contracts)
  router.read("GET /contracts/:id", show_contract)
}

pub type Kind = purchase | sale
pub Kind is Json
pub Kind is Row

data NewContract is Json { reference: Name, kind: Kind, counterparty: Name, passes_at: Step }

pub data Contract is Json, Row {
  id: Id<Contracts>,
  reference: Text,
  kind: Kind,
  counterparty: Text,
  passes_at: Step,
}

fn add_contract(buyer: Buyer, edit tx: Tx, new: NewContract) -> Created<Contract> {
  added = tx.execute_one<Contract>("""
    insert into {buyer.contracts()} (reference, kind, counterparty, passes_at)
    values ({new.reference}, {new.kind}, {new.counterparty}, {new.passes_at})
    on conflict (reference) do nothing returning *
    """)
  Created(added else fail error.conflict("A contract has that reference.", code: "reference_taken"))
}

fn list_contracts(office: Office, paging: Paging) -> Page<Contract> {
  db.page<Contract>(access.contracts(office), "id", paging.page())
}

fn show_contract(office: Office, id: Int) -> Contract {
  error.found(db.find<Contract>(access.contracts(office), id))
}
