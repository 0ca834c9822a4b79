// Who is calling, and which rows they may reach. A statement takes each table from one of these
// functions, so a handler can't forget the rule.

import error
import json { Json }
import keys
import sql { Row }
import server/auth
import server/db { Tx }
import server/http { SignedIn, Staff }
import server/row
import server/row_ids
import server/tables
import server/verbs
import ./journey { Quantity }

// ## Callers

// In order of rank, since the library knows a role by its number.
pub type Role = forwarder | buyer | accountant | admin
pub Role is Json
pub Role is Row

// The first migration adds this account.
const admin_id: Str = "1"

data TokenOwner is Row { id: Int, role: Role }

// The admin's token is a setting. Every other is stored, as its hash.
pub fn sign_in(request: http.SignInRequest, admin_token: keys.Key) -> auth.SignIn<Text> {
  proof = auth.verify_key("ADMIN_TOKEN", request.bearer(), admin_token) catch e {
    return auth.key_unavailable(e)
  }

  if proof is not none {
    return auth.by_proof_lookup(proof, _ => :found(copy admin_id, Int(Role.admin)))
  }

  auth.by_hash(request.bearer(), hash => {
    owner = Accounts.whole().find_by_token<TokenOwner>("token_hash", hash) else return :unknown
    :found("{owner.id}", Int(owner.role))
  })
}

fn account_id(caller: SignedIn<Text>) -> Int {
  caller.id.to_int() else panic("sign_in gives an account's id")
}

// Anyone who works for the company, which is everyone but the forwarders. They may read everything.
pub check Office {}

pub Office is verbs.Caller<Text> {
  checks = ["office"]
  role = Int(Role.buyer)
  fn admit(take _by: SignedIn<Text>, _given: (), edit _tx: verbs.NoDatabase) -> Office { Office {} }
}

// ## Writers
// Each is only admitted once it's their turn, which lasts until their transaction ends. So what a
// handler has checked stays true until it commits. Serializable transactions would do that too, but
// a steady flow of handoffs could then keep a month from ever being locked.

type WriteTurn {}
WriteTurn is tables.Shared { name = "write_turn" }

// Returns the id of the caller's account.
fn admit_writer(by: SignedIn<Text>, role: Role, edit tx: Tx) -> Int {
  if by.role != Int(role) { fail error.forbidden("That's only for the {role} role.") }
  _ = row.required(tx.one<Int>("select id from {WriteTurn.rows()} for update"))
  account_id(by)
}

pub check Buyer { pub id: Int }

pub Buyer is verbs.Caller<Text> {
  checks = ["buyer"]
  fn admit(take by: SignedIn<Text>, _given: (), edit tx: Tx) -> Buyer {
    Buyer { id: admit_writer(by, :buyer, edit tx) }
  }
}

pub fn Buyer.office(self) -> Office { Office {} }

pub check Forwarder { pub id: Int }

pub Forwarder is verbs.Caller<Text> {
  checks = ["forwarder"]
  fn admit(take by: SignedIn<Text>, _given: (), edit tx: Tx) -> Forwarder {
    Forwarder { id: admit_writer(by, :forwarder, edit tx) }
  }
}

pub check Accountant { pub id: Int }

pub Accountant is verbs.Caller<Text> {
  checks = ["accountant"]
  fn admit(take by: SignedIn<Text>, _given: (), edit tx: Tx) -> Accountant {
    Accountant { id: admit_writer(by, :accountant, edit tx) }
  }
}

pub fn Accountant.office(self) -> Office { Office {} }

// ## Tables

pub type Accounts {}

Accounts is tables.Shared { name = "account" }

pub fn accounts_for_admin(admin: Staff<Text>) -> sql.Writable<Accounts, sql.Everyone> {
  Accounts.whole().for_staff(admin)
}

pub data Account is Json, Row { id: Int, name: Text, role: Role }

pub fn accounts(_: Office) -> sql.Rows<Account> { "select id, name, role from {Accounts.rows()}" }

pub fn Buyer.forwarders(self) -> sql.Rows<Account> {
  "select id, name, role from {Accounts.rows()} where role = 'forwarder'"
}

pub type Contracts {}

Contracts is tables.Shared {
  name = "contract"
  fixed = ["kind"]
}

// A change that replies with a row's text needs the row's `Id`.
pub Contracts is row_ids.Table {
  Key = Int
  fn column() -> row_ids.Column { Contracts.whole().ids_in("id") }
}

pub fn contracts(_: Office) -> sql.Rows<Contracts> { Contracts.rows().read_only() }

pub fn Buyer.contracts(self) -> sql.Writable<Contracts, sql.Everyone> { Contracts.rows() }

pub type Shipments {}
Shipments is tables.Shared { name = "shipment" }

pub Shipments is row_ids.Table {
  Key = Int
  fn column() -> row_ids.Column { Shipments.whole().ids_in("id") }
}

pub fn shipments(_: Office) -> sql.Rows<Shipments> { Shipments.rows().read_only() }

pub fn Buyer.shipments(self) -> sql.Writable<Shipments, sql.Everyone> { Shipments.rows() }

// All that a forwarder may know of a shipment.
pub data Assignment is Json, Row { id: Int, reference: Text, goods: Text, quantity: Quantity }

fn shipments_of(forwarder_id: Int) -> sql.Writable<Shipments, sql.Everyone> {
  Shipments.rows().where("forwarder_id = {forwarder_id}")
}

// A forwarder's own shipments, or all of them for the office.
fn visible_shipments(caller: SignedIn<Text>) -> sql.Writable<Shipments, sql.Everyone> {
  if caller.role == Int(Role.forwarder) {
    shipments_of(account_id(caller))
  } else {
    Shipments.rows()
  }
}

pub fn assignments(caller: SignedIn<Text>) -> sql.Rows<Assignment> {
  "select id, reference, goods, quantity from {visible_shipments(caller)}"
}

pub fn Forwarder.shipments(self) -> sql.Rows<Assignment> {
  "select id, reference, goods, quantity from {shipments_of(@id)}"
}

pub type Handoffs {}

Handoffs is tables.OfParent {
  Parent = Shipments
  name = "handoff"
  parent_column = "shipment_id"
}

pub Handoffs is row_ids.Table {
  Key = Int
  fn column() -> row_ids.Column { Handoffs.whole(Shipments.whole()).ids_in("id") }
}

pub fn handoffs(caller: SignedIn<Text>) -> sql.Rows<Handoffs> {
  Handoffs.under(visible_shipments(caller).as_parents()).readable()
}

pub fn all_handoffs(_: Office) -> sql.Rows<Handoffs> {
  Handoffs.under(Shipments.rows().as_parents()).readable()
}

pub fn Forwarder.handoffs(self) -> sql.Writable<Handoffs, sql.Children> {
  Handoffs.under(shipments_of(@id).as_parents()).writable()
}

pub type BooksTable {}
BooksTable is tables.Shared { name = "books" }

pub fn books(_: Office) -> sql.Rows<BooksTable> { BooksTable.rows().read_only() }

pub fn Accountant.books(self) -> sql.Writable<BooksTable, sql.Everyone> { BooksTable.rows() }

pub type Closings {}
Closings is tables.Shared { name = "closing" }

pub fn closings(_: Office) -> sql.Rows<Closings> { Closings.rows().read_only() }

pub fn Accountant.closings(self) -> sql.Writable<Closings, sql.Everyone> { Closings.rows() }

pub type Entries {}
Entries is tables.Shared { name = "entry" }

pub fn entries(_: Office) -> sql.Rows<Entries> { Entries.rows().read_only() }

pub fn Accountant.entries(self) -> sql.Writable<Entries, sql.Everyone> { Entries.rows() }

pub type Doubts {}
Doubts is tables.Shared { name = "doubt" }

pub fn doubts(_: Office) -> sql.Rows<Doubts> { Doubts.rows().read_only() }

pub fn Accountant.doubts(self) -> sql.Writable<Doubts, sql.Everyone> { Doubts.rows() }
