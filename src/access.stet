// Who is calling, and which rows they may reach. A statement takes each table from one of these
// functions, so a handler can't forget the rule.

import error
import json { Json }
import keys
import sql { Row }
import server/auth
import server/db { Tx }
import server/http { SignedIn, Staff }
import server/row
import server/row_ids
import server/tables
import server/verbs
import ./journey { Quantity }

// ## Callers

// In order of rank, since the library knows a role by its number.
pub type Role = forwarder | buyer | accountant | admin
pub Role is Json
pub Role is Row

// The first migration adds this account. It signs in by ADMIN_TOKEN alone, since the database
// refuses it a stored token.
pub const admin_id = 1

// Who has signed in. `token_hash` is none for ADMIN_TOKEN, which can't end while the server runs.
pub type Bearer { account_id: Int, token_hash: [u8; 32]? }

fn name_of(bearer: Bearer) -> Text { "{bearer.account_id}" }

data TokenOwner is Row { id: Int, role: Role }

// The admin's token is a setting. Every other is stored, as its hash.
pub fn sign_in(request: http.SignInRequest, admin_token: keys.Key) -> auth.SignIn<Bearer> {
  proof = auth.verify_key("ADMIN_TOKEN", request.bearer(), admin_token) catch e {
    return auth.key_unavailable(e)
  }

  if proof is not none {
    admin = Bearer { account_id: admin_id, token_hash: none }
    return auth.by_proof_lookup_with_id(proof, _ => :found(admin, Int(Role.admin)), name_of)
  }

  auth.by_hash_with_id(request.bearer(), find_bearer, name_of)
}

fn find_bearer(take hash: [u8; 32]) -> auth.LookupResult<Bearer> {
  owner = Accounts.whole().find_by_token<TokenOwner>("token_hash", hash) else return :unknown
  :found(Bearer { account_id: owner.id, token_hash: hash }, Int(owner.role))
}

// Anyone who works for the company, which is everyone but the forwarders. They may read everything.
pub check Office {}

pub Office is verbs.Caller<Bearer> {
  checks = ["office"]
  role = Int(Role.buyer)
  fn admit(take _by: SignedIn<Bearer>, _given: (), edit _tx: verbs.NoDatabase) -> Office {
    Office {}
  }
}

// ## Writers
// Each is only admitted once it's their turn, which lasts until their transaction ends. So what a
// handler has checked stays true until it commits. Serializable transactions would do that too, but
// a steady flow of handoffs could then keep a month from ever being locked.

type WriteTurn {}
WriteTurn is tables.Shared { name = "write_turn" }

fn take_turn(edit tx: Tx) {
  _ = row.required(tx.one<Int>("select id from {WriteTurn.rows()} for update"))
}

// Returns the id of the caller's account.
fn admit_writer(by: SignedIn<Bearer>, role: Role, edit tx: Tx) -> Int {
  if by.role != Int(role) { fail error.forbidden("That's only for the {role} role.") }
  take_turn(edit tx)

  // Their token may have been replaced since they signed in. From here on it can't be, since the
  // admin takes turns too.
  if by.id.token_hash is some(hash)
      and tx.one<Int>("select id from {Accounts.rows()} where token_hash = {hash}") is none {
    fail error.new(401, "That token has ended.")
  }

  by.id.account_id
}

pub check Admin {}

pub Admin is verbs.Caller<Bearer> {
  checks = ["admin"]
  fn admit(take by: Staff<Bearer>, _given: (), edit tx: Tx) -> Admin {
    _ = admit_writer(http.caller_of_staff(by), :admin, edit tx)
    Admin {}
  }
}

pub check Buyer { pub id: Int }

pub Buyer is verbs.Caller<Bearer> {
  checks = ["buyer"]
  fn admit(take by: SignedIn<Bearer>, _given: (), edit tx: Tx) -> Buyer {
    Buyer { id: admit_writer(by, :buyer, edit tx) }
  }
}

pub fn Buyer.office(self) -> Office { Office {} }

pub check Forwarder { pub id: Int }

pub Forwarder is verbs.Caller<Bearer> {
  checks = ["forwarder"]
  fn admit(take by: SignedIn<Bearer>, _given: (), edit tx: Tx) -> Forwarder {
    Forwarder { id: admit_writer(by, :forwarder, edit tx) }
  }
}

pub check Accountant { pub id: Int }

pub Accountant is verbs.Caller<Bearer> {
  checks = ["accountant"]
  fn admit(take by: SignedIn<Bearer>, _given: (), edit tx: Tx) -> Accountant {
    Accountant { id: admit_writer(by, :accountant, edit tx) }
  }
}

pub fn Accountant.office(self) -> Office { Office {} }

// The server itself, before it serves anyone.
pub check Upgrade {}

pub fn upgrade_turn(edit tx: Tx) -> Upgrade {
  take_turn(edit tx)
  Upgrade {}
}

pub fn Upgrade.office(self) -> Office { Office {} }

// ## Tables

pub type Accounts {}

Accounts is tables.Shared { name = "account" }

pub fn Admin.accounts(self) -> sql.Writable<Accounts, sql.Everyone> { Accounts.rows() }

pub data Account is Json, Row { id: Int, name: Text, role: Role }

pub fn accounts(_: Office) -> sql.Rows<Account> { "select id, name, role from {Accounts.rows()}" }

pub fn Buyer.forwarders(self) -> sql.Rows<Account> {
  "select id, name, role from {Accounts.rows()} where role = 'forwarder'"
}

pub type Contracts {}

Contracts is tables.Shared {
  name = "contract"
  fixed = ["kind"]
}

// A change that replies with a row's text needs the row's `Id`.
pub Contracts is row_ids.Table {
  Key = Int
  fn column() -> row_ids.Column { Contracts.whole().ids_in("id") }
}

pub fn contracts(_: Office) -> sql.Rows<Contracts> { Contracts.rows().read_only() }

pub fn Buyer.contracts(self) -> sql.Writable<Contracts, sql.Everyone> { Contracts.rows() }

pub type Shipments {}
Shipments is tables.Shared { name = "shipment" }

pub Shipments is row_ids.Table {
  Key = Int
  fn column() -> row_ids.Column { Shipments.whole().ids_in("id") }
}

pub fn shipments(_: Office) -> sql.Rows<Shipments> { Shipments.rows().read_only() }

pub fn Buyer.shipments(self) -> sql.Writable<Shipments, sql.Everyone> { Shipments.rows() }

// All that a forwarder may know of a shipment.
pub data Assignment is Json, Row { id: Int, reference: Text, goods: Text, quantity: Quantity }

fn shipments_of(forwarder_id: Int) -> sql.Writable<Shipments, sql.Everyone> {
  Shipments.rows().where("forwarder_id = {forwarder_id}")
}

// A forwarder's own shipments, or all of them for the office.
fn visible_shipments(caller: SignedIn<Bearer>) -> sql.Writable<Shipments, sql.Everyone> {
  if caller.role == Int(Role.forwarder) {
    shipments_of(caller.id.account_id)
  } else {
    Shipments.rows()
  }
}

pub fn assignments(caller: SignedIn<Bearer>) -> sql.Rows<Assignment> {
  "select id, reference, goods, quantity from {visible_shipments(caller)}"
}

pub fn Forwarder.shipments(self) -> sql.Rows<Assignment> {
  "select id, reference, goods, quantity from {shipments_of(@id)}"
}

pub type Handoffs {}

Handoffs is tables.OfParent {
  Parent = Shipments
  name = "handoff"
  parent_column = "shipment_id"
}

pub Handoffs is row_ids.Table {
  Key = Int
  fn column() -> row_ids.Column { Handoffs.whole(Shipments.whole()).ids_in("id") }
}

pub fn handoffs(caller: SignedIn<Bearer>) -> sql.Rows<Handoffs> {
  Handoffs.under(visible_shipments(caller).as_parents()).readable()
}

pub fn all_handoffs(_: Office) -> sql.Rows<Handoffs> {
  Handoffs.under(Shipments.rows().as_parents()).readable()
}

pub fn Forwarder.handoffs(self) -> sql.Writable<Handoffs, sql.Children> {
  Handoffs.under(shipments_of(@id).as_parents()).writable()
}

pub type Losses {}

Losses is tables.OfParent {
  Parent = Shipments
  name = "loss"
  parent_column = "shipment_id"
}

pub Losses is row_ids.Table {
  Key = Int
  fn column() -> row_ids.Column { Losses.whole(Shipments.whole()).ids_in("id") }
}

pub fn losses(caller: SignedIn<Bearer>) -> sql.Rows<Losses> {
  Losses.under(visible_shipments(caller).as_parents()).readable()
}

pub fn all_losses(_: Office) -> sql.Rows<Losses> {
  Losses.under(Shipments.rows().as_parents()).readable()
}

pub fn Forwarder.losses(self) -> sql.Writable<Losses, sql.Children> {
  Losses.under(shipments_of(@id).as_parents()).writable()
}

pub type BooksTable {}
BooksTable is tables.Shared { name = "books" }

pub fn books(_: Office) -> sql.Rows<BooksTable> { BooksTable.rows().read_only() }

pub fn Accountant.books(self) -> sql.Writable<BooksTable, sql.Everyone> { BooksTable.rows() }

pub type Closings {}
Closings is tables.Shared { name = "closing" }

pub fn closings(_: Office) -> sql.Rows<Closings> { Closings.rows().read_only() }

pub fn Accountant.closings(self) -> sql.Writable<Closings, sql.Everyone> { Closings.rows() }

pub type ReportParts {}
ReportParts is tables.Shared { name = "report_part" }

pub fn report_parts(_: Office) -> sql.Rows<ReportParts> { ReportParts.rows().read_only() }

pub fn Accountant.report_parts(self) -> sql.Writable<ReportParts, sql.Everyone> {
  ReportParts.rows()
}

pub type Entries {}
Entries is tables.Shared { name = "entry" }

pub fn entries(_: Office) -> sql.Rows<Entries> { Entries.rows().read_only() }

pub fn Accountant.entries(self) -> sql.Writable<Entries, sql.Everyone> { Entries.rows() }

pub type Doubts {}
Doubts is tables.Shared { name = "doubt" }

pub fn doubts(_: Office) -> sql.Rows<Doubts> { Doubts.rows().read_only() }

pub fn Accountant.doubts(self) -> sql.Writable<Doubts, sql.Everyone> { Doubts.rows() }

pub type ListedLosses {}
ListedLosses is tables.Shared { name = "listed_loss" }

pub fn listed_losses(_: Office) -> sql.Rows<ListedLosses> { ListedLosses.rows().read_only() }

pub fn Accountant.listed_losses(self) -> sql.Writable<ListedLosses, sql.Everyone> {
  ListedLosses.rows()
}

pub type ListedVoids {}
ListedVoids is tables.Shared { name = "listed_void" }

pub fn listed_voids(_: Office) -> sql.Rows<ListedVoids> { ListedVoids.rows().read_only() }

pub fn Accountant.listed_voids(self) -> sql.Writable<ListedVoids, sql.Everyone> {
  ListedVoids.rows()
}

pub type Unsettled {}
Unsettled is tables.Shared { name = "unsettled" }

pub fn unsettled(_: Office) -> sql.Rows<Unsettled> { Unsettled.rows().read_only() }

pub fn Accountant.unsettled(self) -> sql.Writable<Unsettled, sql.Everyone> { Unsettled.rows() }

pub fn Upgrade.unsettled(self) -> sql.Writable<Unsettled, sql.Everyone> { Unsettled.rows() }

pub type ChangedTerms {}
ChangedTerms is tables.Shared { name = "changed_terms" }

pub fn changed_terms(_: Office) -> sql.Rows<ChangedTerms> { ChangedTerms.rows().read_only() }

pub fn Accountant.changed_terms(self) -> sql.Writable<ChangedTerms, sql.Everyone> {
  ChangedTerms.rows()
}

pub type UpgradeProgress {}
UpgradeProgress is tables.Shared { name = "upgrade_progress" }

pub fn is_upgrading() -> Bool {
  db.one<Int>("select after_id from {UpgradeProgress.rows()}") is not none
}

pub fn Upgrade.progress(self) -> sql.Writable<UpgradeProgress, sql.Everyone> {
  UpgradeProgress.rows()
}
