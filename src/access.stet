// Who is calling, and which rows they may reach. A statement takes each table from one of these
// functions, so a handler can't forget whose rows they are.

import error
import json { Json }
import keys
import sql { Row }
import server/auth
import server/db { Tx }
import server/http { SignedIn }
import server/rate
import server/row_ids { Id }
import server/tables
import server/verbs
import ./rules

// ## Callers

// In order of rank, since the library knows a role by its number. A contact belongs to a tenant,
// and the others work for the data center.
pub type Role = contact | technician | staff
pub Role is Json
pub Role is Row

// A migration adds this account, which is staff.
const admin_id = 1

data TokenOwner is Row { id: Int, role: Role }

// Whose token a request came with. The admin's has no hash, since it can't be replaced while the
// server runs.
pub type Session { account_id: Int, token_hash: rules.TokenHash? }

fn Session.account(self) -> Text { "{@account_id}" }

// The admin's token is a setting. Every other is stored, as its hash.
pub fn sign_in(request: http.SignInRequest, admin_token: keys.Key) -> auth.SignIn<Session> {
  proof = auth.verify_key("ADMIN_TOKEN", request.bearer(), admin_token) catch e {
    return auth.key_unavailable(e)
  }

  if proof is not none {
    return auth.by_proof_lookup_with_id(
      proof,
      _ => :found(Session { account_id: admin_id, token_hash: none }, Int(Role.staff)),
      session => session.account(),
    )
  }

  auth.by_hash_with_id(
    request.bearer(),
    hash => {
      owner = Accounts.whole().find_by_token<TokenOwner>("token_hash", hash) else return :unknown
      :found(Session { account_id: owner.id, token_hash: hash }, Int(owner.role))
    },
    session => session.account(),
  )
}

// Returns the caller's account's id. Their token may have been replaced since they were signed in,
// so each kind of caller asks this in the request's own transaction.
fn require_current(edit tx: Tx, session: Session) -> Int {
  hash = session.token_hash else return session.account_id
  tx.one<Int>("select id from {Accounts.rows()} where token_hash = {hash}")
    else fail error.new(401, code: "token_replaced")
}

const contact_writes = rate.Rate { name: "a contact's writes", n: 1000, per: 1h }

// One of a tenant's people, as they are in the request's own transaction, and the hash of the
// token that they're calling with.
pub check AsContact { pub readonly contact: rules.Contact, pub readonly token: rules.TokenHash }

pub AsContact is verbs.Caller<Session> {
  checks = ["contact"]

  // Requests are kept for good, so this limits how fast one contact can fill the database.
  fn enter(by: SignedIn<Session>, request: http.Request) {
    if request.may_write() { rate.enforce(contact_writes, by.id.account()) }
  }

  fn admit(take by: SignedIn<Session>, _given: (), edit tx: Tx) -> AsContact {
    contact = calling_contact(edit tx, require_current(edit tx, by.id))
    AsContact { contact, token: by.id.token_hash else panic("the admin isn't a contact") }
  }
}

// A technician, or staff.
pub check Technician { pub readonly id: Int }

pub Technician is verbs.Caller<Session> {
  checks = ["technician"]
  role = Int(Role.technician)
  fn admit(take by: SignedIn<Session>, _given: (), edit tx: Tx) -> Technician {
    Technician { id: require_current(edit tx, by.id) }
  }
}

pub check Staff { pub readonly id: Int }

pub Staff is verbs.Caller<Session> {
  checks = ["staff"]
  fn admit(take by: http.Staff<Session>, _given: (), edit tx: Tx) -> Staff {
    Staff { id: require_current(edit tx, by.id) }
  }
}

type Side = tenant(Int) | technician | staff

// Anyone who's signed in. A contact reaches their tenant's rows, and the others reach everyone's.
pub check User { side: Side }

pub User is verbs.Caller<Session> {
  checks = []
  fn admit(take by: SignedIn<Session>, _given: (), edit tx: Tx) -> User {
    id = require_current(edit tx, by.id)
    if by.role == Int(Role.staff) { return User { side: :staff } }
    if by.role == Int(Role.technician) { return User { side: :technician } }
    User { side: :tenant(calling_contact(edit tx, id).tenant_id) }
  }
}

// Fails with 403 if the caller's account isn't a contact's.
fn calling_contact(edit tx: Tx, id: Int) -> rules.Contact {
  tx.find<rules.Contact>(Contacts.rows(), id)
    else fail error.forbidden("only a tenant's contact may do that")
}

// ## Accounts

pub type Accounts {}

Accounts is tables.Shared {
  name = "account"
  fixed = ["role"]
}

pub Accounts is row_ids.Table {
  Key = Int
  fn column() -> row_ids.Column { Accounts.whole().ids_in("id") }
}

pub fn accounts_for_staff(_: Staff) -> sql.Writable<Accounts, sql.Everyone> { Accounts.rows() }

// ## Tenants

pub type Tenants {}
Tenants is tables.Shared { name = "tenant" }

pub Tenants is row_ids.Table {
  Key = Int
  fn column() -> row_ids.Column { Tenants.whole().ids_in("id") }
}

pub fn tenants_for_staff(_: Staff) -> sql.Writable<Tenants, sql.Everyone> { Tenants.rows() }

// Anyone who's signed in may know who the tenants are.
pub fn tenants() -> sql.Rows<Tenants> { Tenants.rows().read_only() }

pub fn require_tenant(edit tx: Tx, id: Int) {
  if tx.one<Int>("select id from {tenants()} where id = {id}") is none {
    fail error.not_found("there's no such tenant")
  }
}

// ## Contacts

pub type Contacts {}

Contacts is tables.Shared {
  name = "contact"
  fixed = ["id", "tenant_id"]
}

pub fn contacts_for_staff(_: Staff) -> sql.Writable<Contacts, sql.Everyone> { Contacts.rows() }

pub fn contacts_for_technician(_: Technician) -> sql.Rows<Contacts> { Contacts.rows().read_only() }

pub fn own_contact(me: AsContact) -> sql.Writable<Contacts, sql.Everyone> {
  Contacts.rows().where("id = {me.contact.id}")
}

pub data Issuer is Row { id: Int }

// The contacts who have confirmed their address, and with the token that they have now.
pub fn issuers() -> sql.Rows<Issuer> {
  """
    select contact.id from {Contacts.rows()} join {Accounts.rows()} on account.id = contact.id
    where contact.is_confirmed and contact.confirmed_with = account.token_hash
    """
}

// What anyone who's signed in may know of a contact, which leaves out their address.
pub data DirectoryEntry is Json, Row { id: Int, name: Text, tenant_id: Int }

pub fn directory() -> sql.Rows<DirectoryEntry> {
  """
    select contact.id, account.name, contact.tenant_id
    from {Contacts.rows()} join {Accounts.rows()} on account.id = contact.id
    """
}

// ## Codes

pub type CodeRequests {}
CodeRequests is tables.Shared { name = "code_request" }

// Everyone's, to clear out the old ones. package.stet lets only codes.stet call it.
pub fn code_requests() -> sql.Writable<CodeRequests, sql.Everyone> { CodeRequests.rows() }

pub type Codes {}
Codes is tables.Shared { name = "code" }

// Everyone's, since a code is made with no caller. package.stet lets only codes.stet call it.
pub fn codes() -> sql.Writable<Codes, sql.Everyone> { Codes.rows() }

// ## Ports

pub type Ports {}

Ports is tables.Shared {
  name = "port"
  fixed = ["id", "label"]
}

pub Ports is row_ids.Table {
  Key = Int
  fn column() -> row_ids.Column { Ports.whole().ids_in("id") }
}

pub fn ports_for_staff(_: Staff) -> sql.Writable<Ports, sql.Everyone> { Ports.rows() }

pub fn visible_ports(user: User) -> sql.Rows<Ports> {
  match user.side {
    :tenant(id) => ports_of(id)
    :technician | :staff => Ports.rows().read_only()
  }
}

pub fn own_ports(me: AsContact) -> sql.Rows<Ports> { ports_of(me.contact.tenant_id) }

fn ports_of(tenant_id: Int) -> sql.Rows<Ports> {
  Ports.rows().where("tenant_id = {tenant_id}").read_only()
}

// Everyone's, to label the two ends of a cross-connect. package.stet lets only details.stet call
// it.
pub fn ports_for_details() -> sql.Rows<Ports> { Ports.rows().read_only() }

// ## Cross-connects

pub type CrossConnects {}

CrossConnects is tables.Shared {
  name = "cross_connect"
  fixed = ["a_tenant_id", "a_port_id", "z_tenant_id", "z_contact_id"]
}

pub CrossConnects is row_ids.Table {
  Key = Int
  fn column() -> row_ids.Column { CrossConnects.whole().ids_in("id") }
}

pub type CrossConnectRows = sql.Writable<CrossConnects, sql.Everyone>

fn cross_connects_of(tenant_id: Int) -> CrossConnectRows {
  CrossConnects.rows().where_any(["a_tenant_id = {tenant_id}", "z_tenant_id = {tenant_id}"])
}

// Those that have the contact's tenant on either side.
pub fn own_cross_connects(me: AsContact) -> CrossConnectRows {
  cross_connects_of(me.contact.tenant_id)
}

pub fn visible_cross_connects(user: User) -> sql.Rows<CrossConnects> {
  match user.side {
    :tenant(id) => cross_connects_of(id).read_only()
    :technician | :staff => CrossConnects.rows().read_only()
  }
}

pub fn cancelable_cross_connects(user: User) -> CrossConnectRows {
  match user.side {
    :tenant(id) => cross_connects_of(id)
    :staff => CrossConnects.rows()
    :technician => fail error.forbidden("a technician can't cancel a cross-connect")
  }
}

// Whose side the user is on, if it's one of their `cancelable_cross_connects`.
pub fn canceler(user: User, cross_connect: rules.CrossConnect) -> rules.Canceler {
  match user.side {
    :tenant(id) => if id == cross_connect.z_tenant_id { :z_side } else { :a_side }
    :staff => :staff
    :technician => panic("a technician has nothing to cancel")
  }
}

pub fn cross_connects_for_technician(_: Technician) -> CrossConnectRows { CrossConnects.rows() }
pub fn cross_connects_for_staff(_: Staff) -> CrossConnectRows { CrossConnects.rows() }

// Everyone's, with no caller. package.stet lets only lapses.stet call this.
pub fn cross_connects_for_lapses() -> CrossConnectRows { CrossConnects.rows() }

// ## Notices

pub type Notices {}
Notices is tables.Shared { name = "notice" }

pub fn own_notices(me: AsContact) -> sql.Rows<Notices> { notices_of(me.contact.id) }

fn notices_of(contact_id: Int) -> sql.Rows<Notices> {
  Notices.rows().where("contact_id = {contact_id}").read_only()
}

// A contact has an inbox from their first notice on, under their own id.
pub type Inboxes {}
Inboxes is tables.Shared { name = "inbox" }

// Everyone's, since a change tells both sides. package.stet lets only notices.stet call these.
pub fn all_notices() -> sql.Writable<Notices, sql.Everyone> { Notices.rows() }
pub fn inboxes_for_notices() -> sql.Writable<Inboxes, sql.Everyone> { Inboxes.rows() }

// ## Mail
// These have no caller. package.stet lets only notice_mail.stet call them.

pub type Outboxes {}
Outboxes is tables.Shared { name = "outbox" }

pub type BareMails {}
BareMails is tables.Shared { name = "bare_mail" }

pub fn bare_mails() -> sql.Writable<BareMails, sql.Everyone> { BareMails.rows() }
pub fn outboxes() -> sql.Writable<Outboxes, sql.Everyone> { Outboxes.rows() }
pub fn inboxes_for_mail() -> sql.Rows<Inboxes> { Inboxes.rows().read_only() }
pub fn contacts_for_mail() -> sql.Rows<Contacts> { Contacts.rows().read_only() }

pub fn notices_for_mail(contact_id: Int) -> sql.Rows<Notices> { notices_of(contact_id) }

// Those that the contact requested, or is named in.
pub fn cross_connects_for_mail(contact_id: Int) -> sql.Rows<CrossConnects> {
  CrossConnects.rows().where("{contact_id} in (requested_by, z_contact_id)").read_only()
}
