// Reads the rows that decisions rest on, and saves what was decided. Nothing else writes a
// cross-connect or a contact, or changes a port, so this is also where each change of status gets
// its notices.
//
// Work on thousands of letters isn't serializable (locking.stet), so it locks what it reads. A
// `lock_` function holds what it returns until the commit, and a `find_` one locks nothing. To keep
// clear of deadlocks, take locks in this order:
// 1. A contact, with lock_contact or lock_caller.
// 2. Work orders by age, with lock_expired or lock_work_orders, as notices.tell_of_expiring does.
// 3. Inboxes by id, with notices.lock_inboxes, or by making notices.
import error
import sql
import server/db { Tx }
import server/row
import ./access { AsContact, Contacts, CrossConnectRows, CrossConnects, Staff }
import ./notices
import ./rules { Canceler, Contact, CrossConnect, LapseReason, Port }

// ## Cross-connects

// Fails with 404 if it isn't one of `rows`.
pub fn find(edit tx: Tx, rows: CrossConnectRows, id: Int) -> CrossConnect {
  error.found(tx.find<CrossConnect>(rows, id))
}

// The active cross-connect that one of the contact's own ports is part of, on either side.
pub fn find_holder(edit tx: Tx, me: AsContact, port: Port) -> CrossConnect? {
  holder_among(edit tx, access.own_cross_connects(me), port)
}

// The same, for anyone's port.
pub fn find_any_holder(edit tx: Tx, staff: Staff, port: Port) -> CrossConnect? {
  holder_among(edit tx, access.cross_connects_for_staff(staff), port)
}

fn holder_among(edit tx: Tx, rows: CrossConnectRows, port: Port) -> CrossConnect? {
  tx.one<CrossConnect>(
    "select * from {rows} where is_active and (a_port_id = {port.id} or z_port_id = {port.id})"
  )
}

// CrossConnect.has_expired, for the statements that have too many rows to ask it. Whatever reads a
// status has to allow for these, since the nightly check may be almost a day away.
pub fn has_expired() -> sql.Fragment<CrossConnects> {
  "(status = 'approved' and issued_at <= now() - {rules.letter_lifetime})"
}

// None that these two return can be installed, canceled or lapsed meanwhile.
pub fn lock_expired(edit tx: Tx, rows: CrossConnectRows, limit: Int) -> List<CrossConnect> {
  tx.all<CrossConnect>("""
    select * from {rows} where {has_expired()} order by issued_at, id limit {limit} for no key update
    """)
}

pub fn lock_work_orders(
  edit tx: Tx,
  rows: CrossConnectRows,
  contact_id: Int,
) -> List<CrossConnect> {
  tx.all<CrossConnect>("""
    select * from {rows} where status = 'approved' and z_contact_id = {contact_id}
    order by issued_at, id for no key update
    """)
}

spec fn told_once_of(ids: [Int]) -> Bool {
  notices.tell_of_change.calls.size == 1 and notices.tell_of_change(_, _, ids) returned _
}

pub fn add(edit tx: Tx, me: AsContact, a_port: Port, z_tenant_id: Int, z_contact_id: Int) -> Int {
  claim if succeeds { told_once_of([result]) }

  rows = access.own_cross_connects(me)
  id = row.required(tx.execute_one<Int>("""
    insert into {rows}
      (a_tenant_id, a_port_id, requested_by, z_tenant_id, z_contact_id)
    values ({a_port.tenant_id}, {a_port.id}, {me.contact.id}, {z_tenant_id}, {z_contact_id})
    returning id
    """))
  notices.tell_of_change(edit tx, rows.read_only(), [id])
  id
}

// Writes the fields that differ, of which the status is always one.
pub fn save(
  edit tx: Tx,
  rows: CrossConnectRows,
  was: CrossConnect,
  new: CrossConnect,
  canceled_by: Canceler? = none,
) {
  claim if succeeds { told_once_of([was.id]) }

  tx.save(rows, was, new)
  notices.tell_of_change(edit tx, rows.read_only(), [was.id], canceled_by)
}

// This takes them all at once, since there may be thousands.
pub fn lapse(edit tx: Tx, rows: CrossConnectRows, orders: [CrossConnect], reason: LapseReason) {
  claim if succeeds and not orders.is_empty() { told_once_of(orders.map(order => order.id)) }

  if orders.is_empty() { return }
  ids = orders.map(order => order.id)
  tx.execute("""
    update {rows}
    set status = 'lapsed', lapse_reason = {reason}, ended_at = least(now(), issued_at + {rules.letter_lifetime})
    where id = any({ids})
    """)
  notices.tell_of_change(edit tx, rows.read_only(), ids)
}

// ## Ports

// Another tenant's port gets 404, as if it didn't exist. A proof can't see that the statement
// leaves those out, so this tests it again.
pub fn find_own_port(edit tx: Tx, me: AsContact, id: Int) -> Port {
  claim if succeeds { result.tenant_id == me.contact.tenant_id }

  match tx.find<Port>(access.own_ports(me), id) {
    some(port) if port.tenant_id == me.contact.tenant_id => port
    else => fail error.not_found("you have no such port")
  }
}

pub fn find_any_port(edit tx: Tx, staff: Staff, id: Int) -> Port {
  tx.find<Port>(access.ports_for_staff(staff), id) else fail error.not_found("there's no such port")
}

pub fn hand_over_port(edit tx: Tx, staff: Staff, port: Port, tenant_id: Int) {
  tx.save(access.ports_for_staff(staff), port, Port { ..port, tenant_id })
}

// ## Contacts

pub type ContactRows = sql.Writable<Contacts, sql.Everyone>

// Fails with 404 if they aren't one of `rows`.
pub fn find_contact(edit tx: Tx, rows: sql.Rows<Contacts>, id: Int) -> Contact {
  error.found(tx.find<Contact>(rows, id))
}

// The same, and they stay locked. So issuing a letter, confirming a code and changing the address
// take turns.
pub fn lock_contact(edit tx: Tx, rows: ContactRows, id: Int) -> Contact {
  error.found(tx.find_for_update<Contact>(rows, id))
}

// A proof can't tell when `me` was admitted, so whatever rests on their address reads it again.
pub fn lock_caller(edit tx: Tx, me: AsContact) -> Contact {
  lock_contact(edit tx, access.own_contact(me), me.contact.id)
}

pub fn add_contact(edit tx: Tx, rows: ContactRows, new: Contact) { tx.insert(rows, new) }

// Writes the fields that differ.
pub fn save_contact(edit tx: Tx, rows: ContactRows, was: Contact, new: Contact) {
  tx.save(rows, was, new)
  notices.cue_mail(edit tx, was.id)
}
