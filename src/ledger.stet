// Reads the rows that decisions rest on, and saves what was decided.
import error
import sql
import server/db { Tx }
import server/row
import ./access { AsContact, Contacts, CrossConnectRows }
import ./rules { Contact, CrossConnect, Port }

// ## Cross-connects

// Fails with 404 if it isn't one of `rows`.
pub fn find(edit tx: Tx, rows: CrossConnectRows, id: Int) -> CrossConnect {
  error.found(tx.find<CrossConnect>(rows, id))
}

pub fn add(edit tx: Tx, me: AsContact, a_port: Port, z_tenant_id: Int, z_contact_id: Int) -> Int {
  row.required(tx.execute_one<Int>("""
    insert into {access.own_cross_connects(me)}
      (a_tenant_id, a_port_id, requested_by, z_tenant_id, z_contact_id)
    values ({a_port.tenant_id}, {a_port.id}, {me.contact.id}, {z_tenant_id}, {z_contact_id})
    returning id
    """))
}

// Writes the fields that differ.
pub fn save(edit tx: Tx, rows: CrossConnectRows, was: CrossConnect, new: CrossConnect) {
  tx.save(rows, was, new)
}

// ## Contacts

pub type ContactRows = sql.Writable<Contacts, sql.Everyone>

// Fails with 404 if they aren't one of `rows`.
pub fn find_contact(edit tx: Tx, rows: sql.Rows<Contacts>, id: Int) -> Contact {
  error.found(tx.find<Contact>(rows, id))
}

pub fn add_contact(edit tx: Tx, rows: ContactRows, new: Contact) { tx.insert(rows, new) }

// Writes the fields that differ.
pub fn save_contact(edit tx: Tx, rows: ContactRows, was: Contact, new: Contact) {
  tx.save(rows, was, new)
}
