// Limits the codes that a contact is sent at one address. It's counted in the database, so that it
// holds across all copies of the server.
import server/db { Tx }
import server/row
import ./access
import ./rules { Contact }

const max_codes_per_hour = 5

// Counts a code, or returns false if they've had their fill at this address in the last hour.
pub fn spend(edit tx: Tx, contact: Contact) -> Bool {
  requests = access.code_requests()
  tx.execute("delete from {requests} where requested_at <= now() - {1h}")
  sent = row.required(tx.one<Int>("""
    select count(*) from {requests} where contact_id = {contact.id} and email = {contact.email}
    """))
  if sent >= max_codes_per_hour { return false }
  tx.execute("""
    insert into {requests} (contact_id, email, requested_at) values ({contact.id}, {contact.email}, now())
    """)
  true
}
