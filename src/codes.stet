// The codes that confirm an address. Each belongs to the contact who asked for it, at the address
// that it was sent to. server/email_codes doesn't fit, since its codes belong to the address alone.
import error
import sha256
import sql { Row }
import server/db { Tx }
import server/jobs_sql
import ./access
import ./rules { Contact }

pub const lifetime = 1h

// A job's owner is a contact's id, and its value is their address when they asked.
pub data CodeMails {}
pub CodeMails is jobs_sql.Queue<Text> { name = "code mails" }

pub fn queue_mail(edit tx: Tx, contact: Contact) {
  CodeMails {}.add(edit tx, "{contact.id}", contact.email)
}

// Twelve of these make 60 bits, so guesses need no limit. None is easily taken for another.
const letters = "abcdefghijkmnpqrstuvwxyz23456789"

// Returns a code such as "k7qm-2x9d-ht4b". Only its hash is stored.
pub fn add(edit tx: Tx, contact_id: Int, email: Str) -> Text {
  var code = ""
  for at, byte in Random.bytes(12) {
    if at is 4 | 8 { code.push('-') }
    code.push(letters[Int(byte) % letters.size])
  }

  tx.execute("delete from {access.codes()} where expires_at <= now()")
  tx.execute("""
    insert into {access.codes()} (hash, contact_id, email, expires_at)
    values ({hash_of(code)}, {contact_id}, {email}, now() + {lifetime})
    """)
  code
}

// Case, spaces and hyphens don't matter.
fn hash_of(typed: Str) -> [u8; 32] {
  sha256.sha256(typed.lower_ascii().bytes.filter(byte => byte != '-' and not byte.is_space()))
}

pub data Asker is Row { contact_id: Int, email: Text }

// Whose the code is, unless it has expired or been ended.
pub fn find(edit tx: Tx, typed: Str) -> Asker? {
  tx.one<Asker>(
    "select * from {access.codes()} where hash = {hash_of(typed)} and expires_at > now()"
  )
}

// Those that are still waiting for the relay end too.
pub fn end_all(edit tx: Tx, contact_id: Int) {
  CodeMails {}.remove_for(edit tx, "{contact_id}")
  tx.execute("delete from {access.codes()} where contact_id = {contact_id}")
}

// It's inline so that the proofs of main.stet's claims look inside it.
pub inline fn use_up(edit tx: Tx, contact: Contact, typed: Str) {
  if find(edit tx, typed) != some(Asker { contact_id: contact.id, email: contact.email }) {
    fail error.new(403, code: "bad_code")
  }

  end_all(edit tx, contact.id)
}
