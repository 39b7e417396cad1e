// Changing a contact's email address, which they or staff may do.
import json { Json }
import server/db { Db, Tx }
import server/http
import server/row
import ./access { AsContact, Session, Staff }
import ./contacts { Email, Profile }
import ./lapses
import ./ledger { ContactRows }
import ./locking
import ./rules { Contact }

pub fn add_routes(edit router: http.Router<Session>, read_committed: db.Database) {
  from read_committed

  // A change of address lapses all of its contact's letters, and there may be thousands.
  router.writes(locking.route("PUT /me/email", change_own_address), call => {
    with Db = read_committed { locking.change(call, change_own_address) }
  }, before_body: locking.require_contact)

  router.writes(locking.route("PUT /contacts/:id/email", change_contacts_address), call => {
    with Db = read_committed { locking.change(call, change_contacts_address) }
  })
}

data NewAddress is Json { email: Email }

// These two are inline so that the proofs of main.stet's claims look inside them.
inline fn change_own_address(me: AsContact, edit tx: Tx, new: NewAddress) -> Profile {
  change_address(edit tx, access.own_contact(me), me.contact.id, new.email)
}

inline fn change_contacts_address(staff: Staff, edit tx: Tx, id: Int, new: NewAddress) -> Profile {
  change_address(edit tx, access.contacts_for_staff(staff), id, new.email)
}

fn change_address(edit tx: Tx, rows: ContactRows, id: Int, new: Email) -> Profile {
  was = ledger.lock_contact(edit tx, rows, id)
  email = new.lower_ascii()
  if email != was.email {
    lapses.lapse_for_new_address(edit tx, was.id)
    ledger.save_contact(edit tx, rows, was, Contact { ..was, email, is_confirmed: false })
  }

  row.required(contacts.find_profile(edit tx, rows.read_only(), id))
}
