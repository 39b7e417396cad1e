// A contact confirms their email address with a code that's mailed to it, and may change it.
import json { Json }
import server/db { Db, Tx }
import server/http { Accepted }
import server/rate
import server/row
import server/verbs { Verbs }
import ./access { AsContact, Session, Staff }
import ./code_limit
import ./codes
import ./contacts { Email, Profile }
import ./lapses
import ./ledger { ContactRows }
import ./locking
import ./rules { Contact }

pub fn add_routes(edit router: http.Router<Session>, read_committed: db.Database) {
  from read_committed

  router.write("POST /me/email/code", request_code)
  router.with(http.Options { sensitive: true }, group => {
    group.change("POST /me/email/confirm", confirm)
  })

  // A change of address lapses all of its contact's letters, and there may be thousands.
  router.writes(own_address_route, call => {
    with Db = read_committed { locking.change(call, change_own_address) }
  }, before_body: locking.require_contact)

  router.writes(contacts_address_route, call => {
    with Db = read_committed { locking.change(call, change_contacts_address) }
  })
}

// Their mail to each address is limited, but a contact can keep changing it.
const code_requests = rate.Rate { name: "a contact's codes", n: 20, per: 1h }

const codes_per_ip = rate.Rate { name: "an IP address's codes", n: 600, per: 1h, burst: 600 }

data CodeQueued is Json { email: Text }

fn request_code(me: AsContact, request: http.Request) -> Accepted<CodeQueued> {
  // A request only counts toward the five if its mail is queued.
  claim after code_limit.spend returned true { codes.queue_mail called }

  // This limit is asked first, so that a request which it refuses counts toward no other. It's
  // shared, so it only counts the codes that are sent.
  source = "{request.source()}"
  receipt =
    rate.try_charge(codes_per_ip, source, 1) else fail rate.over_limit_error(codes_per_ip, source)
  is_queued = {
    rate.enforce(code_requests, "{me.contact.id}")
    db.transaction(tx => {
      has_room = code_limit.spend(edit tx, me.contact)
      if has_room { codes.queue_mail(edit tx, me.contact) }
      has_room
    })
  } catch e {
    rate.refund(codes_per_ip, take receipt)
    fail e
  }

  if is_queued { rate.commit(take receipt) } else { rate.refund(codes_per_ip, take receipt) }
  Accepted(CodeQueued { email: me.contact.email })
}

data Confirmation is Json { code: Text }

// The code has to be for the address that they have in this transaction, and not an earlier one.
// It only counts for the token that sent it, so replacing a token needs no change to the contact.
fn confirm(me: AsContact, edit tx: Tx, sent: Confirmation) -> Profile {
  was = ledger.find_caller(edit tx, me)
  codes.use_up(edit tx, was, sent.code)
  own = access.own_contact(me)
  ledger.save_contact(edit tx, own, was, Contact {
    ..was,
    is_confirmed: true,
    confirmed_with: me.token,
  })

  row.required(contacts.find_profile(edit tx, own.read_only(), me.contact.id))
}

data NewAddress is Json { email: Email }
data OwnAddress { new: NewAddress }
data ContactsAddress { id: Int, new: NewAddress }

const own_address_route = locking.route<AsContact, OwnAddress>("PUT /me/email")
const contacts_address_route = locking.route<Staff, ContactsAddress>("PUT /contacts/:id/email")

// These two are inline so that the proofs of main.stet's claims look inside them.
inline fn change_own_address(me: AsContact, edit tx: Tx, new: NewAddress) -> Profile {
  change_address(edit tx, access.own_contact(me), me.contact.id, new.email)
}

inline fn change_contacts_address(staff: Staff, edit tx: Tx, id: Int, new: NewAddress) -> Profile {
  change_address(edit tx, access.contacts_for_staff(staff), id, new.email)
}

fn change_address(edit tx: Tx, rows: ContactRows, id: Int, new: Email) -> Profile {
  was = ledger.lock_contact(edit tx, rows, id)
  email = new.lower_ascii()
  if email != was.email {
    lapses.lapse_for_new_address(edit tx, was.id)
    ledger.save_contact(edit tx, rows, was, Contact { ..was, email, is_confirmed: false })
  }

  row.required(contacts.find_profile(edit tx, rows.read_only(), id))
}
