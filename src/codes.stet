// The codes that confirm an address, in the order of a code's life: it's asked for within three
// limits, made as it's mailed, and used up. Each belongs to the contact who asked for it, at the
// address that it was sent to. server/email_codes doesn't fit, since its codes belong to the
// address alone.
import error
import json { Json }
import sha256
import smtp
import sql { Row }
import server/db { Tx }
import server/http { Accepted }
import server/jobs
import server/jobs_sql { Queue }
import server/mail
import server/rate
import server/row
import server/verbs { Verbs }
import ./access { AsContact, DirectoryEntry, Session }
import ./contacts { Profile }
import ./ledger
import ./mailer { Mailer }
import ./rules { Contact }

pub fn add_routes(edit router: http.Router<Session>) {
  router.write("POST /me/email/code", request_code)
  router.with(http.Options { sensitive: true }, group => {
    group.change("POST /me/email/confirm", confirm)
  })
}

const lifetime = 1h

// ## Asking for one

// The limits, in the order that they're asked, so a request that one refuses counts toward none
// after it. The first two give 429, and each copy of the server counts them for itself. The second
// is there because a contact could get past the third by changing their address.
const codes_per_ip = rate.Rate { name: "an IP address's codes", n: 600, per: 1h, burst: 600 }
const requests_per_contact = rate.Rate { name: "a contact's codes", n: 20, per: 1h }
const hourly_codes_per_address = 5

data CodeQueued is Json { email: Text }

fn request_code(me: AsContact, request: http.Request) -> Accepted<CodeQueued> {
  // A request only counts toward the five if its mail is queued.
  claim after count_at_address returned true { queue_mail called }

  within_ip_limit("{request.source()}", () => {
    rate.enforce(requests_per_contact, "{me.contact.id}")
    db.transaction(tx => queue_if_room(edit tx, me.contact))
  })

  Accepted(CodeQueued { email: me.contact.email })
}

// People share an IP address, so it's only charged if `queue` returns that it queued a code.
fn within_ip_limit(source: Str, queue: fn() -> Bool fails error.Error) {
  receipt =
    rate.try_charge(codes_per_ip, source, 1) else fail rate.over_limit_error(codes_per_ip, source)
  is_queued = queue() catch e {
    rate.refund(codes_per_ip, take receipt)
    fail e
  }

  if is_queued { rate.commit(take receipt) } else { rate.refund(codes_per_ip, take receipt) }
}

fn queue_if_room(edit tx: Tx, contact: Contact) -> Bool {
  has_room = count_at_address(edit tx, contact)
  if has_room { queue_mail(edit tx, contact) }
  has_room
}

// Counts a code, or returns false if they've had their fill at this address in the last hour. It's
// counted in the database, so that it holds across all copies of the server.
fn count_at_address(edit tx: Tx, contact: Contact) -> Bool {
  requests = access.code_requests()
  tx.execute("delete from {requests} where requested_at <= now() - {1h}")
  sent = row.required(tx.one<Int>("""
    select count(*) from {requests} where contact_id = {contact.id} and email = {contact.email}
    """))
  if sent >= hourly_codes_per_address { return false }
  tx.execute("""
    insert into {requests} (contact_id, email, requested_at) values ({contact.id}, {contact.email}, now())
    """)
  true
}

// ## Mailing it

// A job's owner is a contact's id, and its value is their address when they asked.
data CodeMails {}
CodeMails is Queue<Text> { name = "code mails" }

fn queue_mail(edit tx: Tx, contact: Contact) {
  CodeMails {}.add(edit tx, "{contact.id}", contact.email)
}

pub fn run_mail(mailer: Mailer) {
  CodeMails {}.run_calls(
    :one_peer,
    (owner: Text, job: jobs.Job<Text>) => send(mailer, owner, job),
    jobs.Options { try_timeout: mail.try_timeout },
  )
}

// It's tried until the request is as old as a code gets.
fn send(mailer: Mailer, owner: Str, job: jobs.Job<Text>) {
  if Clock.now() - job.added_at >= lifetime { return }
  contact_id = owner.to_int() else panic("a code's owner is a contact's id")
  address =
    smtp.Address.parse(job.value) else fail jobs.give_up(error.bad_request("it isn't an address"))

  // Nothing here rests on what it reads, so tries needn't conflict with each other.
  (name, code) = db.read_committed(tx => {
    entry = row.required(tx.find<DirectoryEntry>(access.directory(), contact_id))
    (entry.name, add(edit tx, contact_id, job.value))
  })

  message = mailer.compose(
    address,
    "Confirm your email address",
    """
      Your code is {code}

      This is for {name}.
      It won't work for anyone else at this address.

      Enter it in the cross-connect portal within an hour. Don't pass it on, since whoever has it
      can issue authorization letters under this address. If you didn't ask for it, ignore it.
      """,
  )

  // Each try has a new code, so it has no key by which a mailbox could hide it as a repeat.
  jobs.require_sent(mail.try_send_smtp(mailer.relay, "", message))
}

// Twelve of these make 60 bits, so guesses need no limit. None is easily taken for another.
const letters = "abcdefghijkmnpqrstuvwxyz23456789"

// Returns a code such as "k7qm-2x9d-ht4b". Only its hash is stored.
fn add(edit tx: Tx, contact_id: Int, email: Str) -> Text {
  var code = ""
  for at, byte in Random.bytes(12) {
    if at is 4 | 8 { code.push('-') }
    code.push(letters[Int(byte) % letters.size])
  }

  tx.execute("delete from {access.codes()} where expires_at <= now()")
  tx.execute("""
    insert into {access.codes()} (hash, contact_id, email, expires_at)
    values ({hash_of(code)}, {contact_id}, {email}, now() + {lifetime})
    """)
  code
}

// Case, spaces and hyphens don't matter.
fn hash_of(typed: Str) -> [u8; 32] {
  sha256.sha256(typed.lower_ascii().bytes.filter(byte => byte != '-' and not byte.is_space()))
}

// ## Using it

data Confirmation is Json { code: Text }

// The code has to be for the address that they have in this transaction, and not an earlier one.
// It only counts for the token that sent it, so replacing a token needs no change to the contact.
fn confirm(me: AsContact, edit tx: Tx, sent: Confirmation) -> Profile {
  was = ledger.lock_caller(edit tx, me)
  if find(edit tx, sent.code) != some(Asker { contact_id: was.id, email: was.email }) {
    fail error.new(403, code: "bad_code")
  }

  end_all(edit tx, was.id)
  own = access.own_contact(me)
  ledger.save_contact(edit tx, own, was, Contact {
    ..was,
    is_confirmed: true,
    confirmed_with: me.token,
  })

  row.required(contacts.find_profile(edit tx, own.read_only(), me.contact.id))
}

pub data Asker is Row { contact_id: Int, email: Text }

// Whose the code is, unless it has expired or been ended.
pub fn find(edit tx: Tx, typed: Str) -> Asker? {
  tx.one<Asker>(
    "select * from {access.codes()} where hash = {hash_of(typed)} and expires_at > now()"
  )
}

// Those that are still waiting for the relay end too.
fn end_all(edit tx: Tx, contact_id: Int) {
  CodeMails {}.remove_for(edit tx, "{contact_id}")
  tx.execute("delete from {access.codes()} where contact_id = {contact_id}")
}
