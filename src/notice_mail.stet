// Mails each contact their notices. Every copy of the server runs this, and the library sees that
// one contact's tries never overlap.
import smtp
import sql
import server/db { Tx }
import server/jobs
import server/jobs_sql { Queue }
import server/mail
import server/row
import ./access { DirectoryEntry }
import ./database
import ./details
import ./ledger
import ./mail_rules { Attempt, Outbox, Outcome }
import ./mail_text { Entry, Wording }
import ./mailer { Mailer }
import ./notices { MailCues, Notice }

const max_listed = 100

const waits: List<Duration> = [1s, 5s, 30s]

pub fn take_cues() {
  options = jobs.Options {
    waits,
    give_up: :not_ever,
    max_concurrent: 4,
    max_concurrent_per_owner: 1,
  }

  MailCues {}.run_calls(:exact, (owner: Text, _: jobs.Job<Text>) => {
    contact_id = owner.to_int() else panic("a cue's owner is a contact's id")
    db.transaction(tx => make_due(edit tx, contact_id))
  }, options)
}

fn make_due(edit tx: Tx, contact_id: Int) {
  tx.execute("""
    insert into {access.outboxes()} (id) values ({contact_id})
    on conflict (id) do update set due_at = least(outbox.due_at, greatest(now(), outbox.not_before))
    """)
}

pub fn run(mailer: Mailer) {
  // The pace is exact, so that one contact's failures never delay another's mail.
  jobs_sql.run_due(
    "notice mail",
    () => access.outboxes(),
    "due_at",
    once_per: "id",
    (tx, outbox, _) => begin(edit tx, outbox),
    job => send(mailer, job.value),
    settle,
    jobs.Options { waits, try_timeout: mail.try_timeout },
    pace: :exact,
  )
}

data Draft { attempt: Attempt, wording: Wording }

// It's for the address that its contact was last read to have, which is confirmed if it has
// notices.
spec fn fits_contact(attempt: Attempt) -> Bool {
  last ledger.find_contact returned contact
    and contact.id == attempt.contact_id
    and contact.email == attempt.email
    and (attempt.kind is :bare or contact.is_confirmed)
}

fn begin(edit tx: Tx, outbox: Outbox) -> Draft? {
  // Anything but the bare words was written for the contact whose confirmed address it has.
  claim if succeeds and result is some(draft) {
    fits_contact(draft.attempt) and match draft.attempt.kind {
      :full => write_full(_, draft.attempt) returned draft.wording
      :bare => draft.wording == mail_text.bare
    }
  }

  now = database.now(edit tx)
  if outbox.in_doubt is some(kind) {
    save(edit tx, outbox, outbox.counting(kind, now))
    return none
  }

  match next_step(edit tx, outbox, now) {
    :rest => save(edit tx, outbox, Outbox { ..outbox, due_at: none })
    :wait_until(due_at) => save(edit tx, outbox, Outbox { ..outbox, due_at })
    :send(attempt) => {
      wording = if attempt.kind is :full { write_full(edit tx, attempt) } else { mail_text.bare }
      return Draft { attempt, wording }
    }
  }

  none
}

// It's inline so that the proofs of its callers look inside it.
inline fn next_step(edit tx: Tx, outbox: Outbox, now: Moment) -> mail_rules.Step {
  contact = ledger.find_contact(edit tx, access.contacts_for_mail(), outbox.id)
  bare_through = tx.one<Int>("""
    select last_notice from {access.bare_mails()} where contact_id = {contact.id} and email = {contact.email}
    """)
  last_notice =
    tx.one<Int>("select last_notice from {access.inboxes_for_mail()} where id = {contact.id}")
  mail_rules.next_step(outbox, contact, last_notice else 0, bare_through else 0, now)
}

fn write_full(edit tx: Tx, attempt: Attempt) -> Wording {
  id = attempt.contact_id
  oldest: sql.Rows<Notice> = """
    select * from {access.notices_for_mail(id)}
    where id between {attempt.first} and {attempt.last} order by id limit {max_listed}
    """
  entries = tx.all<Entry>("""
    select notice.*, x.a_tenant, x.a_port, x.z_tenant, x.z_port, x.expires_at,
      x.z_contact_id = {id} as is_named_contact
    from {oldest} notice
      join {details.of(access.cross_connects_for_mail(id))} x on x.id = notice.cross_connect_id
    order by notice.id
    """)
  name = row.required(tx.find<DirectoryEntry>(access.directory(), id)).name
  mail_text.full(name, entries, attempt.last - attempt.first + 1)
}

fn send(mailer: Mailer, draft: Draft) -> (Attempt, Outcome) {
  // Its words go to its address, and to nobody else.
  claim before mail.try_send_smtp_if(_, _, sent) {
    sent.to.size == 1
      and sent.cc.is_empty()
      and sent.bcc.is_empty()
      and smtp.Address.parse(draft.attempt.email) == some(sent.to[0].address)
      and sent.subject == draft.wording.subject
      and sent.text == draft.wording.text
  }

  attempt = draft.attempt
  address = smtp.Address.parse(attempt.email) else return (attempt, :refused)
  message = mailer.compose(address, draft.wording.subject, draft.wording.text)

  // The next try may have more notices, so it has no key by which a mailbox could hide a repeat.
  verdict = mail.try_send_smtp_if(mailer.relay, "", message, confirm: () => {
    db.transaction(tx => run_last_check(edit tx, attempt))
  })

  (outcome, problem) = match verdict {
    :done(_) => return (attempt, :taken)
    :outcome_unknown(e) => (Outcome.unknown, e)
    :retry(e) | :busy(e) => (Outcome.not_taken, e)
    :give_up(e, _) => (Outcome.refused, e)
  }

  Log.line("mail for contact {attempt.contact_id} ended as {outcome}: {problem}")
  (attempt, outcome)
}

// The relay has all but the mail's last line, and discards it unless this returns true. A relay can
// be slow to get that far, and the address may have changed meanwhile. A mail that passes is
// saved as in doubt.
fn run_last_check(edit tx: Tx, attempt: Attempt) -> Bool {
  claim if succeeds and result { fits_contact(attempt) }

  outbox = row.required(tx.find<Outbox>(access.outboxes(), attempt.contact_id))
  step = next_step(edit tx, outbox, database.now(edit tx))
  if outbox.in_doubt is not none or not attempt.is_part_of(step) { return false }
  save(edit tx, outbox, Outbox { ..outbox, in_doubt: attempt.kind })
  true
}

fn settle(edit tx: Tx, found: Outbox?, answer: (Attempt, Outcome)) {
  outbox = found else panic("an outbox is never deleted")
  (attempt, outcome) = answer
  now = database.now(edit tx)
  wanted = next_step(edit tx, outbox, now)
  save(edit tx, outbox, outbox.after(attempt, outcome, wanted, now))
  if attempt.kind is :bare and outcome is :taken { save_bare_mail(edit tx, attempt) }
}

fn save(edit tx: Tx, was: Outbox, new: Outbox) { tx.save(access.outboxes(), was, new) }

fn save_bare_mail(edit tx: Tx, attempt: Attempt) {
  tx.execute("""
    insert into {access.bare_mails()} (contact_id, email, last_notice)
    values ({attempt.contact_id}, {attempt.email}, {attempt.last})
    on conflict (contact_id, email) do update set last_notice = excluded.last_notice
    """)
}
