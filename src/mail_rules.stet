// When a contact's notices are mailed, and what a try leaves behind.
import sql { Row }
import ./rules { Contact }

const pause = 1m
const bare_pause = 24h
const refusal_pause = 1h

// A full mail carries notices. A bare one is for an unconfirmed address, and only says that
// something is waiting.
pub type MailKind = full | bare
pub MailKind is Row

pub data Outbox is Row {
  id: Int,  // the contact's
  mailed_through: Int,  // The notices after this one are waiting.
  due_at: Moment?,  // when to look at it again. A new notice or a change to the contact sets it.
  not_before: Moment,
  bare_not_before: Moment,
  in_doubt: MailKind?,  // The relay may have a mail, and its answer hasn't been saved.
}

// One try at a mail for the notices from `first` to `last`.
pub data Attempt { kind: MailKind, contact_id: Int, email: Text, first: Int, last: Int }

pub type Step = rest | wait_until(Moment) | send(Attempt)

// `bare_through` is the last notice that the contact's present address has had a bare mail for.
pub fn next_step(
  outbox: Outbox,
  contact: Contact,
  last_notice: Int,
  bare_through: Int,
  now: Moment,
) -> Step {
  // It's for this contact's present address, and only has notices if that's confirmed. It leaves
  // out none that's waiting, and repeats none that has been mailed.
  claim if result is :send(attempt) {
    attempt.contact_id == contact.id
      and attempt.email == contact.email
      and (attempt.kind is :full) == contact.is_confirmed
      and attempt.first - 1 == outbox.mailed_through
      and attempt.first <= attempt.last == last_notice
  }

  // Nobody gets mail early, and a stranger isn't told twice of the same notices.
  claim if result is :send(attempt) {
    now >= outbox.not_before
      and (contact.is_confirmed or (now >= outbox.bare_not_before and attempt.last > bare_through))
  }

  // Mail that's due is never forgotten, or held back for longer than a limit asks.
  claim (result is :rest)
    == (last_notice <= outbox.mailed_through
      or (not contact.is_confirmed and last_notice <= bare_through))
  claim if result is :wait_until(time) {
    time > now
      and (time == outbox.not_before
        or (not contact.is_confirmed and time == outbox.bare_not_before))
  }

  kind: MailKind = if contact.is_confirmed { :full } else { :bare }
  (done_through, earliest) = match kind {
    :full => (outbox.mailed_through, outbox.not_before)
    :bare =>
      (max(outbox.mailed_through, bare_through), max(outbox.not_before, outbox.bare_not_before))
  }

  if last_notice <= done_through { return :rest }
  if now < earliest { return :wait_until(earliest) }
  :send(Attempt {
    kind,
    contact_id: contact.id,
    email: contact.email,
    first: outbox.mailed_through + 1,
    last: last_notice,
  })
}

// Whether `step` would still send what this does, though it may have newer notices too.
pub fn Attempt.is_part_of(self, step: Step) -> Bool {
  step is :send(wanted) and self == Attempt { ..wanted, last: @last }
}

// What the relay did. `not_taken` is likely to pass soon. `refused` may pass too, whatever it says.
pub type Outcome = taken | unknown | not_taken | refused

// A pause runs from the end of a try, since the relay may have taken the mail at any point in it.
fn Outbox.paused(self, now: Moment) -> Outbox {
  Outbox { ..self, due_at: now + pause, not_before: now + pause, in_doubt: none }
}

// Counts a mail toward the limits, if it went or may have.
pub fn Outbox.counting(self, kind: MailKind, now: Moment) -> Outbox {
  claim result.not_before == now + 1m and result.due_at == some(result.not_before)
  claim result.bare_not_before == if kind is :bare { now + 24h } else { @bare_not_before }
  claim result.mailed_through == @mailed_through

  match kind {
    :full => @paused(now)
    :bare => Outbox { ..@paused(now), bare_not_before: now + bare_pause }
  }
}

// `wanted` is the next step as things stand now, had this try not been made.
pub fn Outbox.after(self, attempt: Attempt, outcome: Outcome, wanted: Step, now: Moment) -> Outbox {
  // A notice counts as mailed exactly when the relay has taken a mail that carries it.
  claim result.mailed_through
    == if outcome is :taken and attempt.kind is :full { attempt.last } else { @mailed_through }

  claim result.not_before == now + 1m
  claim result.bare_not_before
    == if attempt.kind is :bare and outcome is :taken | :unknown {
      now + 24h
    } else {
      @bare_not_before
    }

  // Whatever the relay said, the contact's mail is looked at again. It only waits an hour if it was
  // refused, and would be just the same again.
  claim result.due_at
    == some(if outcome is :refused and wanted == :send(attempt) { now + 1h } else { now + 1m })

  paused = @paused(now)
  match outcome {
    :taken if attempt.kind is :full => Outbox { ..paused, mailed_through: attempt.last }
    :taken | :unknown => @counting(attempt.kind, now)

    // A new notice or a change to the contact brings this forward.
    :refused if wanted == :send(attempt) => Outbox { ..paused, due_at: now + refusal_pause }
    :refused | :not_taken => paused
  }
}
