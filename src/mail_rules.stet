// When a contact's notices are mailed, and what a try leaves behind.
import sql { Row }
import ./rules { Contact }

const pause = 1m
const bare_pause = 24h

// A full mail carries notices. A bare one is for an unconfirmed address, and only says that
// something is waiting.
pub type MailKind = full | bare
pub MailKind is Row

pub data Inbox is Row {
  id: Int,  // the contact's
  last_notice: Int,
  mailed_through: Int,  // The notices after this one are waiting.
  due_at: Moment?,  // when to look at it again. A new notice or a change to the contact sets it.
  not_before: Moment,
  bare_not_before: Moment,
  in_doubt: MailKind?,  // The relay may have a mail, and its answer hasn't been saved.
}

// One try at a mail for the notices from `first` to `last`.
pub data Attempt { kind: MailKind, contact_id: Int, email: Text, first: Int, last: Int }

pub type Step = rest | wait_until(Moment) | send(Attempt)

// `bare_through` is the last notice that the contact's present address has had a bare mail for.
pub fn next_step(inbox: Inbox, contact: Contact, bare_through: Int, now: Moment) -> Step {
  kind = kind_for(contact)
  (done_through, earliest) = match kind {
    :full => (inbox.mailed_through, inbox.not_before)
    :bare => (max(inbox.mailed_through, bare_through), max(inbox.not_before, inbox.bare_not_before))
  }

  if inbox.last_notice <= done_through { return :rest }
  if now < earliest { return :wait_until(earliest) }
  :send(Attempt {
    kind,
    contact_id: contact.id,
    email: contact.email,
    first: inbox.mailed_through + 1,
    last: inbox.last_notice,
  })
}

fn kind_for(contact: Contact) -> MailKind {
  if contact.is_confirmed { :full } else { :bare }
}

// Whether `step` would still send what this does, though it may have newer notices too.
pub fn Attempt.is_part_of(self, step: Step) -> Bool {
  step is :send(wanted) and self == Attempt { ..wanted, last: @last }
}

// What the relay did. `refused` is for good, and `not_taken` is worth another try.
pub type Outcome = taken | unknown | not_taken | refused

// A pause runs from the end of a try, since the relay may have taken the mail at any point in it.
fn Inbox.paused(self, now: Moment) -> Inbox {
  Inbox { ..self, due_at: now + pause, not_before: now + pause, in_doubt: none }
}

// Counts a mail toward the limits, if it went or may have.
pub fn Inbox.counting(self, kind: MailKind, now: Moment) -> Inbox {
  match kind {
    :full => @paused(now)
    :bare => Inbox { ..@paused(now), bare_not_before: now + bare_pause }
  }
}

pub fn Inbox.after(
  self,
  attempt: Attempt,
  outcome: Outcome,
  contact: Contact,
  now: Moment,
) -> Inbox {
  paused = @paused(now)
  match outcome {
    :taken if attempt.kind is :full => Inbox { ..paused, mailed_through: attempt.last }
    :taken | :unknown => @counting(attempt.kind, now)
    :not_taken => paused
    :refused => {
      // The notices wait until there's a different mail to try.
      is_same = @last_notice == attempt.last
        and contact.email == attempt.email
        and kind_for(contact) == attempt.kind
      if is_same { Inbox { ..paused, due_at: none } } else { paused }
    }
  }
}
