// When a contact's notices are mailed, and what a try leaves behind.
import sql { Row }
import ./rules { Contact }

const pause = 1m

pub data Inbox is Row {
  id: Int,  // the contact's
  last_notice: Int,
  mailed_through: Int,  // The notices after this one are waiting.
  due_at: Moment?,  // when to look at it again. A new notice or a change to the contact sets it.
  not_before: Moment,
  is_in_doubt: Bool,  // The relay may have a mail, and its answer hasn't been saved.
}

// One try at mailing the notices from `first` to `last`.
pub data Attempt { contact_id: Int, email: Text, first: Int, last: Int }

pub type Step = rest | wait_until(Moment) | send(Attempt)

pub fn next_step(inbox: Inbox, contact: Contact, now: Moment) -> Step {
  if inbox.last_notice <= inbox.mailed_through or not contact.is_confirmed { return :rest }
  if now < inbox.not_before { return :wait_until(inbox.not_before) }
  :send(Attempt {
    contact_id: contact.id,
    email: contact.email,
    first: inbox.mailed_through + 1,
    last: inbox.last_notice,
  })
}

// Whether `step` would still send what this does, though it may have newer notices too.
pub fn Attempt.is_part_of(self, step: Step) -> Bool {
  step is :send(wanted) and self == Attempt { ..wanted, last: @last }
}

// What the relay did. `refused` is for good, and `not_taken` is worth another try.
pub type Outcome = taken | unknown | not_taken | refused

// The pause runs from the end of a try, since the relay may have taken the mail at any point in it.
pub fn Inbox.paused(self, now: Moment) -> Inbox {
  Inbox { ..self, due_at: now + pause, not_before: now + pause, is_in_doubt: false }
}

pub fn Inbox.after(
  self,
  attempt: Attempt,
  outcome: Outcome,
  contact: Contact,
  now: Moment,
) -> Inbox {
  paused = @paused(now)
  match outcome {
    :taken => Inbox { ..paused, mailed_through: attempt.last }
    :unknown | :not_taken => paused
    :refused => {
      // The notices wait until there's a different mail to try.
      is_same = @last_notice == attempt.last and contact.email == attempt.email
      if is_same { Inbox { ..paused, due_at: none } } else { paused }
    }
  }
}
