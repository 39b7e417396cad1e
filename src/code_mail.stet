// Mails the codes that contacts have asked for.
import error
import settings
import smtp
import server/config
import server/db
import server/jobs
import server/jobs_sql { Queue }
import server/mail
import server/row
import ./access { DirectoryEntry }
import ./codes { CodeMails }

pub fn sender_from_settings() -> smtp.Address {
  text = settings.text("MAIL_FROM") else fail config.invalid("MAIL_FROM", "it isn't set")
  smtp.Address.parse(text) else fail config.invalid("MAIL_FROM", "it isn't an email address")
}

pub fn relay_from_settings() -> mail.Relay {
  relay = mail.relay("SMTP")
  if settings.has("SMTP_LOGIN") { relay.with_login_from_env("SMTP_LOGIN") } else { relay }
}

pub fn run(relay: mail.Relay, sender: smtp.Address) {
  CodeMails {}.run_calls(
    :one_peer,
    (owner: Text, job: jobs.Job<Text>) => send(relay, sender, owner, job),
    jobs.Options { try_timeout: mail.try_timeout },
  )
}

// It's tried until the request is as old as a code gets.
fn send(relay: mail.Relay, sender: smtp.Address, owner: Str, job: jobs.Job<Text>) {
  if Clock.now() - job.added_at >= codes.lifetime { return }
  contact_id = owner.to_int() else panic("a code's owner is a contact's id")
  address =
    smtp.Address.parse(job.value) else fail jobs.give_up(error.bad_request("it isn't an address"))

  // Nothing here rests on what it reads, so tries needn't conflict with each other.
  (name, code) = db.read_committed(tx => {
    entry = row.required(tx.find<DirectoryEntry>(access.directory(), contact_id))
    (entry.name, codes.add(edit tx, contact_id, job.value))
  })

  message = smtp.Mail {
    sender: smtp.Mailbox { name: "Cross-Connect Portal", address: sender },
    to: [smtp.Mailbox { name: "", address }],
    subject: "Confirm your email address",
    text: """
      Your code is {code}

      This is for {name}.
      It won't work for anyone else at this address.

      Enter it in the cross-connect portal within an hour. Don't pass it on, since whoever has it
      can issue authorization letters under this address. If you didn't ask for it, ignore it.
      """,
  }

  // Each try has a new code, so it has no key by which a mailbox could hide it as a repeat.
  jobs.require_sent(mail.try_send_smtp(relay, "", message))
}
