// Mails the codes that contacts have asked for.
import error
import smtp
import server/db
import server/jobs
import server/jobs_sql { Queue }
import server/mail
import server/row
import ./access { DirectoryEntry }
import ./codes { CodeMails }
import ./mailer { Mailer }

pub fn run(mailer: Mailer) {
  CodeMails {}.run_calls(
    :one_peer,
    (owner: Text, job: jobs.Job<Text>) => send(mailer, owner, job),
    jobs.Options { try_timeout: mail.try_timeout },
  )
}

// It's tried until the request is as old as a code gets.
fn send(mailer: Mailer, owner: Str, job: jobs.Job<Text>) {
  if Clock.now() - job.added_at >= codes.lifetime { return }
  contact_id = owner.to_int() else panic("a code's owner is a contact's id")
  address =
    smtp.Address.parse(job.value) else fail jobs.give_up(error.bad_request("it isn't an address"))

  // Nothing here rests on what it reads, so tries needn't conflict with each other.
  (name, code) = db.read_committed(tx => {
    entry = row.required(tx.find<DirectoryEntry>(access.directory(), contact_id))
    (entry.name, codes.add(edit tx, contact_id, job.value))
  })

  message = mailer.compose(
    address,
    "Confirm your email address",
    """
      Your code is {code}

      This is for {name}.
      It won't work for anyone else at this address.

      Enter it in the cross-connect portal within an hour. Don't pass it on, since whoever has it
      can issue authorization letters under this address. If you didn't ask for it, ignore it.
      """,
  )

  // Each try has a new code, so it has no key by which a mailbox could hide it as a repeat.
  jobs.require_sent(mail.try_send_smtp(mailer.relay, "", message))
}
