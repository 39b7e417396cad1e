// Mails the codes that contacts have asked for.
import settings
import smtp
import server/config
import server/email_codes
import server/jobs
import server/mail
import ./addresses

pub fn sender_from_settings() -> smtp.Address {
  text = settings.text("MAIL_FROM") else fail config.invalid("MAIL_FROM", "it isn't set")
  smtp.Address.parse(text) else fail config.invalid("MAIL_FROM", "it isn't an email address")
}

pub fn relay_from_settings() -> mail.Relay {
  relay = mail.relay("SMTP")
  if settings.has("SMTP_LOGIN") { relay.with_login_from_env("SMTP_LOGIN") } else { relay }
}

pub fn run(relay: mail.Relay, sender: smtp.Address) {
  email_codes.send_codes(addresses.code_store, lifetime: 1h, (address, code) => {
    message = smtp.Mail {
      sender: smtp.Mailbox { name: "Cross-Connect Portal", address: sender },
      to: [smtp.Mailbox { name: "", address }],
      subject: "Confirm your email address",
      text: """
        Your code is {code}

        Enter it in the cross-connect portal within an hour. Don't pass it on, since whoever has it
        can issue authorization letters under this address. If you didn't ask for it, ignore it.
        """,
    }

    // Each try has a new code, so it has no key by which a mailbox could hide it as a repeat.
    jobs.require_sent(mail.try_send_smtp(relay, "", message))
  })
}
