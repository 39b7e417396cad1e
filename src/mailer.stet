// The relay and the sender that all of the portal's mail goes by, whether it's a code or notices.
import settings
import smtp
import server/config
import server/mail

pub type Mailer { pub readonly relay: mail.Relay, sender: smtp.Address }

pub fn Mailer.from_settings() -> Mailer {
  text = settings.text("MAIL_FROM") else fail config.invalid("MAIL_FROM", "it isn't set")
  sender =
    smtp.Address.parse(text) else fail config.invalid("MAIL_FROM", "it isn't an email address")
  var relay = mail.relay("SMTP")
  if settings.has("SMTP_LOGIN") { relay = relay.with_login_from_env("SMTP_LOGIN") }
  Mailer { relay, sender }
}

pub fn Mailer.compose(self, address: smtp.Address, subject: Str, text: Str) -> smtp.Mail {
  smtp.Mail {
    sender: smtp.Mailbox { name: "Cross-Connect Portal", address: @sender },
    to: [smtp.Mailbox { name: "", address }],
    subject,
    text,
  }
}
