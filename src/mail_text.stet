// The words of the mail about notices.
import sql { Row }
import ./notices { Notice }

pub data Wording { subject: Text, text: Text }

// The address may be a stranger's, so this is the same for everyone.
pub const bare = Wording {
  subject: "Something is waiting for you in the portal",
  text: """
    Something is waiting for you in the portal. To have it mailed here, confirm this address: ask
    for a code with POST /me/email/code, and send it back with POST /me/email/confirm.

    If you don't use the portal, ignore this mail.
    """,
}

// A notice, and its cross-connect as it is now.
pub data Entry is Row {
  notice: Notice,
  a_tenant: Text,
  a_port: Text,
  z_tenant: Text,
  z_port: Text?,
  expires_at: Moment?,
  is_named_contact: Bool,
}

// `entries` are the oldest of `count` notices.
pub fn full(name: Str, entries: [Entry], count: Int) -> Wording {
  var text = "This is for {name}, from the cross-connect portal.\n"
  for entry in entries { text.add("\n{entry.describe()}") }
  more = count - entries.size
  if more > 0 {
    text.add(
      "\nThere {if more == 1 { "is" } else { "are" }} {more} more in the portal, at GET /me/notices.\n"
    )
  }

  Wording {
    subject: "{count} {if count == 1 { "notice" } else { "notices" }} about your cross-connects",
    text,
  }
}

fn Entry.describe(self) -> Text {
  id = @notice.cross_connect_id
  z_port = @z_port.map(label => "port {label}") else "no port chosen"
  var text = """
    {@notice.at}: cross-connect {id} {what_happened(@notice)}.
      A side: {@a_tenant}, port {@a_port}
      Z side: {@z_tenant}, {z_port}

    """
  if @notice.kind is :approved | :expiring {
    text.add("  The letter runs out at {@expires_at else panic("it has a letter")}.\n")
  }

  if @notice.kind is :requested and @is_named_contact {
    text.add("""
        To issue its letter, POST /cross-connects/{id}/letter with your port's id as z_port_id.
        To decline, POST /cross-connects/{id}/cancel.

      """)
  }

  text
}

fn what_happened(notice: Notice) -> Str {
  match notice.kind {
    :requested => "was requested"
    :approved => "was approved"
    :installed => "was installed"
    :removed => "was removed"
    :expiring => "has a letter that's expiring, and no cable yet"
    :canceled => match notice.canceled_by else panic("a cancellation says whose it was") {
      :a_side => "was canceled by the A side"
      :z_side => "was canceled by the Z side"
      :staff => "was canceled by the data center's staff"
    }
    :lapsed => match notice.lapse_reason else panic("a lapse has a reason") {
      :expired => "lapsed, because its letter expired"
      :address_changed => "lapsed, because the Z-side contact's address changed"
    }
  }
}
