import server/scenarios { Checkpoint, OutgoingCall, checkpoint, move_clock, wait }
import ./scenes {
  admin, approve, ask, confirm_address, finish, listed_in, mail_to, mailed_code, new_port,
  new_technician, notices_of, set_address, with_five_people, with_new_token,
}

with scenarios, database

test "both sides are mailed each notice once, whatever their token, and nobody else is" {
  with_five_people((room, _) => {
    tess = new_technician("tess")
    since = checkpoint()
    expect approve(room, 0) == 1
    _ = with_new_token(room.zoe)
    wait(5s)
    expect finish(tess, 1).status() == 200
    expect admin().post("/cross-connects/1/remove", "").status() == 200
    wait(2m)

    (anns, zoes) = (mail_to("ann@example.com", since), mail_to("zoe@example.com", since))
    for mails in [anns, zoes] {
      expect mails.flat_map(listed_in)
        == ["1 was requested", "1 was approved", "1 was installed", "1 was removed"]
      expect mails.size == 2 and mails[1].at - mails[0].at >= 60_000
    }

    expect mail_to("", since).size == 4
  })
}

test "contacts who share an address get a mail each, in their own name" {
  with_five_people((room, _) => {
    expect set_address(room.ann, "zoe@example.com").status() == 200
    since = checkpoint()
    confirm_address(room.ann)
    id = ask(room.ann, room.a_ports[0], room.zoe).int_at("id")
    wait(2m)

    at = admin().get("/cross-connects/{id}").text_at("requested_at")
    mails = mail_to("zoe@example.com", since)
    expect mails.all(mail => mail.header("subject") == "1 notice about your cross-connects")
    notice = """
      from the cross-connect portal.

      {at}: cross-connect 1 was requested.
        A side: Acme, port A-1
        Z side: Zenith, no port chosen
      """
    expect mails.map(mail => mail.body.lines().join("\n")).sorted() == [
      "This is for ann, {notice}",
      """
        This is for zoe, {notice}
          To issue its letter, POST /cross-connects/1/letter with your port's id as z_port_id.
          To decline, POST /cross-connects/1/cancel.
        """,
    ]
  })
}

test "mail that's on its way costs a request neither its answer nor its number" {
  set_time_limit(5m)
  with_five_people((room, _) => {
    ports = List.filled_by(48, n => new_port(room.ann.tenant_id, "P{n}"))
    since = checkpoint()
    for n, port in ports { expect ask(room.ann, port, room.zoe).int_at("id") == n + 1 }
    wait(2m)

    mails = mail_to("zoe@example.com", since)
    expect mails.size <= 2
    expect mails.flat_map(listed_in) == List.filled_by(48, n => "{n + 1} was requested")
  })
}

// ## An unconfirmed address

fn is_bare(mail: OutgoingCall) -> Bool {
  mail.header("subject") == mail_text.bare.subject
    and mail.body.lines() == mail_text.bare.text.lines()
}

fn count_bare(email: Str, since: Checkpoint) -> Int {
  mails = mail_to(email, since)
  expect mails.all(is_bare)
  mails.size
}

// Lets the date move on by this much, and then has mail looked at two minutes later.
fn skip(time: Duration) {
  move_clock(time)
  wait(2m)
}

test "an unconfirmed address gets a bare mail a day while it has news, and the rest once confirmed" {
  confirms = each(false, true)
  with_five_people((room, others) => {
    since = checkpoint()
    for port in room.a_ports {
      expect ask(room.ann, port, others.zak).status() == 201
      wait(2m)
      move_clock(58m)
    }

    expect notices_of(others.zak) == ["1 requested", "2 requested"]
    expect count_bare("zak@example.com", since) == 1
    for name in ["Acme", "Zenith", "A-1", "for zak", "cross-connect 1"] {
      expect not since.places_reached(name).has(:mail("zak@example.com"))
    }

    if confirms { confirm_address(others.zak) }

    // These end a minute short of 24 hours after the first mail, a minute past that, and days on.
    for (time, bare_count) in [(21h + 57m, 1), (0s, 2), (48h, 2)] {
      skip(time)
      mails = mail_to("zak@example.com", since)
      if confirms {
        expect mails.size == 2 and listed_in(mails[1]) == ["1 was requested", "2 was requested"]
      } else {
        expect count_bare("zak@example.com", since) == bare_count
      }
    }
  })
}

test "a new address gets its bare mail only after 24 hours, and one that comes back gets no other" {
  with_five_people((room, others) => {
    since = checkpoint()
    expect ask(room.ann, room.a_ports[0], others.zak).status() == 201
    wait(5s)
    for email in ["first@example.com", "second@example.com"] {
      expect set_address(others.zak, email).status() == 200
      skip(11h)
      expect count_bare(email, since) == 0
    }

    skip(2h)
    expect set_address(others.zak, "zak@example.com").status() == 200
    skip(48h)
    expect ["zak", "first", "second"].map(name => count_bare("{name}@example.com", since))
      == [1, 0, 1]
  })
}

test "a new address gets no bare mail while nothing is waiting" {
  with_five_people((room, _) => {
    since = checkpoint()
    expect ask(room.ann, room.a_ports[0], room.zoe).status() == 201
    wait(5s)
    expect set_address(room.zoe, "z@example.com").status() == 200
    wait(2m)
    expect mail_to("zoe@example.com", since).size == 1
      and mail_to("z@example.com", since).is_empty()
  })
}

test "mail about notices uses up none of a contact's codes" {
  with_five_people((room, others) => {
    since = checkpoint()
    expect ask(room.ann, room.a_ports[0], others.zak).status() == 201
    wait(5s)
    confirm_address(others.zak)
    wait(2m)
    expect mail_to("zak@example.com", since).size == 2
    for _ in 0..4 { _ = mailed_code(others.zak) }
  })
}

// ## The last moment

// Asks about Zoe's first notice, as a try does once the relay has all but the mail's last line.
fn passes_last_check(kind: mail_rules.MailKind) -> Bool {
  attempt = Attempt { kind, contact_id: 3, email: "zoe@example.com", first: 1, last: 1 }
  database.in_transaction(tx => run_last_check(edit tx, attempt))
}

test "a mail is only finished once, and only if its address is still the same and as confirmed" {
  changes = each(0..=2)
  with_five_people((room, _) => {
    scenarios.set_peer("smtp", :down)
    for port in room.a_ports { expect ask(room.ann, port, room.zoe).status() == 201 }
    wait(2s)
    for email in ["z@example.com", "zoe@example.com"][..changes] {
      expect set_address(room.zoe, email).status() == 200
    }

    // With the server stopped, this test's is the only try.
    scenarios.send_sigterm()
    move_clock(2m)
    if changes != 2 { expect not passes_last_check(:bare) }
    expect passes_last_check(:full) == (changes == 0)
    expect not passes_last_check(:full)
  })
}
