import server/scenarios { checkpoint, wait }
import ./scenes {
  admin, approve, ask, confirm_address, finish, listed_in, mail_to, new_port, new_technician,
  set_address, with_five_people, with_new_token,
}

with scenarios

test "both sides are mailed each notice once, whatever their token, and nobody else is" {
  with_five_people((room, _) => {
    tess = new_technician("tess")
    since = checkpoint()
    expect approve(room, 0) == 1
    _ = with_new_token(room.zoe)
    wait(5s)
    expect finish(tess, 1).status() == 200
    expect admin().post("/cross-connects/1/remove", "").status() == 200
    wait(2m)

    (anns, zoes) = (mail_to("ann@example.com", since), mail_to("zoe@example.com", since))
    for mails in [anns, zoes] {
      expect mails.flat_map(listed_in)
        == ["1 was requested", "1 was approved", "1 was installed", "1 was removed"]
      expect mails.size == 2 and mails[1].at - mails[0].at >= 60_000
    }

    expect mail_to("", since).size == 4
  })
}

test "contacts who share an address get a mail each, in their own name" {
  with_five_people((room, _) => {
    expect set_address(room.ann, "zoe@example.com").status() == 200
    since = checkpoint()
    confirm_address(room.ann)
    id = ask(room.ann, room.a_ports[0], room.zoe).int_at("id")
    wait(2m)

    at = admin().get("/cross-connects/{id}").text_at("requested_at")
    mails = mail_to("zoe@example.com", since)
    expect mails.all(mail => mail.header("subject") == "1 notice about your cross-connects")
    notice = """
      from the cross-connect portal.

      {at}: cross-connect 1 was requested.
        A side: Acme, port A-1
        Z side: Zenith, no port chosen
      """
    expect mails.map(mail => mail.body.lines().join("\n")).sorted() == [
      "This is for ann, {notice}",
      """
        This is for zoe, {notice}
          To issue its letter, POST /cross-connects/1/letter with your port's id as z_port_id.
          To decline, POST /cross-connects/1/cancel.
        """,
    ]
  })
}

test "mail that's on its way costs a request neither its answer nor its number" {
  set_time_limit(5m)
  with_five_people((room, _) => {
    ports = List.filled_by(48, n => new_port(room.ann.tenant_id, "P{n}"))
    since = checkpoint()
    for n, port in ports { expect ask(room.ann, port, room.zoe).int_at("id") == n + 1 }
    wait(2m)

    mails = mail_to("zoe@example.com", since)
    expect mails.size <= 2
    expect mails.flat_map(listed_in) == List.filled_by(48, n => "{n + 1} was requested")
  })
}
