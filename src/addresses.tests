import tasks
import server/scenarios { becomes_true, checkpoint, kill, move_clock, set_peer, start, wait }
import ./scenes {
  admin, is_refused, mailed_code, new_contact, new_tenant, send_code, set_address, with_server,
}

with scenarios

test "a code confirms its own address once, and goes nowhere else" {
  with_server(() => {
    zenith = new_tenant("Zenith")
    (zoe, zak) = (new_contact(zenith, "zoe"), new_contact(zenith, "zak"))
    since = checkpoint()
    code = mailed_code(zoe)

    expect is_refused(send_code(zoe, "aaaa-bbbb-cccc"), 403, "bad_code")
    expect is_refused(send_code(zak, code), 403, "bad_code")
    expect zoe.client.get("/me").json_at("is_confirmed") == "false"
    expect send_code(zoe, code).json_at("is_confirmed") == "true"
    expect is_refused(send_code(zoe, code), 403, "bad_code")
    expect zak.client.get("/me").json_at("is_confirmed") == "false"
    expect since.places_reached(code) == [:mail("zoe@example.com")]
  })
}

test "a code lasts an hour" {
  with_server(() => {
    zoe = new_contact(new_tenant("Zenith"), "zoe")
    code = mailed_code(zoe)
    move_clock(61m)
    expect is_refused(send_code(zoe, code), 403, "bad_code")
  })
}

test "using a code ends its contact's other codes, and no other contact's" {
  with_server(() => {
    zenith = new_tenant("Zenith")
    (zoe, zak) = (new_contact(zenith, "zoe"), new_contact(zenith, "zak"))
    (codes, zaks) = (List.filled_by(3, _ => mailed_code(zoe)), mailed_code(zak))
    expect send_code(zoe, codes[1]).status() == 200
    for code in codes { expect is_refused(send_code(zoe, code), 403, "bad_code") }
    expect send_code(zak, zaks).status() == 200
  })
}

test "when its contact twice and a colleague race to use one code, it's used once, by its contact" {
  set_time_limit(5m)
  with_server(() => {
    zenith = new_tenant("Zenith")
    people = [new_contact(zenith, "zoe"), new_contact(zenith, "zak")]
    expect set_address(people[1], "zoe@example.com").status() == 200
    code = mailed_code(people[0])
    statuses =
      simulate(only: [], () => tasks.map_index(3, i => send_code(people[i % 2], code).status()))

    expect statuses.sorted() == [200, 403, 403]
    for i, person in people {
      expect person.client.get("/me").json_at("is_confirmed") == "{i == 0}"
    }
  })
}

test "a code that races a change of address never confirms the new one" {
  set_time_limit(5m)
  is_by_staff = each(false, true)
  with_server(() => {
    zoe = new_contact(new_tenant("Zenith"), "zoe")
    code = mailed_code(zoe)
    (confirmed, changed) = simulate(
      only: [],
      () => tasks.all(
        () => send_code(zoe, code),
        () => {
          if not is_by_staff { return set_address(zoe, "z@example.com") }
          admin().put("/contacts/{zoe.id}/email", `{"email":"z@example.com"}`)
        },
      ),
    )

    if confirmed.status() == 200 {
      expect confirmed.text_at("email") == "zoe@example.com"
    } else {
      expect is_refused(confirmed, 403, "bad_code")
    }

    me = zoe.client.get("/me")
    expect me.text_at("email") == "z@example.com" and me.json_at("is_confirmed") == "false"
    expect changed.body == me.body
  })
}

test "a new address has to be confirmed by a code of its own" {
  with_server(() => {
    zoe = new_contact(new_tenant("Zenith"), "zoe")
    expect send_code(zoe, mailed_code(zoe)).status() == 200
    expect set_address(zoe, "ZOE@Example.com").json_at("is_confirmed") == "true"

    old_code = mailed_code(zoe)
    expect set_address(zoe, "nonsense").status() == 400
    expect set_address(zoe, "Z@example.com").text_at("email") == "z@example.com"
    expect is_refused(send_code(zoe, old_code), 403, "bad_code")
    expect zoe.client.get("/me").json_at("is_confirmed") == "false"
    expect send_code(zoe, mailed_code(zoe)).json_at("is_confirmed") == "true"
  })
}

test "staff can change a contact's address, and a colleague can't" {
  with_server(() => {
    zenith = new_tenant("Zenith")
    (zoe, zak) = (new_contact(zenith, "zoe"), new_contact(zenith, "zak"))
    expect send_code(zoe, mailed_code(zoe)).status() == 200

    body = `{"email":"noc@example.com"}`
    expect zak.client.put("/contacts/{zoe.id}/email", body).status() == 403
    expect admin().put("/contacts/99/email", body).status() == 404
    changed = admin().put("/contacts/{zoe.id}/email", body)
    expect changed.json_at("is_confirmed") == "false" and zoe.client.get("/me").body == changed.body
  })
}

test "someone who isn't a contact is told so, however large their new address" {
  with_server(() => {
    body = json.object().put("email", "z".repeat(70_000)).finish()
    expect admin().put("/me/email", body).status() == 403
    expect new_contact(new_tenant("Zenith"), "zoe").client.put("/me/email", body).status() == 413
  })
}

test "a change of address that's repeated under its key isn't made again" {
  with_server(() => {
    zoe = new_contact(new_tenant("Zenith"), "zoe")
    for (client, path) in [(zoe.client, "/me/email"), (admin(), "/contacts/{zoe.id}/email")] {
      keyed = client.with_header("idempotency-key", "k")
      first = keyed.put(path, `{"email":"first@example.com"}`)
      expect first.status() == 200 and set_address(zoe, "second@example.com").status() == 200
      expect keyed.put(path, `{"email":"first@example.com"}`).body == first.body
      expect is_refused(keyed.put(path, `{"email":"third@example.com"}`), 409, "key_reused")
      expect zoe.client.get("/me").text_at("email") == "second@example.com"
    }
  })
}

test "a code is mailed once the relay is back" {
  with_server(() => {
    zoe = new_contact(new_tenant("Zenith"), "zoe")
    set_peer("smtp", :down)
    expect zoe.client.post("/me/email/code", "").status() == 202
    wait(10s)
    since = checkpoint()
    set_peer("smtp", :ok)
    expect becomes_true(5m, () => not since.outgoing_calls("MAIL zoe@example.com").is_empty())
  })
}

test "a contact can't have codes mailed to stranger after stranger" {
  with_server(() => {
    zenith = new_tenant("Zenith")
    zoe = new_contact(zenith, "zoe")
    for n in 0..=20 {
      expect set_address(zoe, "stranger{n}@example.com").status() == 200
      expect zoe.client.post("/me/email/code", "").status() == if n < 20 { 202 } else { 429 }
    }

    expect new_contact(zenith, "zak").client.post("/me/email/code", "").status() == 202
  })
}

test "a contact is sent 5 codes in an hour at one address, and no more" {
  set_time_limit(5m)
  with_server(() => {
    zoe = new_contact(new_tenant("Zenith"), "zoe")
    since = checkpoint()
    for _ in 0..5 { _ = mailed_code(zoe) }

    for n in 0..4 {
      wait(14m, jumps: 2)
      if n == 2 {
        kill()
        start([])
      }

      expect zoe.client.post("/me/email/code", "").status() == 202
      wait(10s)
      expect since.outgoing_calls("MAIL zoe@example.com").size == 5
    }

    wait(5m)
    expect send_code(zoe, mailed_code(zoe)).status() == 200
  })
}

test "requests for codes that come at once, to two copies, can't pass the limit together" {
  with_server(() => {
    zoe = new_contact(new_tenant("Zenith"), "zoe")
    since = checkpoint()
    for _ in 0..4 { _ = mailed_code(zoe) }
    scenarios.main_host().start_service("PORT=8200")
    wait(2s)
    copies = [zoe.client, zoe.client.with_port(8200)]
    expect tasks.map_index(4, i => copies[i % 2].post("/me/email/code", "").status()) == [202; 4]
    wait(20s)
    expect since.outgoing_calls("MAIL zoe@example.com").size == 5
  })
}

test "whatever address is accepted can be sent a code and confirmed" {
  set_time_limit(5m)
  local = each("zoe", "Zoe+x", "o'neil", "z..e", "zoé", "z".repeat(64), "z".repeat(65))
  domains = [
    "example.com",
    "Example.COM",
    "example",
    "example.",
    ".example",
    "example..com",
    "-x.example",
    "x_y.example",
    "exämple.com",
    "192.0.2.1",
    "[192.0.2.1]",
    "{"x".repeat(60)}.".repeat(4) + "com",
  ]

  with_server(() => {
    zoe = new_contact(new_tenant("Zenith"), "zoe")
    for domain in domains {
      status = set_address(zoe, "{local}@{domain}").status()
      if status == 400 { continue }
      expect status == 200 and send_code(zoe, mailed_code(zoe)).status() == 200
    }
  })
}
