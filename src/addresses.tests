// Changing an address. lapses.tests has what that does to letters, and codes.tests to codes.
import server/scenarios
import ./scenes {
  admin, is_refused, mailed_code, new_contact, new_tenant, send_code, set_address, with_server,
}

with scenarios

test "staff can change a contact's address, and a colleague can't" {
  with_server(() => {
    zenith = new_tenant("Zenith")
    (zoe, zak) = (new_contact(zenith, "zoe"), new_contact(zenith, "zak"))
    expect send_code(zoe, mailed_code(zoe)).status() == 200

    body = `{"email":"noc@example.com"}`
    expect zak.client.put("/contacts/{zoe.id}/email", body).status() == 403
    expect admin().put("/contacts/99/email", body).status() == 404
    changed = admin().put("/contacts/{zoe.id}/email", body)
    expect changed.json_at("is_confirmed") == "false" and zoe.client.get("/me").body == changed.body
  })
}

test "someone who isn't a contact is told so, however large their new address" {
  with_server(() => {
    body = json.object().put("email", "z".repeat(70_000)).finish()
    expect admin().put("/me/email", body).status() == 403
    expect new_contact(new_tenant("Zenith"), "zoe").client.put("/me/email", body).status() == 413
  })
}

test "a change of address that's repeated under its key isn't made again" {
  with_server(() => {
    zoe = new_contact(new_tenant("Zenith"), "zoe")
    for (client, path) in [(zoe.client, "/me/email"), (admin(), "/contacts/{zoe.id}/email")] {
      keyed = client.with_header("idempotency-key", "k")
      first = keyed.put(path, `{"email":"first@example.com"}`)
      expect first.status() == 200 and set_address(zoe, "second@example.com").status() == 200
      expect keyed.put(path, `{"email":"first@example.com"}`).body == first.body
      expect is_refused(keyed.put(path, `{"email":"third@example.com"}`), 409, "key_reused")
      expect zoe.client.get("/me").text_at("email") == "second@example.com"
    }
  })
}

test "whatever address is accepted can be sent a code and confirmed" {
  set_time_limit(5m)
  local = each("zoe", "Zoe+x", "o'neil", "z..e", "zoé", "z".repeat(64), "z".repeat(65))
  domains = [
    "example.com",
    "Example.COM",
    "example",
    "example.",
    ".example",
    "example..com",
    "-x.example",
    "x_y.example",
    "exämple.com",
    "192.0.2.1",
    "[192.0.2.1]",
    "{"x".repeat(60)}.".repeat(4) + "com",
  ]

  with_server(() => {
    zoe = new_contact(new_tenant("Zenith"), "zoe")
    for domain in domains {
      status = set_address(zoe, "{local}@{domain}").status()
      if status == 400 { continue }
      expect status == 200 and send_code(zoe, mailed_code(zoe)).status() == 200
    }
  })
}
