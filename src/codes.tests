// Whose a code is, and how many a contact gets.
import server/scenarios { checkpoint, wait }
import ./scenes {
  Person, is_refused, mailed_code, new_contact, new_tenant, send_code, set_address, with_server,
}

with scenarios

fn contact_at(email: Str, tenant_id: Int, name: Str) -> Person {
  person = new_contact(tenant_id, name)
  expect set_address(person, email).status() == 200
  person
}

fn is_confirmed(person: Person) -> Bool {
  person.client.get("/me").json_at("is_confirmed") == "true"
}

// Asks for a code, which gets 202, and returns it if one is mailed.
fn try_for_code(person: Person) -> Text? {
  since = checkpoint()
  asked = person.client.post("/me/email/code", "")
  expect asked.status() == 202
  wait(2s)
  mails = since.outgoing_calls("MAIL")
  expect mails.size <= 1
    and mails.size == since.outgoing_calls("MAIL {asked.text_at("email")}").size
  mails.first().map(mail => copy (mail.body.words().get(3) else panic("it has a code")))
}

test "contacts who share an address each have their own codes, in their own name" {
  with_server(() => {
    zenith = new_tenant("Zenith")
    (kim, lee) =
      (contact_at("noc@example.com", zenith, "Kim"), contact_at("noc@example.com", zenith, "Lee"))
    since = checkpoint()
    (first, second, lees) = (mailed_code(kim), mailed_code(kim), mailed_code(lee))

    expect is_refused(send_code(lee, first), 403, "bad_code") and not is_confirmed(lee)
    expect send_code(kim, first).status() == 200
    expect is_refused(send_code(kim, second), 403, "bad_code")
    expect send_code(lee, lees).status() == 200
    expect since.outgoing_calls("MAIL")
        .map(mail => (mail.body.contains("Kim"), mail.body.contains("Lee")))
      == [(true, false), (true, false), (false, true)]
  })
}

test "someone who takes my address uses up their own five codes, and none of mine" {
  with_server(() => {
    zoe = new_contact(new_tenant("Zenith"), "zoe")
    bob = contact_at("zoe@example.com", new_tenant("Bolt"), "bob")
    bobs = List.filled_by(5, _ => mailed_code(bob))
    expect try_for_code(bob) is none

    zoes = mailed_code(zoe)
    expect is_refused(send_code(zoe, bobs[0]), 403, "bad_code")
    expect send_code(zoe, zoes).status() == 200
    for email in ["bob@example.com", "zoe@example.com"] {
      expect set_address(bob, email).status() == 200
    }

    expect try_for_code(bob) is none
  })
}
