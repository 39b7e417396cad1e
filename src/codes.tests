// Asking for a code, and using it. tokens.tests has what one does for a new token.
import random
import tasks
import server/scenarios { Reply, becomes_true, checkpoint, kill, move_clock, set_peer, start, wait }
import ./database
import ./scenes {
  Person, admin, approve, confirm_address, is_refused, mailed_code, new_contact, new_tenant,
  send_code, set_address, sheet_rows, start_second_copy, with_room, with_server, write_rows,
}

with scenarios, database

fn contact_at(email: Str, tenant_id: Int, name: Str) -> Person {
  person = new_contact(tenant_id, name)
  expect set_address(person, email).status() == 200
  person
}

fn is_confirmed(person: Person) -> Bool {
  person.client.get("/me").json_at("is_confirmed") == "true"
}

fn request_status(person: Person) -> Int { person.client.post("/me/email/code", "").status() }

// Asks for a code, which gets 202, and returns it if one is mailed.
fn try_for_code(person: Person) -> Text? {
  since = checkpoint()
  asked = person.client.post("/me/email/code", "")
  expect asked.status() == 202
  wait(2s)
  mails = since.outgoing_calls("MAIL")
  expect mails.size <= 1
    and mails.size == since.outgoing_calls("MAIL {asked.text_at("email")}").size
  mails.first().map(mail => copy (mail.body.words().get(3) else panic("it has a code")))
}

// ## Whose a code is, and how long it lasts

test "a code confirms its own address once, and goes nowhere else" {
  with_server(() => {
    zenith = new_tenant("Zenith")
    (zoe, zak) = (new_contact(zenith, "zoe"), new_contact(zenith, "zak"))
    since = checkpoint()
    code = mailed_code(zoe)

    expect is_refused(send_code(zoe, "aaaa-bbbb-cccc"), 403, "bad_code")
    expect is_refused(send_code(zak, code), 403, "bad_code")
    expect zoe.client.get("/me").json_at("is_confirmed") == "false"
    expect send_code(zoe, code).json_at("is_confirmed") == "true"
    expect is_refused(send_code(zoe, code), 403, "bad_code")
    expect zak.client.get("/me").json_at("is_confirmed") == "false"
    expect since.places_reached(code) == [:mail("zoe@example.com")]
  })
}

test "a code lasts an hour" {
  with_server(() => {
    zoe = new_contact(new_tenant("Zenith"), "zoe")
    code = mailed_code(zoe)
    move_clock(61m)
    expect is_refused(send_code(zoe, code), 403, "bad_code")
  })
}

test "using a code ends its contact's other codes, and no other contact's" {
  with_server(() => {
    zenith = new_tenant("Zenith")
    (zoe, zak) = (new_contact(zenith, "zoe"), new_contact(zenith, "zak"))
    (codes, zaks) = (List.filled_by(3, _ => mailed_code(zoe)), mailed_code(zak))
    expect send_code(zoe, codes[1]).status() == 200
    for code in codes { expect is_refused(send_code(zoe, code), 403, "bad_code") }
    expect send_code(zak, zaks).status() == 200
  })
}

test "when its contact twice and a colleague race to use one code, it's used once, by its contact" {
  set_time_limit(5m)
  with_server(() => {
    zenith = new_tenant("Zenith")
    people = [new_contact(zenith, "zoe"), new_contact(zenith, "zak")]
    expect set_address(people[1], "zoe@example.com").status() == 200
    code = mailed_code(people[0])
    statuses =
      simulate(only: [], () => tasks.map_index(3, i => send_code(people[i % 2], code).status()))

    expect statuses.sorted() == [200, 403, 403]
    for i, person in people {
      expect person.client.get("/me").json_at("is_confirmed") == "{i == 0}"
    }
  })
}

test "a code that races a change of address never confirms the new one" {
  set_time_limit(5m)
  is_by_staff = each(false, true)
  with_server(() => {
    zoe = new_contact(new_tenant("Zenith"), "zoe")
    code = mailed_code(zoe)
    (confirmed, changed) = simulate(
      only: [],
      () => tasks.all(
        () => send_code(zoe, code),
        () => {
          if not is_by_staff { return set_address(zoe, "z@example.com") }
          admin().put("/contacts/{zoe.id}/email", `{"email":"z@example.com"}`)
        },
      ),
    )

    if confirmed.status() == 200 {
      expect confirmed.text_at("email") == "zoe@example.com"
    } else {
      expect is_refused(confirmed, 403, "bad_code")
    }

    me = zoe.client.get("/me")
    expect me.text_at("email") == "z@example.com" and me.json_at("is_confirmed") == "false"
    expect changed.body == me.body
  })
}

test "a new address has to be confirmed by a code of its own" {
  with_server(() => {
    zoe = new_contact(new_tenant("Zenith"), "zoe")
    expect send_code(zoe, mailed_code(zoe)).status() == 200
    expect set_address(zoe, "ZOE@Example.com").json_at("is_confirmed") == "true"

    old_code = mailed_code(zoe)
    expect set_address(zoe, "nonsense").status() == 400
    expect set_address(zoe, "Z@example.com").text_at("email") == "z@example.com"
    expect is_refused(send_code(zoe, old_code), 403, "bad_code")
    expect zoe.client.get("/me").json_at("is_confirmed") == "false"
    expect send_code(zoe, mailed_code(zoe)).json_at("is_confirmed") == "true"
  })
}

test "contacts who share an address each have their own codes, in their own name" {
  with_server(() => {
    zenith = new_tenant("Zenith")
    (kim, lee) =
      (contact_at("noc@example.com", zenith, "Kim"), contact_at("noc@example.com", zenith, "Lee"))
    since = checkpoint()
    (first, second, lees) = (mailed_code(kim), mailed_code(kim), mailed_code(lee))

    expect is_refused(send_code(lee, first), 403, "bad_code") and not is_confirmed(lee)
    expect send_code(kim, first).status() == 200
    expect is_refused(send_code(kim, second), 403, "bad_code")
    expect send_code(lee, lees).status() == 200
    expect since.outgoing_calls("MAIL")
        .map(mail => (mail.body.contains("Kim"), mail.body.contains("Lee")))
      == [(true, false), (true, false), (false, true)]
  })
}

test "a code can be typed in capitals and with spaces, and only its hash is stored" {
  with_server(() => {
    zoe = new_contact(new_tenant("Zenith"), "zoe")
    code = mailed_code(zoe)
    expect send_code(zoe, " {code.upper_ascii().replace("-", " ")}").status() == 200
    for text in [code, code.replace("-", "")] {
      expect scenarios.count_writes_containing(text) == 0
    }
  })
}

fn with_key(person: Person, key: Str) -> Person {
  Person { ..person, client: person.client.with_header("idempotency-key", key) }
}

test "under one key, each request gets a new code, and a confirmation isn't made twice" {
  with_server(() => {
    zoe = new_contact(new_tenant("Zenith"), "zoe")
    codes = List.filled_by(2, _ => try_for_code(with_key(zoe, "ask")) else panic("it's mailed"))
    expect codes[0] != codes[1]
    expect send_code(with_key(zoe, "confirm"), codes[0]).status() == 200
    expect is_refused(send_code(with_key(zoe, "confirm"), codes[0]), 409, "already_done")
    expect is_confirmed(zoe)
  })
}

test "a code outlasts a restart but not a restore, which ends nothing else" {
  is_restored = each(false, true)
  with_room(room => {
    confirm_address(room.zoe)
    id = approve(room, 0)
    code = mailed_code(room.zoe)
    scenarios.send_sigterm()
    if is_restored { write_rows(["update st_origin set is_copy = true"]) }
    start([])

    used = send_code(room.zoe, code)
    expect if is_restored { is_refused(used, 403, "bad_code") } else { used.status() == 200 }
    expect sheet_rows(admin()).map(row => row[0]) == ["{id}"]
    expect room.zoe.client.get("/me").json_at("may_issue_letters") == "true"
    expect send_code(room.zoe, mailed_code(room.zoe)).status() == 200
  })
}

// ## When the relay is down

test "a code is mailed once the relay is back" {
  with_server(() => {
    zoe = new_contact(new_tenant("Zenith"), "zoe")
    set_peer("smtp", :down)
    expect zoe.client.post("/me/email/code", "").status() == 202
    wait(10s)
    since = checkpoint()
    set_peer("smtp", :ok)
    expect becomes_true(5m, () => not since.outgoing_calls("MAIL zoe@example.com").is_empty())
  })
}

test "a code that's waiting for the relay is dropped after an hour, or once another is used" {
  is_used = each(false, true)
  with_server(() => {
    zoe = new_contact(new_tenant("Zenith"), "zoe")
    code = mailed_code(zoe)
    set_peer("smtp", :down)
    expect try_for_code(zoe) is none
    if is_used { expect send_code(zoe, code).status() == 200 } else { move_clock(1h) }

    since = checkpoint()
    set_peer("smtp", :ok)
    wait(2m)
    _ = mailed_code(zoe)
    expect since.outgoing_calls("MAIL").size == 1
  })
}

// ## How many a contact gets

test "a contact is sent 5 codes in an hour at one address, and no more" {
  set_time_limit(5m)
  with_server(() => {
    zoe = new_contact(new_tenant("Zenith"), "zoe")
    since = checkpoint()
    for _ in 0..5 { _ = mailed_code(zoe) }

    for n in 0..4 {
      wait(14m, jumps: 2)
      if n == 2 {
        kill()
        start([])
      }

      expect zoe.client.post("/me/email/code", "").status() == 202
      wait(10s)
      expect since.outgoing_calls("MAIL zoe@example.com").size == 5
    }

    wait(5m)
    expect send_code(zoe, mailed_code(zoe)).status() == 200
  })
}

test "requests for codes that come at once, to two copies, can't pass the limit together" {
  with_server(() => {
    zoe = new_contact(new_tenant("Zenith"), "zoe")
    since = checkpoint()
    for _ in 0..4 { _ = mailed_code(zoe) }
    copies = [zoe, start_second_copy(zoe)]
    expect tasks.map_index(4, i => request_status(copies[i % 2])) == [202; 4]
    wait(20s)  // for a sixth mail, if there were one
    expect since.outgoing_calls("MAIL zoe@example.com").size == 5
  })
}

test "a contact can't have codes mailed to stranger after stranger" {
  with_server(() => {
    zenith = new_tenant("Zenith")
    zoe = new_contact(zenith, "zoe")
    for n in 0..=20 {
      expect set_address(zoe, "stranger{n}@example.com").status() == 200
      expect zoe.client.post("/me/email/code", "").status() == if n < 20 { 202 } else { 429 }
    }

    expect new_contact(zenith, "zak").client.post("/me/email/code", "").status() == 202
  })
}

test "someone who takes my address uses up their own five codes, and none of mine" {
  with_server(() => {
    zoe = new_contact(new_tenant("Zenith"), "zoe")
    bob = contact_at("zoe@example.com", new_tenant("Bolt"), "bob")
    bobs = List.filled_by(5, _ => mailed_code(bob))
    expect try_for_code(bob) is none

    zoes = mailed_code(zoe)
    expect is_refused(send_code(zoe, bobs[0]), 403, "bad_code")
    expect send_code(zoe, zoes).status() == 200
    for email in ["bob@example.com", "zoe@example.com"] {
      expect set_address(bob, email).status() == 200
    }

    expect try_for_code(bob) is none
  })
}

// ## Requests that are refused

// What a proxy passes on of a client at this IP address.
fn forwarded_for(person: Person, ip_address: Str) -> Person {
  Person { ..person, client: person.client.with_header("x-forwarded-for", ip_address) }
}

// Others ask until one gets 429, which is returned. That takes 600 codes. Unless the server is told
// that it's behind a proxy, it ignores their header, and every client has the same IP address.
fn crowd_out(tenant_id: Int) -> Reply {
  for n in 0..=600 by 20 {
    person = forwarded_for(new_contact(tenant_id, "other{n}"), "198.51.100.1")
    for at in 0..20 {
      if at % 5 == 0 {
        expect set_address(person, "other{n + at}@example.com").status() == 200
      }

      asked = person.client.post("/me/email/code", "")
      if asked.status() == 429 and n == 600 { return asked }
      expect asked.status() == 202
    }
  }

  panic("an IP address has a limit")
}

test "behind a proxy, each client's IP address has 600 codes of its own" {
  set_time_limit(5m)
  with_server(() => {
    kill()
    start(["STET_BEHIND_PROXY=http"])
    ann = new_contact(new_tenant("Acme"), "ann")
    expect crowd_out(new_tenant("Bolt")).header("retry-after").to_int() is some(1..=6)
    expect request_status(forwarded_for(ann, "198.51.100.1")) == 429
    expect request_status(forwarded_for(ann, "198.51.100.2")) == 202
  })
}

test "requests that get 429 for their IP address use up none of my codes" {
  set_time_limit(5m)
  tries = each(5, 25)  // The second is past her 20 requests an hour too.
  with_server(() => {
    zoe = new_contact(new_tenant("Zenith"), "zoe")
    _ = crowd_out(new_tenant("Bolt"))
    for _ in 0..tries { expect request_status(zoe) == 429 }
    wait(2m)
    expect send_code(zoe, mailed_code(zoe)).status() == 200
    for _ in 0..4 { _ = mailed_code(zoe) }
  })
}

test "a contact who keeps asking in vain uses up nothing that others at their IP address need" {
  set_time_limit(5m)
  with_server(() => {
    bob = new_contact(new_tenant("Bolt"), "bob")
    for n in 0..700 {
      expect request_status(bob) == if n < 20 { 202 } else { 429 }
    }

    expect request_status(new_contact(bob.tenant_id, "zoe")) == 202
  })
}

test "whatever goes wrong with a request, I can still be sent five codes" {
  set_time_limit(10m)
  with_server(() => {
    zoe = new_contact(new_tenant("Zenith"), "zoe")
    for _ in 0..4 { _ = mailed_code(zoe) }
    since = checkpoint()
    simulate(() => { _ = zoe.client.post("/me/email/code", "") })
    expect request_status(zoe) == 202
    expect becomes_true(15m, () => not since.outgoing_calls("MAIL").is_empty())
  })
}

// ## A model, written from the rules

// Time passes in turns of 25 minutes, so an hour is over after three.
data Mailed { code: Text, who: Int, email: Text, turn: Int, is_ended: Bool = false }

fn Mailed.is_recent_for(self, who: Int, email: Str, turn: Int) -> Bool {
  @who == who and @email == email and turn - @turn < 3
}

test "a contact's codes depend on nothing that anyone else does" {
  set_time_limit(5m)
  var rng = random.new(each(1, 2))
  mailboxes: List<Text> = ["noc@example.com", "ops@example.com"]
  with_server(() => {
    tenants = [new_tenant("Zenith"), new_tenant("Bolt")]
    people = List.filled_by(3, n => contact_at(mailboxes[0], tenants[n / 2], "person{n}"))
    var emails = List.filled(3, mailboxes[0]), confirmed = [false; 3]
    var mailed = List<Mailed>(), turn = 0, withheld = 0
    for _ in 0..200 {
      who = rng.below(3)
      match rng.below(40) {
        0..=19 => {
          has_room = mailed.count(mail => mail.is_recent_for(who, emails[who], turn)) < 5
          sent = try_for_code(people[who])
          expect (sent is not none) == has_room
          if sent is some(code) {
            mailed.push(Mailed { code, who, email: emails[who], turn })
          } else {
            withheld += 1
          }
        }
        20..=33 => {
          picked = copy (rng.choice(mailed.last_items(12)) else continue)
          if not picked.is_ended and picked.is_recent_for(who, emails[who], turn) {
            expect send_code(people[who], picked.code).status() == 200
            confirmed[who] = true
            for edit mail in mailed {
              if mail.who == who { mail.is_ended = true }
            }
          } else {
            expect is_refused(send_code(people[who], picked.code), 403, "bad_code")
          }
        }
        34..=38 => {
          emails[who] = mailboxes[if emails[who] == mailboxes[0] { 1 } else { 0 }]
          confirmed[who] = false
          expect set_address(people[who], emails[who]).status() == 200
        }
        else => {
          kill()
          move_clock(25m)
          start([])
          turn += 1
        }
      }

      expect is_confirmed(people[who]) == confirmed[who]
    }

    // The walk went far enough to be worth comparing.
    expect turn >= 3 and withheld > 0 and mailed.any(mail => mail.is_ended)
  })
}
