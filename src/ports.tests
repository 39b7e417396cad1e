import tasks
import server/scenarios { Reply, day, kill, move_clock, start, wait }
import ./old_builds { insert_contact, old_contact, with_old_room }
import ./scenes {
  Person, Room, admin, approve, ask, confirm_address, finish, hand_over, is_refused, labels_of,
  new_contact, new_port, new_technician, new_tenant, notices_of, race, send_letter, sheet_rows,
  status_of, wait_for_nightly_check, with_room, with_server,
}

with scenarios

test "a tenant sees its own ports, and the data center sees them all" {
  with_server(() => {
    (acme, zenith) = (new_tenant("Acme"), new_tenant("Zenith"))
    _ = (new_port(acme, "A-1"), new_port(zenith, "Z-1"))
    expect new_contact(zenith, "zoe").client.get("/ports").json_at("items")
      == `[{"id":2,"tenant_id":2,"label":"Z-1"}]`
    expect new_technician("tess").get("/ports").int_at("items.size") == 2
  })
}

test "only staff register a port, and only once" {
  with_server(() => {
    (acme, _) = (new_tenant("Acme"), new_tenant("Zenith"))
    _ = new_port(acme, "A-1")
    expect is_refused(admin().post("/ports", `{"tenant_id":2,"label":"a-1"}`), 409, "label_taken")
    expect admin().post("/ports", `{"tenant_id":9,"label":"A-2"}`).status() == 404
    ann = new_contact(acme, "ann")
    expect ann.client.post("/ports", `{"tenant_id":1,"label":"A-2"}`).status() == 403
  })
}

// ## Handing a port over

// Bob works for Bolt, which has no ports. He, Ann and Zoe have confirmed their addresses.
fn with_bob(scene: fn(Room, Person)) {
  with_room(room => {
    bob = new_contact(new_tenant("Bolt"), "bob")
    for person in [room.ann, room.zoe, bob] { confirm_address(person) }
    scene(room, bob)
  })
}

test "a port that's handed over keeps its id and label, and only its new tenant requests from it" {
  with_bob((room, bob) => {
    handed = hand_over(room.a_ports[0], bob.tenant_id)
    expect handed.status() == 200 and handed.body == `{"id":1,"tenant_id":3,"label":"A-1"}`
    expect labels_of(bob) == ["A-1"] and labels_of(room.ann) == ["A-2"]
    for person in [room.ann, room.zoe, bob] { expect notices_of(person) == [] }

    expect ask(room.ann, room.a_ports[0], room.zoe).status() == 404
    asked = ask(bob, room.a_ports[0], room.zoe)
    expect asked.status() == 201 and asked.text_at("a_tenant") == "Bolt"
  })
}

test "only a port's new tenant issues a letter for it" {
  with_bob((room, bob) => {
    expect hand_over(room.z_ports[0], bob.tenant_id).status() == 200
    expect ask(room.ann, room.a_ports[0], room.zoe).int_at("id") == 1
    expect ask(room.ann, room.a_ports[1], bob).int_at("id") == 2
    expect send_letter(room.zoe, 1, room.z_ports[0]).status() == 404
    expect send_letter(bob, 2, room.z_ports[0]).status() == 201

    tess = new_technician("tess")
    expect sheet_rows(tess).map(row => row[..5].join(" ")) == ["2 Acme 'A-2 Bolt 'Z-1"]
    expect finish(tess, 2).status() == 200
  })
}

test "a cross-connect that has ended stays as it was, and with the tenants that it had" {
  with_bob((room, bob) => {
    expect finish(admin(), approve(room, 0)).status() == 200
    removed = admin().post("/cross-connects/1/remove", "")
    expect removed.text_at("a_tenant") == "Acme" and removed.text_at("z_tenant") == "Zenith"
    for port in [room.a_ports[0], room.z_ports[0]] {
      expect hand_over(port, bob.tenant_id).status() == 200
    }

    for client in [room.ann.client, room.zoe.client, admin()] {
      expect client.get("/cross-connects/1").body == removed.body
    }

    expect bob.client.get("/cross-connects/1").status() == 404
    id = ask(bob, room.a_ports[0], room.zoe).int_at("id")
    expect send_letter(room.zoe, id, room.z_ports[1]).status() == 201
    expect room.ann.client.get("/cross-connects/{id}").status() == 404
  })
}

test "a port can be handed back, and a repeat under a key doesn't hand it over again" {
  with_bob((room, bob) => {
    port = room.a_ports[0]
    id = ask(room.ann, port, room.zoe).int_at("id")
    expect room.ann.client.post("/cross-connects/{id}/cancel", "").status() == 200

    keyed = admin().with_header("idempotency-key", "k")
    first = hand_over(port, bob.tenant_id, keyed)
    expect first.status() == 200 and hand_over(port, room.ann.tenant_id).status() == 200
    repeat = hand_over(port, bob.tenant_id, keyed)
    expect repeat.status() == 200 and repeat.body == first.body
    expect labels_of(room.ann) == ["A-1", "A-2"] and labels_of(bob) == []

    expect hand_over(port, room.ann.tenant_id).status() == 200
    expect ask(room.ann, port, room.zoe).status() == 201
  })
}

test "only staff hand a port over, and only a real port to a real tenant" {
  with_bob((room, bob) => {
    for client in [room.ann.client, bob.client, new_technician("tess")] {
      expect hand_over(room.a_ports[0], bob.tenant_id, client).status() == 403
    }

    expect hand_over(999, bob.tenant_id).status() == 404
    expect hand_over(room.a_ports[0], 999).status() == 404
    for body in [`{}`, `{"tenant_id":null}`, `{"tenant_id":3,"label":"B-1"}`] {
      expect admin().put("/ports/1/tenant", body).status() == 400
    }

    expect labels_of(room.ann) == ["A-1", "A-2"]
  })
}

test "a port that's requested, approved or installed stays with its tenant" {
  with_bob((room, bob) => {
    (a_port, z_port) = (room.a_ports[0], room.z_ports[0])
    id = ask(room.ann, a_port, room.zoe).int_at("id")
    expect_held(a_port, room.ann, [room.zoe, bob])
    expect send_letter(room.zoe, id, z_port).status() == 201
    for status in ["approved", "installed"] {
      if status == "installed" { expect finish(admin(), id).status() == 200 }
      expect_held(a_port, room.ann, [room.zoe, bob])
      expect_held(z_port, room.zoe, [room.ann, bob])
      expect status_of(id) == status
    }

    // An installed cable holds its ports however old its letter is.
    move_clock(day * 100)
    expect_held(z_port, room.zoe, [bob])
    expect notices_of(room.ann) == ["1 requested", "1 approved", "1 installed"]
  })
}

fn expect_held(port: Int, owner: Person, others: [Person]) {
  ports = admin().get("/ports").body
  for other in others {
    expect is_refused(hand_over(port, other.tenant_id), 409, "port_in_use")
  }

  expect hand_over(port, 999).status() == 404
  expect hand_over(port, owner.tenant_id).status() == 200
  expect admin().get("/ports").body == ports
}

// The clock starts at 09:00, so the letter expires 17 hours before the nightly check.
test "a letter that has run out doesn't hold up a handover, which saves its lapse" {
  with_bob((room, bob) => {
    (port, owner) = each((room.a_ports[0], room.ann), (room.z_ports[0], room.zoe))
    id = approve(room, 0)
    move_clock(day * 90 - 5m)
    wait_for_nightly_check()
    expect_held(port, owner, [bob])
    move_clock(5m)
    (shown, told) = (admin().get("/cross-connects/{id}"), notices_of(owner))
    expect shown.text_at("status") == "lapsed"

    // Neither of these changes anything.
    expect hand_over(port, 999).status() == 404 and hand_over(port, owner.tenant_id).status() == 200
    expect notices_of(owner) == told

    expect hand_over(port, bob.tenant_id).status() == 200
    for person in [room.ann, room.zoe] {
      expect person.client.get("/cross-connects/{id}").body == shown.body
      expect notices_of(person) == told + ["{id} lapsed expired"]
    }

    // Putting the clock back doesn't revive it.
    move_clock(-1h)
    expect is_refused(finish(admin(), id), 409, "letter_lapsed") and notices_of(bob) == []
  })
}

fn expect_one_winner(taken: Reply, handed: Reply, bob: Person) {
  if taken.status() == 201 {
    expect is_refused(handed, 409, "port_in_use") and labels_of(bob) == []
  } else {
    expect taken.status() == 404 and handed.status() == 200 and labels_of(bob).size == 1
  }
}

test "of a request and a handover of its port at once, just one succeeds" {
  set_time_limit(5m)
  with_bob((room, bob) => {
    port = room.a_ports[0]
    (asked, handed) =
      race(() => ask(room.ann, port, room.zoe), () => hand_over(port, bob.tenant_id))
    expect_one_winner(asked, handed, bob)
  })
}

test "of a letter and a handover of its port at once, just one succeeds" {
  set_time_limit(5m)
  with_bob((room, bob) => {
    (id, port) = (ask(room.ann, room.a_ports[0], room.zoe).int_at("id"), room.z_ports[0])
    (letter, handed) =
      race(() => send_letter(room.zoe, id, port), () => hand_over(port, bob.tenant_id))
    expect_one_winner(letter, handed, bob)
  })
}

// Cross-connect 1, from A-1 to Z-1, has lapsed, and 2 is a request from A-2.
const old_cross_connects: Sql = """
  update contact set is_confirmed = true;
  alter table cross_connect disable trigger user;
  insert into cross_connect (a_tenant_id, a_port_id, requested_by, z_tenant_id, z_contact_id,
      status, z_port_id, letter_email, issued_at, lapse_reason, ended_at)
    values
      (1, 1, 2, 2, 3, 'lapsed', 4, 'zoe@example.com', now() - interval '2160 hours', 'expired', now()),
      (1, 2, 2, 2, 3, 'requested', null, null, null, null, null);
  alter table cross_connect enable trigger user
  """

test "a port in an older database is handed over for good, and its label stays taken" {
  rows: List<Sql> = [
    "insert into tenant (name) values ('Bolt')",
    insert_contact("bob", tenant_id: 3),
    old_cross_connects,
  ]
  with_old_room(:before_handovers, rows, (_, zoe) => {
    bob = old_contact("bob", id: 4, tenant_id: 3)
    lapsed = zoe.client.get("/cross-connects/1")
    expect hand_over(4, bob.tenant_id).status() == 200
    expect is_refused(hand_over(2, bob.tenant_id), 409, "port_in_use")

    kill()
    start([])
    expect labels_of(bob) == ["Z-1"] and labels_of(zoe) == ["Z-2", "Z-3"]
    expect lapsed.status() == 200 and zoe.client.get("/cross-connects/1").body == lapsed.body
    expect is_refused(admin().post("/ports", `{"tenant_id":2,"label":"z-1"}`), 409, "label_taken")
  })
}
