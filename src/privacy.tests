// Each scene is played with and without something that Acme and Zenith keep to themselves. Eve does
// business with both, and every reply to her has to be the same, refusals included.
import server/scenarios
import server/two_worlds
import ./database
import ./scenes {
  Person, Room, admin, approve, ask, confirm_address, finish, hand_over, mailed_code, new_contact,
  new_port, new_room, new_tenant, send_code, send_letter, set_address, with_server, write_rows,
}

with scenarios, database

// Eve has asked Zoe for a cross-connect, and Ann has asked Eve for `awaiting_letter`.
data Outsider { eve: Person, free_port: Int, awaiting_letter: Int }

fn new_outsider(room: Room) -> Outsider {
  eve = new_contact(new_tenant("Evil"), "eve")
  confirm_address(eve)
  expect ask(eve, new_port(eve.tenant_id, "E-1"), room.zoe).status() == 201
  Outsider {
    awaiting_letter: ask(room.ann, new_port(room.ann.tenant_id, "A-0"), eve).int_at("id"),
    free_port: new_port(eve.tenant_id, "E-2"),
    eve,
  }
}

// Ids come from counters, so a gap in them does tell how many rows others have added (NOTES.md).
// This evens that out, so that the rest of a reply can be compared.
fn skip_ids() {
  write_rows(["select setval('cross_connect_id_seq', 50), setval('port_id_seq', 50)"])
}

// Sends the requests whose inputs have to agree, which two_worlds wouldn't make up.
fn Outsider.pry(self, room: Room, ids: [Int], ports: [Int]) {
  for id in ids {
    expect @eve.client.get("/cross-connects/{id}").status() == 404
    expect @eve.client.post("/cross-connects/{id}/cancel", "").status() == 404
    expect send_letter(@eve, id, @free_port).status() == 404
  }

  for port in ports {
    expect ask(@eve, port, room.zoe).status() == 404
    expect send_letter(@eve, @awaiting_letter, port).status() == 404
  }

  expect ask(@eve, @free_port, room.zoe).status() == 201
}

const lists: List<Text> = [
  "/me/notices",
  "/ports?limit=1",
  "/cross-connects?limit=1",
  "/cross-connects?status=requested",
  "/cross-connects?status=approved",
  "/cross-connects?status=installed",
  "/cross-connects?status=lapsed",
]

test "a contact can't tell what cross-connects other tenants have" {
  set_time_limit(10m)
  two_worlds.run(with_server, worlds => {
    room = new_room()
    outsider = new_outsider(room)
    confirm_address(room.zoe)
    _ = worlds.secretly(owner: room.ann.client, outsiders: [outsider.eve.client], () => {
      expect room.zoe.client.post("/cross-connects/{approve(room, 0)}/cancel", "").status() == 200
      expect finish(admin(), approve(room, 0)).status() == 200
      _ = approve(room, 1)
      ask(room.ann, new_port(room.ann.tenant_id, "A-3"), room.zoe)
    })

    skip_ids()
    outsider.pry(room, [3, 4, 5, 6], room.a_ports + room.z_ports)
    worlds.also_get(lists)
  })
}

test "a contact can't tell what ports other tenants have" {
  set_time_limit(10m)
  two_worlds.run(with_server, worlds => {
    room = new_room()
    outsider = new_outsider(room)
    added = worlds.secretly(owner: room.zoe.client, outsiders: [outsider.eve.client], () => {
      admin().post("/ports", `{"tenant_id":2,"label":"Z-3"}`)
    })

    skip_ids()
    outsider.pry(room, [], [added.int_at("id")])
    worlds.also_get(lists)
  })
}

test "a contact can't tell what a port was used for before it was theirs" {
  set_time_limit(10m)
  two_worlds.run(with_server, worlds => {
    room = new_room()
    outsider = new_outsider(room)
    confirm_address(room.zoe)
    _ = worlds.secretly(owner: room.ann.client, outsiders: [outsider.eve.client], () => {
      id = approve(room, 0)
      expect finish(admin(), id).status() == 200
      admin().post("/cross-connects/{id}/remove", "")
    })

    skip_ids()
    for port in [room.a_ports[0], room.z_ports[0]] {
      expect hand_over(port, outsider.eve.tenant_id).status() == 200
    }

    expect ask(outsider.eve, room.a_ports[0], room.zoe).status() == 201
    outsider.pry(room, [3], [])
    worlds.also_get(lists + ["/ports", "/cross-connects?status=removed"])
  })
}

// Zoe also uses up her codes for the hour, and has one left that works.
test "a contact can't tell another's address, or whether it's confirmed" {
  set_time_limit(10m)
  two_worlds.run(with_server, worlds => {
    room = new_room()
    outsider = new_outsider(room)
    _ = worlds.secretly(owner: room.zoe.client, outsiders: [outsider.eve.client], () => {
      changed = set_address(room.zoe, "noc@example.com")
      confirm_address(room.zoe)
      for _ in 0..4 { _ = mailed_code(room.zoe) }
      changed
    })

    outsider.pry(room, [], [])
    expect set_address(outsider.eve, "noc@example.com").status() == 200
    expect outsider.eve.client.post("/me/email/code", "").status() == 202
    expect send_code(outsider.eve, "aaaa-bbbb-cccc").status() == 403
  })
}
