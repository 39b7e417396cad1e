import tasks
import time
import server/scenarios
import ./scenes {
  Room, admin, approve, ask, confirm_address, is_refused, new_contact, new_port, new_tenant,
  send_letter, status_of, with_room,
}

with scenarios

test "only the named contact issues a letter, once confirmed, for their own tenant's port" {
  with_room(room => {
    Room { ann, zoe, a_ports, z_ports } = room
    (zak, eve) = (new_contact(zoe.tenant_id, "zak"), new_contact(new_tenant("Evil"), "eve"))
    for person in [ann, zak, eve] { confirm_address(person) }
    id = ask(ann, a_ports[0], zoe).int_at("id")

    expect is_refused(send_letter(zoe, id, z_ports[0]), 403, "address_unconfirmed")
    confirm_address(zoe)
    expect is_refused(send_letter(ann, id, a_ports[1]), 403, "not_the_named_contact")
    expect is_refused(send_letter(zak, id, z_ports[0]), 403, "not_the_named_contact")
    expect send_letter(ann, id, z_ports[0]).status() == 404
    expect send_letter(eve, id, new_port(eve.tenant_id, "E-1")).status() == 404
    expect send_letter(zoe, id, a_ports[1]).status() == 404
    expect admin().post("/cross-connects/{id}/letter", `{"z_port_id":3}`).status() == 403
    expect status_of(id) == "requested"

    expect send_letter(zoe, id, z_ports[1]).status() == 201
    expect is_refused(send_letter(zoe, id, z_ports[0]), 409, "not_requested")
    seen = ann.client.get("/cross-connects/{id}")
    expect ["status", "z_port", "letter_email"].map(field => seen.text_at(field))
      == ["approved", "Z-2", "zoe@example.com"]
    expect time.parse(seen.text_at("issued_at")).map(at => at + 2160h)
      == time.parse(seen.text_at("expires_at"))
  })
}

test "a port that's in use on either side can't be used on either side, until that's canceled" {
  with_room(room => {
    Room { ann, zoe, a_ports, z_ports } = room
    for person in [ann, zoe] { confirm_address(person) }
    first = approve(room, 0)
    (to_zoe, to_ann) =
      (ask(ann, a_ports[1], zoe).int_at("id"), ask(zoe, z_ports[1], ann).int_at("id"))

    expect is_refused(send_letter(zoe, to_zoe, z_ports[0]), 409, "port_in_use")
    expect is_refused(send_letter(ann, to_ann, a_ports[0]), 409, "port_in_use")
    expect is_refused(ask(zoe, z_ports[0], ann), 409, "port_in_use")

    expect zoe.client.post("/cross-connects/{first}/cancel", "").status() == 200
    expect is_refused(send_letter(zoe, first, z_ports[0]), 409, "not_requested")
    expect send_letter(zoe, to_zoe, z_ports[0]).status() == 201
    expect send_letter(ann, to_ann, a_ports[0]).status() == 201
  })
}

test "when two letters and a request race for one port, only one gets it" {
  set_time_limit(5m)
  with_room(room => {
    Room { ann, zoe, a_ports, z_ports } = room
    confirm_address(zoe)
    ids = a_ports.map(port => ask(ann, port, zoe).int_at("id"))
    replies = simulate(only: [], () => tasks.map_index(3, i => {
      if i < 2 { send_letter(zoe, ids[i], z_ports[0]) } else { ask(zoe, z_ports[0], ann) }
    }))

    expect replies.count(reply => reply.status() == 201) == 1
    expect replies.count(reply => is_refused(reply, 409, "port_in_use")) == 2
  })
}
