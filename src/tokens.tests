// A contact's new token has to show that it has their mailbox before it can issue a letter.
import server/scenarios
import ./scenes {
  Room, ask, confirm_address, is_refused, new_port, send_letter, status_of, with_new_token,
  with_room,
}

with scenarios

// Ann has made requests 1, 2 and 3 to Zoe, who is confirmed and has issued the letter for 1, from
// the first of her three ports.
fn with_requests(scene: fn(Room)) {
  with_room(room => {
    a_ports = room.a_ports + [new_port(room.ann.tenant_id, "A-3")]
    z_ports = room.z_ports + [new_port(room.zoe.tenant_id, "Z-3")]
    expect a_ports.map(port => ask(room.ann, port, room.zoe).int_at("id")) == [1, 2, 3]
    confirm_address(room.zoe)
    expect send_letter(room.zoe, 1, z_ports[0]).status() == 201
    scene(Room { ..room, a_ports, z_ports })
  })
}

test "a new token can't issue a letter" {
  with_requests(room => {
    zoe = with_new_token(room.zoe)
    expect is_refused(send_letter(zoe, 2, room.z_ports[1]), 403, "token_unconfirmed")
    expect status_of(2) == "requested"
  })
}
