import tasks
import server/scenarios
import ./scenes {
  admin, ask, hand_over, is_refused, new_contact, new_port, new_technician, new_tenant, status_of,
  with_room,
}

with scenarios, database

test "a request names the requester's own port and another tenant's contact" {
  with_room(room => {
    expect ask(room.ann, room.z_ports[0], room.zoe).status() == 404
    expect is_refused(ask(room.ann, room.a_ports[0], room.ann), 400, "same_tenant")
    expect room.ann.client.post("/cross-connects", `{"a_port_id":1,"z_contact_id":1}`).status()
      == 404
    expect admin().post("/cross-connects", `{"a_port_id":1,"z_contact_id":3}`).status() == 403

    asked = ask(room.ann, room.a_ports[0], room.zoe)
    expect asked.status() == 201 and asked.text_at("status") == "requested"
    shown = ["a_tenant", "a_port", "z_tenant", "z_contact"].map(field => asked.text_at(field))
    expect shown == ["Acme", "A-1", "Zenith", "zoe"]
    expect is_refused(ask(room.ann, room.a_ports[0], room.zoe), 409, "port_in_use")
  })
}

test "a port in use is refused in the same words for a request and for a handover" {
  with_room(room => {
    port = room.a_ports[0]
    expect ask(room.ann, port, room.zoe).int_at("id") == 1
    for refusal in [ask(room.ann, port, room.zoe), hand_over(port, room.zoe.tenant_id)] {
      expect is_refused(refusal, 409, "port_in_use")
      expect refusal.text_at("error") == "that port is part of cross-connect 1"
    }
  })
}

test "a lapse's reason isn't a status to list by" {
  with_room(room => {
    expect room.ann.client.get("/cross-connects?status=expired").status() == 400
  })
}

test "both tenants and the data center see a request, and a third tenant doesn't" {
  with_room(room => {
    id = ask(room.ann, room.a_ports[0], room.zoe).int_at("id")
    for client in [room.ann.client, room.zoe.client, new_technician("tess"), admin()] {
      expect client.get("/cross-connects/{id}").status() == 200
      expect client.get("/cross-connects?status=requested").int_at("items.size") == 1
      expect client.get("/cross-connects?status=approved").int_at("items.size") == 0
    }

    eve = new_contact(new_tenant("Evil"), "eve").client
    expect eve.get("/cross-connects").int_at("items.size") == 0
    expect eve.get("/cross-connects/{id}").status() == 404
    expect eve.post("/cross-connects/{id}/cancel", "").status() == 404
  })
}

test "either tenant or staff can cancel, once, which frees the port" {
  with_room(room => {
    tess = new_technician("tess")
    for client in [room.ann.client, room.zoe.client, admin()] {
      id = ask(room.ann, room.a_ports[0], room.zoe).int_at("id")
      expect tess.post("/cross-connects/{id}/cancel", "").status() == 403
      expect client.post("/cross-connects/{id}/cancel", "").status() == 200
      expect status_of(id) == "canceled"
      expect is_refused(client.post("/cross-connects/{id}/cancel", ""), 409, "not_pending")
    }
  })
}

test "when colleagues request one port at once, only one gets it" {
  with_room(room => {
    people = [
      room.ann,
      new_contact(room.ann.tenant_id, "al"),
      new_contact(room.ann.tenant_id, "bo"),
    ]
    replies = tasks.map_index(3, i => ask(people[i], room.a_ports[0], room.zoe))
    expect replies.count(reply => reply.status() == 201) == 1
    expect replies.count(reply => is_refused(reply, 409, "port_in_use")) == 2
  })
}

test "a retry gets the first reply, even if that was lost" {
  set_time_limit(5m)
  with_room(room => {
    ann = scenes.Person { ..room.ann, client: room.ann.client.with_header("idempotency-key", "k") }
    _ = simulate(only: [:lost_reply], () => ask(ann, room.a_ports[0], room.zoe))
    expect ask(ann, room.a_ports[0], room.zoe).status() == 201
    expect admin().get("/cross-connects").int_at("items.size") == 1
  })
}

// That's what a write meets while another's commit is waiting for the disk.
test "a write that conflicts fifty times in a row waits, and doesn't fail" {
  with_room(room => {
    scenes.write_rows([
      "create sequence tries",
      """
        create function conflict() returns trigger language plpgsql as $$ begin
          if nextval('tries') <= 50 then raise serialization_failure; end if;
          return null;
        end $$
        """,
      "create trigger conflict after insert on cross_connect execute function conflict()",
    ])

    expect ask(room.ann, room.a_ports[0], room.zoe).status() == 201
  })
}

test "a contact who is past their quota of writes can still read and cancel" {
  set_time_limit(5m)
  with_room(room => {
    id = ask(room.ann, room.a_ports[0], room.zoe).int_at("id")
    for _ in 1..1000 {
      expect room.ann.client.post("/cross-connects", `{}`).status() == 400
    }

    expect ask(room.ann, room.a_ports[1], room.zoe).status() == 429
    expect scenes.set_address(room.ann, "a@example.com").status() == 429
    for method in ["GET", "HEAD"] {
      expect room.ann.client.call(method, "/me", "").status() == 200
    }

    expect room.ann.client.post("/cross-connects/{id}/cancel", "").status() == 200
    expect ask(room.zoe, room.z_ports[0], room.ann).status() == 201
  })
}
