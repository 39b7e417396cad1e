import tasks
import server/scenarios { day, move_clock, wait }
import ./scenes {
  Person, admin, approve, ask, finish, is_refused, new_port, new_technician, notices_of,
  send_letter, set_address, with_five_people, with_new_token,
}

with scenarios

fn cancel(person: Person, id: Int) -> Int {
  person.client.post("/cross-connects/{id}/cancel", "").status()
}

test "the requester and the named contact are told of each status, and nobody else" {
  with_five_people((room, others) => {
    tess = new_technician("tess")
    expect approve(room, 0) == 1
    zoe = with_new_token(room.zoe)
    expect finish(tess, 1).status() == 200
    shown = admin().post("/cross-connects/1/remove", "")

    for person in [room.ann, zoe] {
      expect notices_of(person) == ["1 requested", "1 approved", "1 installed", "1 removed"]
      listed = person.client.get("/me/notices")
      for at, field in ["requested_at", "issued_at", "installed_at", "ended_at"] {
        expect listed.text_at("items.{at}.at") == shown.text_at(field)
      }
    }

    for person in [others.abe, others.zak, others.eve] { expect notices_of(person).is_empty() }
    for client in [admin(), tess] { expect client.get("/me/notices").status() == 403 }
  })
}

test "a cancellation says whose it was, and neither a repeat nor a refusal makes a notice" {
  with_five_people((room, others) => {
    once = Person { ..room.ann, client: room.ann.client.with_header("idempotency-key", "first") }
    for _ in 0..2 {
      expect ask(once, room.a_ports[0], room.zoe).int_at("id") == 1
    }

    expect ask(room.ann, room.a_ports[1], room.zoe).int_at("id") == 2
    expect ask(room.ann, new_port(room.ann.tenant_id, "A-3"), room.zoe).int_at("id") == 3
    expect cancel(others.abe, 1) == 200 and cancel(room.zoe, 2) == 200
    expect admin().post("/cross-connects/3/cancel", "").status() == 200
    expect cancel(others.abe, 1) == 409

    for person in [room.ann, room.zoe] {
      expect notices_of(person) == [
        "1 requested", "2 requested", "3 requested",
        "1 canceled a_side", "2 canceled z_side", "3 canceled staff",
      ]
    }

    expect notices_of(others.abe).is_empty()
  })
}

test "a change of address tells each requester why their letter lapsed, and when" {
  with_five_people((room, others) => {
    expect approve(room, 0) == 1
    move_clock(day)
    expect approve(scenes.Room { ..room, ann: others.abe }, 1) == 2
    move_clock(day * 89 - 5m)
    wait(20s)
    move_clock(10m)
    expect set_address(room.zoe, "z@example.com").status() == 200

    expect notices_of(room.zoe).last_items(2) == ["1 lapsed expired", "2 lapsed address_changed"]
    for (person, id) in [(room.ann, 1), (others.abe, 2)] {
      told = notices_of(person)
      expect told == notices_of(room.zoe).filter(notice => notice.starts_with("{id} "))
      expect person.client.get("/me/notices").text_at("items.{told.size - 1}.at")
        == admin().get("/cross-connects/{id}").text_at("ended_at")
    }
  })
}

test "requests that come at once, in both directions, each get their notices" {
  set_time_limit(5m)
  with_five_people((room, _) => {
    replies = simulate(only: [], () => tasks.map_index(4, i => {
      if i < 2 {
        ask(room.ann, room.a_ports[i], room.zoe)
      } else {
        ask(room.zoe, room.z_ports[i - 2], room.ann)
      }
    }))

    expect notices_of(room.ann) == notices_of(room.zoe)
    expect notices_of(room.ann).sorted()
      == replies.map(reply => "{reply.int_at("id")} requested").sorted()
  })
}
