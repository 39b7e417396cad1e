import tasks
import server/db
import server/scenarios { checkpoint, day, move_clock, wait }
import ./database
import ./old_builds { with_old_room }
import ./scenes {
  Person, admin, age_letters, approve, ask, confirm_address, finish, is_refused, new_port,
  new_technician, notices_of, send_letter, set_address, wait_for_nightly_check, with_five_people,
  with_new_token, with_room,
}

with scenarios, database

fn cancel(person: Person, id: Int) -> Int {
  person.client.post("/cross-connects/{id}/cancel", "").status()
}

test "the requester and the named contact are told of each status, and nobody else" {
  with_five_people((room, others) => {
    tess = new_technician("tess")
    expect approve(room, 0) == 1
    zoe = with_new_token(room.zoe)
    expect finish(tess, 1).status() == 200
    shown = admin().post("/cross-connects/1/remove", "")

    for person in [room.ann, zoe] {
      expect notices_of(person) == ["1 requested", "1 approved", "1 installed", "1 removed"]
      listed = person.client.get("/me/notices")
      for at, field in ["requested_at", "issued_at", "installed_at", "ended_at"] {
        expect listed.text_at("items.{at}.at") == shown.text_at(field)
      }
    }

    for person in [others.abe, others.zak, others.eve] { expect notices_of(person).is_empty() }
    for client in [admin(), tess] { expect client.get("/me/notices").status() == 403 }
  })
}

test "a cancellation says whose it was, and neither a repeat nor a refusal makes a notice" {
  with_five_people((room, others) => {
    once = Person { ..room.ann, client: room.ann.client.with_header("idempotency-key", "first") }
    for _ in 0..2 {
      expect ask(once, room.a_ports[0], room.zoe).int_at("id") == 1
    }

    expect ask(room.ann, room.a_ports[1], room.zoe).int_at("id") == 2
    expect ask(room.ann, new_port(room.ann.tenant_id, "A-3"), room.zoe).int_at("id") == 3
    expect cancel(others.abe, 1) == 200 and cancel(room.zoe, 2) == 200
    expect admin().post("/cross-connects/3/cancel", "").status() == 200
    expect cancel(others.abe, 1) == 409

    for person in [room.ann, room.zoe] {
      expect notices_of(person) == [
        "1 requested", "2 requested", "3 requested",
        "1 canceled a_side", "2 canceled z_side", "3 canceled staff",
      ]
    }

    expect notices_of(others.abe).is_empty()
  })
}

test "a change of address tells each requester why their letter lapsed, and when" {
  with_five_people((room, others) => {
    expect approve(room, 0) == 1
    move_clock(day)
    expect approve(scenes.Room { ..room, ann: others.abe }, 1) == 2
    move_clock(day * 89 - 5m)
    wait_for_nightly_check()
    move_clock(10m)
    expect set_address(room.zoe, "z@example.com").status() == 200

    expect notices_of(room.zoe).last_items(2) == ["1 lapsed expired", "2 lapsed address_changed"]
    for (person, id) in [(room.ann, 1), (others.abe, 2)] {
      told = notices_of(person)
      expect told == notices_of(room.zoe).filter(notice => notice.starts_with("{id} "))
      expect person.client.get("/me/notices").text_at("items.{told.size - 1}.at")
        == admin().get("/cross-connects/{id}").text_at("ended_at")
    }
  })
}

test "requests that come at once, in both directions, each get their notices" {
  set_time_limit(5m)
  with_five_people((room, _) => {
    replies = simulate(only: [], () => tasks.map_index(4, i => {
      if i < 2 {
        ask(room.ann, room.a_ports[i], room.zoe)
      } else {
        ask(room.zoe, room.z_ports[i - 2], room.ann)
      }
    }))

    expect notices_of(room.ann) == notices_of(room.zoe)
    expect notices_of(room.ann).sorted()
      == replies.map(reply => "{reply.int_at("id")} requested").sorted()
  })
}

// ## The nightly check

// Moves the clock to this long before the next nightly check.
fn go_to_check(early_by: Duration = 0s) {
  since_last = (checkpoint().at - 2h.ms()) % day.ms()
  move_clock(day - Duration.from_ms(since_last) - early_by)
}

fn pass_nights(count: Int) {
  move_clock(day * (count - 1))
  go_to_check()
  wait_for_nightly_check()
}

test "a letter gets one warning, and one notice of its lapse, dated when it ran out" {
  with_five_people((room, _) => {
    go_to_check(early_by: -1m)
    expect approve(room, 0) == 1
    both_have: List<Text> = [
      "1 requested", "1 approved", "1 expiring", "1 lapsed expired", "2 requested",
    ]

    // It has 336 hours and a minute left, then a day less, and so on. At the last it has a minute.
    for (nights, count) in [(76, 2), (1, 3), (1, 3), (12, 3)] {
      pass_nights(nights)
      for person in [room.ann, room.zoe] { expect notices_of(person) == both_have[..count] }
    }

    move_clock(1h)
    expect ask(room.ann, room.a_ports[0], room.zoe).int_at("id") == 2
    pass_nights(1)
    for person in [room.ann, room.zoe] {
      expect notices_of(person) == both_have
      expect person.client.get("/me/notices").text_at("items.3.at")
        == admin().get("/cross-connects/1").text_at("expires_at")
    }
  })
}

test "a warning is due from 336 hours before a letter runs out until it does, to the microsecond" {
  (left, is_due) = each((336h + 1us, false), (336h, true), (1us, true), (0s, false))
  with_room(room => {
    confirm_address(room.zoe)
    expect approve(room, 0) == 1 and finish(admin(), approve(room, 1)).status() == 200
    database.in_transaction(tx => {
      for statement in age_letters(2160h - left) { tx.execute(db.unchecked(statement)) }
      _ = tell_of_expiring(edit tx, access.cross_connects_for_lapses(), limit: 1)
    })

    expect notices_of(room.ann).has("1 expiring") == is_due
  })
}

test "only a work order gets a warning" {
  with_room(room => {
    confirm_address(room.zoe)
    expect cancel(room.ann, approve(room, 0)) == 200
    expect finish(admin(), approve(room, 0)).status() == 200 and approve(room, 1) == 3
    pass_nights(80)
    expect notices_of(room.ann).filter(notice => notice.ends_with("expiring")) == ["3 expiring"]
  })
}

// Order 1 has ten days left, 2 ran out an hour ago, and 3 is a request.
const old_orders: Sql = """
  update contact set is_confirmed = true;
  alter table cross_connect disable trigger user;
  insert into cross_connect (a_tenant_id, a_port_id, requested_by, z_tenant_id, z_contact_id,
      status, z_port_id, letter_email, issued_at)
    values (1, 1, 2, 2, 3, 'approved', 4, 'zoe@example.com', now() - interval '1920 hours'),
      (1, 2, 2, 2, 3, 'approved', 5, 'zoe@example.com', now() - interval '2160 hours'),
      (1, 3, 2, 2, 3, 'requested', null, null, null);
  alter table cross_connect enable trigger user
  """

test "an older database gets no notices for the past, but its work orders get a warning" {
  with_old_room(:before_notices, [old_orders], (ann, zoe) => {
    pass_nights(1)
    for person in [ann, zoe] {
      expect notices_of(person) == ["2 lapsed expired", "1 expiring"]
    }
  })
}
