import tasks
import server/scenarios { becomes_true, day, kill, move_clock, start }
import server/test_db
import ./scenes {
  admin, approve, ask, confirm_address, is_refused, new_contact, race, send_letter, set_address,
  status_of, wait_for_nightly_check, with_room,
}

with scenarios, database

fn saved_statuses() -> Text {
  rows = test_db.rows("select status from cross_connect order by id")
  rows.map(row => row[0] else "null").join(" ")
}

fn reason_of(id: Int) -> Text { admin().get("/cross-connects/{id}").text_at("lapse_reason") }

// The clock starts at 09:00, so these letters expire 17 hours before the nightly check.
test "a letter lapses at ninety days, and the nightly check saves that" {
  with_room(room => {
    confirm_address(room.zoe)
    older = approve(room, 0)
    move_clock(day)
    newer = approve(room, 1)

    // The check that this makes due runs meanwhile, and has to leave the letter alone.
    move_clock(day * 89 - 5m)
    expect scenarios.consistently(20s, () => status_of(older) == "approved")
    move_clock(5m)
    expect admin().get("/cross-connects?status=approved").int_at("items.0.id") == newer
    shown = admin().get("/cross-connects/{older}")
    expect shown.text_at("status") == "lapsed" and shown.text_at("lapse_reason") == "expired"
    expect shown.text_at("ended_at") == shown.text_at("expires_at")
    expect is_refused(admin().post("/cross-connects/{older}/cancel", ""), 409, "not_pending")
    expect saved_statuses() == "approved approved"

    move_clock(17h)
    expect becomes_true(1m, () => saved_statuses() == "lapsed approved")
    expect admin().get("/cross-connects/{older}").body == shown.body
  })
}

test "a night that the server was off is made up for" {
  with_room(room => {
    confirm_address(room.zoe)
    _ = (approve(room, 0), ask(room.ann, room.a_ports[1], room.zoe))
    kill()
    move_clock(day * 400)
    start([])
    expect becomes_true(1m, () => saved_statuses() == "lapsed requested")
  })
}

test "the nightly check goes on until it has had every letter, however small its batches" {
  limit = each(1, 2, 3)
  with_room(first => {
    confirm_address(first.zoe)
    room = scenes.Room {
      ..first,
      a_ports: List.filled_by(6, n => scenes.new_port(first.ann.tenant_id, "A{n}")),
      z_ports: List.filled_by(6, n => scenes.new_port(first.zoe.tenant_id, "Z{n}")),
    }

    for n in 0..6 {
      if n == 3 { move_clock(day * 5) }
      _ = approve(room, n)
    }

    kill()  // so that this test's is the only check
    move_clock(day * 86)
    check_letters(limit) catch e { panic("the check failed: {e.operator_message()}") }

    expect saved_statuses() == "lapsed lapsed lapsed approved approved approved"
    warned = test_db.rows("select cross_connect_id from notice where kind = 'expiring' order by 1")
    expect warned.map(row => row[0] else "null").join(" ") == "4 4 5 5 6 6"
  })
}

test "an expired letter's ports are free before the nightly check" {
  with_room(room => {
    confirm_address(room.zoe)
    _ = (approve(room, 0), approve(room, 1))
    move_clock(day * 90 - 5m)
    wait_for_nightly_check()
    move_clock(5m)
    expect saved_statuses() == "approved approved"

    id = ask(room.ann, room.a_ports[0], room.zoe).int_at("id")
    expect send_letter(room.zoe, id, room.z_ports[1]).status() == 201
    expect saved_statuses() == "lapsed lapsed approved"
  })
}

test "a new address lapses that contact's letters for good, whoever changes it" {
  with_room(room => {
    zak = new_contact(room.zoe.tenant_id, "zak")
    for person in [room.zoe, zak] { confirm_address(person) }
    (zoes, zaks) = (approve(room, 0), approve(scenes.Room { ..room, zoe: zak }, 1))

    expect set_address(room.ann, "a@example.com").status() == 200
    expect set_address(room.zoe, "ZOE@example.com").status() == 200
    expect saved_statuses() == "approved approved"

    expect set_address(room.zoe, "z@example.com").status() == 200
    expect set_address(room.zoe, "zoe@example.com").status() == 200
    confirm_address(room.zoe)
    expect saved_statuses() == "lapsed approved" and reason_of(zoes) == "address_changed"
    expect is_refused(send_letter(room.zoe, zoes, room.z_ports[0]), 409, "not_requested")

    _ = approve(room, 0)
    expect admin().put("/contacts/{zak.id}/email", `{"email":"noc@example.com"}`).status() == 200
    expect saved_statuses() == "lapsed lapsed approved" and reason_of(zaks) == "address_changed"
  })
}

test "a letter that had already expired keeps that reason when its contact's address changes" {
  with_room(room => {
    confirm_address(room.zoe)
    older = approve(room, 0)
    move_clock(day)
    newer = approve(room, 1)
    move_clock(day * 89 - 5m)
    wait_for_nightly_check()
    move_clock(10m)
    shown = admin().get("/cross-connects/{older}")
    expect saved_statuses() == "approved approved"

    expect set_address(room.zoe, "z@example.com").status() == 200
    expect saved_statuses() == "lapsed lapsed"
    expect reason_of(older) == "expired" and reason_of(newer) == "address_changed"
    expect admin().get("/cross-connects/{older}").body == shown.body
  })
}

test "a letter that races a change of address never stands" {
  set_time_limit(5m)
  with_room(room => {
    confirm_address(room.zoe)
    id = ask(room.ann, room.a_ports[0], room.zoe).int_at("id")
    (letter, change) = race(
      () => send_letter(room.zoe, id, room.z_ports[0]),
      () => set_address(room.zoe, "z@example.com"),
    )
    expect change.status() == 200
    if letter.status() == 201 {
      expect status_of(id) == "lapsed"
    } else {
      expect is_refused(letter, 403, "address_unconfirmed") and status_of(id) == "requested"
    }
  })
}

test "two changes of address and two requests at once lapse each letter once, and nothing else" {
  set_time_limit(5m)
  with_room(room => {
    confirm_address(room.zoe)
    _ = approve(room, 0)
    statuses = simulate(only: [], () => tasks.map_index(4, i => match i {
      0 => set_address(room.zoe, "z@example.com").status()
      1 => admin().put("/contacts/{room.zoe.id}/email", `{"email":"noc@example.com"}`).status()
      2 => ask(room.ann, room.a_ports[1], room.zoe).status()
      else => ask(room.zoe, room.z_ports[1], room.ann).status()
    }))

    expect statuses == [200, 200, 201, 201] and saved_statuses() == "lapsed requested requested"
    for person in [room.ann, room.zoe] {
      told = scenes.notices_of(person)
      expect told.size == 5 and told.has("1 lapsed address_changed")
    }
  })
}

test "a mistyped address that can't be confirmed is refused, and lapses nothing" {
  with_room(room => {
    confirm_address(room.zoe)
    id = approve(room, 0)
    expect set_address(room.zoe, "zoe@example").status() == 400
    expect status_of(id) == "approved"
  })
}
