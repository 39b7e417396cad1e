import tasks
import server/db
import server/row
import server/scenarios { day, move_clock, wait }
import ./lapses
import ./rules { Contact }
import ./scenes {
  Room, admin, age_letters, approve, ask, confirm_address, finish, is_refused, new_contact,
  new_port, new_technician, new_tenant, send_letter, set_address, sheet_rows, status_of,
  wait_for_nightly_check, with_room,
}

with scenarios, database

test "the sheet has just the approved work orders, and each is done once" {
  with_room(room => {
    tess = new_technician("tess")
    confirm_address(room.zoe)
    (id, waiting) = (approve(room, 0), ask(room.ann, room.a_ports[1], room.zoe).int_at("id"))
    expires_at = tess.get("/cross-connects/{id}").text_at("expires_at")
    expect sheet_rows(tess) == [["{id}", "Acme", "'A-1", "Zenith", "'Z-1", "zoe", expires_at]]
    expect room.zoe.client.get("/work-orders.csv").status() == 403
    expect finish(room.ann.client, id).status() == 403 and finish(tess, 99).status() == 404
    expect is_refused(finish(tess, waiting), 409, "no_letter")

    done = finish(tess, id)
    expect done.text_at("status") == "installed" and done.int_at("installed_by") == 4
    expect is_refused(finish(tess, id), 409, "already_installed")
    expect sheet_rows(tess).is_empty()
  })
}

// The order of the letters is neither that of the requests nor its reverse.
test "the sheet lists the letters that expire soonest first" {
  with_room(room => {
    confirm_address(room.zoe)
    a_ports = room.a_ports + [new_port(room.ann.tenant_id, "A-3")]
    z_ports = room.z_ports + [new_port(room.zoe.tenant_id, "Z-3")]
    ids = a_ports.map(port => ask(room.ann, port, room.zoe).int_at("id"))
    for at in [1, 2, 0] {
      expect send_letter(room.zoe, ids[at], z_ports[at]).status() == 201
      move_clock(1h)
    }

    expect sheet_rows(admin()).map(row => row[0]) == ["{ids[1]}", "{ids[2]}", "{ids[0]}"]
  })
}

test "no name runs as a formula in the sheet" {
  with_room(room => {
    evil = new_tenant("=CMD(), \"x\"")
    confirm_address(room.zoe)
    _ = approve(Room { ..room, ann: new_contact(evil, "eve"), a_ports: [new_port(evil, "@a")] }, 0)
    expect sheet_rows(admin())[0][1..3] == ["'=CMD(), \"x\"", "'@a"]
  })
}

test "a label that a spreadsheet would alter is quoted on the sheet, and nowhere else" {
  with_room(room => {
    confirm_address(room.zoe)
    (a_port, z_port) = (new_port(room.ann.tenant_id, "007"), new_port(room.zoe.tenant_id, "x,=1+1"))
    id = approve(Room { ..room, a_ports: [a_port], z_ports: [z_port] }, 0)
    expect sheet_rows(admin()).map(row => (row[2], row[4])) == [("'007", "'x,'=1+1")]
    shown = admin().get("/cross-connects/{id}")
    expect shown.text_at("a_port") == "007" and shown.text_at("z_port") == "x,=1+1"
  })
}

test "an expired letter is off the sheet and refused, before the nightly check" {
  with_room(room => {
    confirm_address(room.zoe)
    (in_time, late) = (approve(room, 0), approve(room, 1))
    move_clock(day * 90 - 1m)
    wait_for_nightly_check()
    expect finish(admin(), in_time).status() == 200 and sheet_rows(admin()).size == 1
    move_clock(1m)
    expect sheet_rows(admin()).is_empty()
    expect is_refused(finish(admin(), late), 409, "letter_lapsed")
  })
}

// What each part of the server makes of work order 1, at one and the same instant.
data Verdicts { is_installable: Bool, is_on_sheet: Bool, shown: Details, saved: Details }

fn verdicts_at(age: Duration, time_zone: Str) -> Verdicts {
  database.in_transaction(tx => {
    for statement in age_letters(age) { tx.execute(db.unchecked(statement)) }
    tx.execute(db.unchecked("select set_config('timezone', {time_zone}, true)"))
    rows = access.cross_connects_for_lapses()
    (order, now) = (row.required(tx.find<CrossConnect>(rows, 1)), database.now(edit tx))
    shown = details.get(edit tx, rows.read_only(), 1)
    expect order.issued_at == some(now - age) and shown.expires_at == some(now - age + 2160h)

    zoe = Contact { id: 3, tenant_id: 2, email: "zoe@example.com", is_confirmed: true }
    is_installable = {
      _ = rules.install(order, zoe, now)
      true
    } catch _ {
      false
    }

    is_on_sheet = not installable(edit tx, rows.read_only()).is_empty()
    _ = lapses.lapse_expired(edit tx, limit: 1)
    checked = row.required(tx.find<CrossConnect>(rows, 1))
    expect checked.status == shown.status
    Verdicts {
      is_installable,
      is_on_sheet,
      shown,
      saved: details.get(edit tx, rows.read_only(), 1),
    }
  })
}

// New York's clocks go forward on March 14, so ninety of its days are an hour short.
test "the list, the sheet and the nightly check agree with the decision to the microsecond" {
  time_zone = each("UTC", "America/New_York")
  with_room(room => {
    move_clock(day * 30)
    confirm_address(room.zoe)
    _ = approve(room, 0)
    for age in [-1us, 0s, 2159h, 2160h - 1us, 2160h] {
      found = verdicts_at(age, time_zone)
      expect found.is_installable == (0s <= age < 2160h)
      expect found.is_on_sheet == found.is_installable
      expect found.shown.status == if age < 2160h { :approved } else { :lapsed }
      expect found.saved == found.shown
    }
  })
}

test "a letter from the future is off the sheet and refused" {
  with_room(room => {
    confirm_address(room.zoe)
    id = approve(room, 0)
    move_clock(-1h)
    expect sheet_rows(admin()).is_empty()
      and is_refused(finish(admin(), id), 409, "letter_not_valid")
  })
}

test "an installed cable outlasts its letter, and keeps its ports until staff remove it" {
  with_room(room => {
    tess = new_technician("tess")
    confirm_address(room.zoe)
    (id, pending) = (approve(room, 0), approve(room, 1))
    expect finish(tess, id).status() == 200
    expect is_refused(admin().post("/cross-connects/{pending}/remove", ""), 409, "not_installed")

    expect set_address(room.zoe, "z@example.com").status() == 200
    expect is_refused(finish(tess, pending), 409, "letter_lapsed")
    move_clock(day * 100)
    wait_for_nightly_check()
    expect is_refused(room.zoe.client.post("/cross-connects/{id}/cancel", ""), 409, "not_pending")
    expect is_refused(ask(room.ann, room.a_ports[0], room.zoe), 409, "port_in_use")
    expect is_refused(ask(room.zoe, room.z_ports[0], room.ann), 409, "port_in_use")
    expect status_of(id) == "installed"

    for client in [tess, room.ann.client] {
      expect client.post("/cross-connects/{id}/remove", "").status() == 403
    }

    expect admin().post("/cross-connects/{id}/remove", "").text_at("status") == "removed"
    expect is_refused(finish(tess, id), 409, "ended")
    expect ask(room.zoe, room.z_ports[0], room.ann).status() == 201
  })
}

test "of an installation, a cancellation and a change of address at once, one decides" {
  set_time_limit(5m)
  with_room(room => {
    confirm_address(room.zoe)
    id = approve(room, 0)
    (done, canceled, changed) = simulate(
      only: [],
      () => tasks.all(
        () => finish(admin(), id).status(),
        () => room.ann.client.post("/cross-connects/{id}/cancel", "").status(),
        () => set_address(room.zoe, "z@example.com").status(),
      ),
    )
    expect changed == 200
    expect "{done} {canceled} {status_of(id)}" is "200 409 installed" | "409 200 canceled"
      | "409 409 lapsed"
  })
}
