// A contact's new token has to show that it has their mailbox before it can issue a letter.
import json
import sql
import tasks
import server/scenarios { Reply, kill, start, wait }
import ./old_builds { with_old_room }
import ./scenes {
  Person, Room, admin, ask, confirm_address, finish, is_refused, mailed_code, new_contact, new_port,
  race, send_code, send_letter, set_address, sheet_rows, status_of, with_new_token, with_room,
}

with scenarios

// Ann has made requests 1, 2 and 3 to Zoe, who is confirmed and has issued the letter for 1, from
// the first of her three ports.
fn with_requests(scene: fn(Room)) {
  with_room(room => {
    a_ports = room.a_ports + [new_port(room.ann.tenant_id, "A-3")]
    z_ports = room.z_ports + [new_port(room.zoe.tenant_id, "Z-3")]
    expect a_ports.map(port => ask(room.ann, port, room.zoe).int_at("id")) == [1, 2, 3]
    confirm_address(room.zoe)
    expect send_letter(room.zoe, 1, z_ports[0]).status() == 201
    scene(Room { ..room, a_ports, z_ports })
  })
}

// Their `is_confirmed` and `may_issue_letters`, which they and staff are shown alike.
fn standing(person: Person) -> (Bool, Bool) {
  me = person.client.get("/me")
  expect admin().get("/contacts/{person.id}").body == me.body
  (me.json_at("is_confirmed") == "true", me.json_at("may_issue_letters") == "true")
}

fn orders_on_sheet() -> List<Text> { sheet_rows(admin()).map(row => row[0]) }

test "a new token can't issue a letter" {
  with_requests(room => {
    zoe = with_new_token(room.zoe)
    expect is_refused(send_letter(zoe, 2, room.z_ports[1]), 403, "token_unconfirmed")
    expect status_of(2) == "requested" and standing(zoe) == (true, false)
    expect is_refused(send_code(zoe, "aaaa-bbbb-cccc"), 403, "bad_code")
    expect standing(zoe) == (true, false)
  })
}

test "a new token costs no letter, and can do everything else at once" {
  with_requests(room => {
    sheet = sheet_rows(admin())
    zoe = with_new_token(room.zoe)
    expect sheet_rows(admin()) == sheet and orders_on_sheet() == ["1"]
    expect finish(admin(), 1).status() == 200
    expect zoe.client.get("/cross-connects").int_at("items.size") == 3
    expect zoe.client.post("/cross-connects/3/cancel", "").status() == 200
    expect ask(zoe, room.z_ports[1], room.ann).status() == 201
  })
}

test "a code lets its token issue letters, and not the next one" {
  with_requests(room => {
    zoe = with_new_token(room.zoe)
    expect send_code(zoe, mailed_code(zoe)).json_at("may_issue_letters") == "true"
    expect send_letter(zoe, 2, room.z_ports[1]).status() == 201
    expect is_refused(
      send_letter(with_new_token(zoe), 3, room.z_ports[2]),
      403,
      "token_unconfirmed",
    )
    expect orders_on_sheet() == ["1", "2"]
  })
}

test "a code that was mailed before the token was replaced still works" {
  with_requests(room => {
    code = mailed_code(room.zoe)
    expect send_code(with_new_token(room.zoe), code).json_at("may_issue_letters") == "true"
  })
}

test "one code settles both a new token and a new address" {
  with_requests(room => {
    zoe = with_new_token(room.zoe)
    expect set_address(zoe, "ZOE@example.com").json_at("may_issue_letters") == "false"
    expect is_refused(send_letter(zoe, 2, room.z_ports[1]), 403, "token_unconfirmed")

    expect set_address(zoe, "zoe@zenith.example").status() == 200
    expect admin().get("/cross-connects/1").text_at("lapse_reason") == "address_changed"
    expect is_refused(send_letter(zoe, 2, room.z_ports[1]), 403, "address_unconfirmed")

    confirm_address(zoe)
    letter = send_letter(zoe, 2, room.z_ports[1])
    expect letter.status() == 201 and letter.text_at("letter_email") == "zoe@zenith.example"
  })
}

test "a new token affects no colleague, and its refusal has its place among the others" {
  with_requests(room => {
    zak = new_contact(room.zoe.tenant_id, "zak")
    confirm_address(zak)
    zoe = with_new_token(room.zoe)
    expect standing(zak) == (true, true)
    expect is_refused(
      send_letter(with_new_token(zak), 2, room.z_ports[1]),
      403,
      "not_the_named_contact",
    )
    expect is_refused(send_letter(zoe, 1, room.z_ports[1]), 403, "token_unconfirmed")
  })
}

// ## Requests that overlap a replacement

test "a code that's on its way when its token is replaced never counts for the next token" {
  set_time_limit(5m)
  with_requests(room => {
    zoe = with_new_token(room.zoe)
    code = mailed_code(zoe)
    (confirmed, successor) = race(() => send_code(zoe, code), () => with_new_token(zoe))
    expect confirmed.status() is 200 | 401
    expect standing(successor) == (true, false)
    expect is_refused(send_letter(successor, 2, room.z_ports[1]), 403, "token_unconfirmed")
  })
}

test "a code whose body is still arriving when its token is replaced is refused, and not used up" {
  with_requests(room => {
    code = mailed_code(room.zoe)
    (late, successor) = tasks.all(
      () => send_code(Person { ..room.zoe, client: room.zoe.client.with_slow_body(1s) }, code),
      () => {
        wait(300ms)
        with_new_token(room.zoe)
      },
    )

    expect is_refused(late, 401, "token_replaced") and standing(successor) == (true, false)
    expect send_code(successor, code).json_at("may_issue_letters") == "true"
  })
}

test "a letter that races its token's replacement either stands or is refused" {
  set_time_limit(5m)
  with_requests(room => {
    (letter, _) =
      race(() => send_letter(room.zoe, 2, room.z_ports[1]), () => with_new_token(room.zoe))
    if letter.status() == 201 {
      expect orders_on_sheet() == ["1", "2"]
    } else {
      expect letter.status() == 401 and orders_on_sheet() == ["1"]
    }
  })
}

// ## Whatever happens to a token and an address

type Step = new_token | confirm | guess_code | move(mailbox: Mailbox, is_by_staff: Bool)
type Mailbox = zoe | noc

// Zoe tries a letter with her latest token after each step, and cancels it to free the port.
test "a letter only bears an address that its token has confirmed, and outlasts that token" (
  steps: [Step; 8],
) {
  set_time_limit(5m)
  with_requests(room => {
    var zoe = room.zoe, address = "zoe@example.com", waiting = 2
    var sheet = sheet_rows(admin()), confirmed_by_token: List<Text> = [address]
    for step in steps {
      match step {
        :new_token => {
          zoe = with_new_token(zoe)
          confirmed_by_token.clear()
        }
        :confirm => {
          wait(1h, jumps: 2)  // so that she isn't past her limit of codes
          confirm_address(zoe)
          confirmed_by_token.push(address)
        }
        :guess_code => expect is_refused(send_code(zoe, "aaaa-bbbb-cccc"), 403, "bad_code")
        :move(mailbox, is_by_staff) => {
          email = "{mailbox}@example.com"
          moved = if is_by_staff {
            admin().put("/contacts/{zoe.id}/email", json.object().put("email", email).finish())
          } else {
            set_address(zoe, email)
          }

          expect moved.status() == 200
          if email != address { sheet.clear() }
          address = email
        }
      }

      expect sheet_rows(admin()) == sheet
      letter = send_letter(zoe, waiting, room.z_ports[1])
      expect standing(zoe).1 == (letter.status() == 201)
      if letter.status() == 403 {
        expect step is not :confirm
        continue
      }

      expect confirmed_by_token.has(letter.text_at("letter_email"))
      expect zoe.client.post("/cross-connects/{waiting}/cancel", "").status() == 200
      waiting = ask(room.ann, room.a_ports[1], zoe).int_at("id")
    }
  })
}

// ## A database from before tokens were confirmed

// What `with_requests` has, and a tenant ACME.
const old_requests: Sql = """
  insert into tenant (name) values ('ACME');
  update contact set is_confirmed = true where id = 3;
  insert into cross_connect (a_tenant_id, a_port_id, requested_by, z_tenant_id, z_contact_id)
    values (1, 1, 2, 2, 3), (1, 2, 2, 2, 3), (1, 3, 2, 2, 3);
  update cross_connect
    set status = 'approved', z_port_id = 4, letter_email = 'zoe@example.com', issued_at = now()
    where id = 1
  """

test "a contact who was already confirmed issues letters until their token is next replaced" {
  with_old_room(:before_confirmed_tokens, [old_requests], (ann, zoe) => {
    expect standing(zoe) == (true, true) and standing(ann) == (false, false)
    expect send_letter(zoe, 2, 5).status() == 201

    successor = with_new_token(zoe)
    kill()
    start([])
    expect is_refused(send_letter(successor, 3, 6), 403, "token_unconfirmed")
    expect orders_on_sheet() == ["1", "2"]
  })
}
