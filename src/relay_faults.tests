// Mail about notices, when the relay or the server goes wrong.
import sql
import tasks
import server/scenarios {
  becomes_true, checkpoint, host, kill, move_clock, send_sigterm, set_peer, start, wait,
}
import ./database
import ./mail_text
import ./old_builds { insert_contact, with_old_room }
import ./scenes {
  Person, admin, approve, ask, confirm_address, listed_in, mail_to, mailed_code, new_contact,
  new_port, notices_of, send_letter, set_address, start_second_copy, with_five_people, with_room,
  write_rows,
}

with scenarios, database

test "mail outlasts an outage and a restart, and goes by the address at each try" {
  outage = each(scenarios.PeerResponse.down, :stall)
  with_five_people((room, _) => {
    expect ask(room.ann, room.a_ports[0], room.zoe).status() == 201
    wait(2m)
    set_peer("smtp", outage)
    expect send_letter(room.zoe, 1, room.z_ports[0]).status() == 201
    wait(5s)
    expect set_address(room.zoe, "zoe@zenith.example").status() == 200
    wait(70s)
    kill()
    since = checkpoint()
    set_peer("smtp", :ok)
    start([])
    wait(2m)

    both: List<Text> = ["1 was approved", "1 lapsed, because the Z-side contact's address changed"]
    expect mail_to("ann@example.com", since).map(listed_in) == [both]
    expect mail_to("zoe@example.com", since).is_empty()
    expect mail_to("zoe@zenith.example", since).map(mail => mail.header("subject"))
      == [mail_text.bare.subject]

    confirmed = checkpoint()
    confirm_address(room.zoe)
    wait(2m)
    expect mail_to("zoe@zenith.example", confirmed).map(listed_in) == [both]
  })
}

test "two copies send one mail for 250 notices, which lists the oldest 100" {
  set_time_limit(5m)
  with_five_people((room, _) => {
    anns = [room.ann, start_second_copy(room.ann)]
    write_rows(["insert into port select 100 + n, 1, 'P' || n from generate_series(0, 249) n"])
    set_peer("smtp", :down)
    for n in 0..250 {
      expect ask(anns[n % 2], 100 + n, room.zoe).int_at("id") == n + 1
    }

    since = checkpoint()
    set_peer("smtp", :ok)
    wait(4m)

    mails = mail_to("zoe@example.com", since)
    expect mails.map(listed_in) == [List.filled_by(100, n => "{n + 1} was requested")]
    expect mails[0].header("subject").starts_with("250 notices ")
    expect mails[0].body.contains("There are 150 more in the portal")
    expect notices_of(room.zoe) == List.filled_by(250, n => "{n + 1} requested")
  })
}

test "a steady stream of notices through two copies is mailed once a minute, and none waits two" {
  set_time_limit(5m)
  with_five_people((room, _) => {
    anns = [room.ann, start_second_copy(room.ann)]
    since = checkpoint()
    for n in 0..20 {
      expect ask(anns[n % 2], new_port(1, "P{n}"), room.zoe).status() == 201
      wait(13s)
      expect mail_to("zoe@example.com", since).flat_map(listed_in).size >= n - 8
    }

    wait(107s)
    mails = mail_to("zoe@example.com", since)
    expect mails.flat_map(listed_in) == List.filled_by(20, n => "{n + 1} was requested")
    for at in 1..mails.size { expect mails[at].at - mails[at - 1].at >= 60_000 }
  })
}

test "mail that's put off is tried again, and mail that's refused goes with the next notice" {
  code = each(451, 550)
  with_five_people((room, _) => {
    set_peer("smtp", :status(code))
    expect ask(room.ann, room.a_ports[0], room.zoe).status() == 201
    wait(5s)
    since = checkpoint()
    set_peer("smtp", :ok)
    wait(2m)
    expect mail_to("zoe@example.com", since).size == if code == 550 { 0 } else { 1 }

    expect ask(room.ann, room.a_ports[1], room.zoe).status() == 201
    wait(2m)
    expect mail_to("zoe@example.com", since).flat_map(listed_in)
      == ["1 was requested", "2 was requested"]
  })
}

fn count_refusals(person: Person, since: scenarios.Checkpoint) -> Int {
  since.log_lines().count(line => line.contains("mail for contact {person.id} ended as refused"))
}

test "a mail that's refused is tried again an hour later, even after a restart, and goes once" {
  code = each(550, 552)
  is_bare = each(false, true)
  with_five_people((room, others) => {
    (named, email) = if is_bare {
      (others.zak, "zak@example.com")
    } else {
      (room.zoe, "zoe@example.com")
    }

    set_peer("smtp", :status(code))
    began = checkpoint()
    expect ask(room.ann, room.a_ports[0], named).status() == 201
    wait(5s)
    expect count_refusals(named, began) == 1

    set_peer("smtp", :ok)
    since = checkpoint()
    kill()
    start([])
    wait(59m, jumps: 4)
    expect mail_to(email, since).is_empty()
    wait(3m)
    listed: List<Text> = if is_bare { [] } else { ["1 was requested"] }
    expect mail_to(email, since).map(listed_in) == [listed]
    wait(2h, jumps: 4)
    expect mail_to(email, since).size == 1
  })
}

test "a mail that's always refused has a try each hour, for days" {
  with_five_people((room, _) => {
    set_peer("smtp", :status(550))
    since = checkpoint()
    expect ask(room.ann, room.a_ports[0], room.zoe).status() == 201
    for tries, time in [0s, 1h, 1h, 100h, 1h] {
      move_clock(time)
      wait(10s)
      expect count_refusals(room.zoe, since) == tries + 1
    }
  })
}

test "while one contact's refused mail waits its hour, another's goes as usual" {
  with_five_people((room, others) => {
    set_peer("smtp", :status(550))
    began = checkpoint()
    expect ask(others.abe, room.a_ports[0], room.zoe).status() == 201
    wait(5s)
    expect count_refusals(room.zoe, began) == 1

    set_peer("smtp", :ok)
    since = checkpoint()
    expect ask(room.ann, room.a_ports[1], others.eve).status() == 201
    wait(2m)
    expect mail_to("ann@example.com", since).map(listed_in) == [["2 was requested"]]
    expect mail_to("zoe@example.com", since).is_empty()
  })
}

// An earlier build gave up on Ann's bare mail and on Zoe's full one, half an hour before the scene.
// Bob, who is contact 4, has had his.
const given_up: Sql = """
  update contact set is_confirmed = true where id = 3;
  insert into cross_connect (a_tenant_id, a_port_id, requested_by, z_tenant_id, z_contact_id)
    values (1, 1, 2, 2, 3), (1, 2, 2, 2, 4);
  insert into notice (contact_id, id, cross_connect_id, kind, at)
    select *, 'requested', now() from (values (2, 1, 1), (2, 2, 2), (3, 1, 1), (4, 1, 2)) told;
  insert into inbox values (2, 2), (3, 1), (4, 1);
  insert into outbox (id, due_at, not_before) select id, null, now() + interval '31 minutes' from inbox;
  insert into bare_mail values (4, 'bob@example.com', 1)
  """

test "mail that an earlier build gave up on is tried an hour after it was refused" {
  with_old_room(:before_hourly_retries, [insert_contact("bob", tenant_id: 2), given_up], (_, _) => {
    since = checkpoint()
    wait(28m, jumps: 2)
    expect mail_to("", since).is_empty()
    wait(4m)
    expect mail_to("zoe@example.com", since).map(listed_in) == [["1 was requested"]]
    expect mail_to("ann@example.com", since).size == 1 and mail_to("", since).size == 2
  })
}

test "notices that were refused at one address go to the next, once it's confirmed" {
  with_five_people((room, _) => {
    set_peer("smtp", :status(550))
    since = checkpoint()
    expect ask(room.ann, room.a_ports[0], room.zoe).status() == 201
    wait(2m)
    expect since.was_logged("mail for contact {room.zoe.id} ended as refused")
    set_peer("smtp", :ok)
    expect set_address(room.zoe, "z@example.com").status() == 200
    confirm_address(room.zoe)
    wait(2m)
    expect mail_to("z@example.com", since).flat_map(listed_in) == ["1 was requested"]
  })
}

test "a mail that the relay may have taken is sent again, but only as the limits allow" {
  is_killed = each(false, true)
  with_five_people((room, others) => {
    since = checkpoint()
    set_peer("smtp", if is_killed { :stall } else { :drop })
    expect ask(room.ann, room.a_ports[0], others.zak).status() == 201
    wait(5s)
    set_peer("smtp", :ok)
    if is_killed {
      kill()
      start([])
    }

    wait(3m)
    anns = mail_to("ann@example.com", since)
    expect anns.size == 2 and anns[1].at - anns[0].at >= 60_000
    expect mail_to("zak@example.com", since).size == 1
    move_clock(24h)
    wait(2m)
    expect mail_to("zak@example.com", since).size == 2
  })
}

test "mail that hangs holds up no request, no other contact's mail and no code" {
  set_time_limit(5m)
  with_five_people((room, others) => {
    stuck = List.filled_by(20, n => new_contact(room.zoe.tenant_id, "stuck{n}"))
    set_peer("smtp", :stall)
    began = checkpoint()
    for n, person in stuck {
      expect ask(room.ann, new_port(1, "P{n}"), person).status() == 201
    }

    wait(5s)
    expect mail_to("", began).size == 21

    set_peer("smtp", :ok)
    since = checkpoint()
    expect ask(room.ann, room.a_ports[0], others.eve).status() == 201
    expect checkpoint().at - since.at < 1000
    _ = mailed_code(room.ann)
    expect becomes_true(5s, () => mail_to("eve@example.com", since).size == 1)
  })
}

test "a shutdown in the middle of a mail doesn't send it twice" {
  with_five_people((room, _) => {
    since = checkpoint()
    set_peer("smtp", :slow(10s))
    expect ask(room.ann, room.a_ports[0], room.zoe).status() == 201
    wait(5s)
    send_sigterm()
    start([])
    wait(3m)
    expect mail_to("zoe@example.com", since).size == 1
  })
}

test "whatever fails, a saved request has its notices, and they're mailed within the limits" {
  set_time_limit(10m)
  with_room(room => {
    confirm_address(room.zoe)
    since = checkpoint()
    simulate(() => {
      _ = ask(room.ann, room.a_ports[0], room.zoe)
      wait(1s)
    })

    told = admin().get("/cross-connects").int_at("items.size")
    expect notices_of(room.ann).size == told and notices_of(room.zoe).size == told
    expect becomes_true(15m, () => mail_to("zoe@example.com", since).size >= told)
    wait(2m)
    zoes = mail_to("zoe@example.com", since)
    expect zoes.all(mail => listed_in(mail) == ["1 was requested"])
    for at in 1..zoes.size { expect zoes[at].at - zoes[at - 1].at >= 60_000 }
    anns = mail_to("ann@example.com", since)
    expect anns.size <= told and anns.all(mail => listed_in(mail).is_empty())
  })
}
