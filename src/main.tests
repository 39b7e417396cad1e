// Tests of the whole server: as it starts, against a model of the spec, and as every kind of
// caller.
import random
import server/access_test { Customer }
import server/request_search
import server/scenarios { anonymous, day, kill, move_clock, start, wait }
import server/test_db
import ./scenes {
  Person, Room, admin, approve, ask, confirm_address, finish, good_settings, hand_over, labels_of,
  new_contact, new_port, new_technician, new_tenant, notices_of, send_letter, set_address,
  sheet_rows, wait_for_nightly_check, with_new_token, with_server,
}

with scenarios

// ## Starting

test "a bad setting is named, and stops the server before it makes any table" {
  (name, value): (Str, Str?) =
    each(("ADMIN_TOKEN", "fifteen-letters"), ("MAIL_FROM", none), ("MAIL_FROM", "nonsense"))
  var settings = good_settings().filter(setting => not setting.starts_with(name))
  if value is some(text) { settings.push("{name}={text}") }
  test_db.run(main, [], autostart: false, settings: settings.map(setting => setting[..]), () => {
    ended = scenarios.run_command("")
    expect ended.exit_code == 2 and ended.stderr.contains(name)
    expect test_db.rows("select tablename from pg_tables where schemaname = 'public'") == []
  })
}

test "the health check needs no token, though the directory does" {
  with_server(() => {
    expect anonymous().get("/healthz").status() == 200
    expect anonymous().get("/tenants").status() == 401
  })
}

// ## A model, written from SPEC.md and NOTES.md
// There are three tenants with one contact each, so a number stands for both. Port p starts as
// tenant p % 3's.

const tenant_count = 3
const port_count = 9

data Link { a: Int, z: Int, ports: List<Int>, status: Text = "requested", letter_days: Int = 0 }

// Both sides of the link are told this.
data Told { link: Int, what: Text }

data Model {
  links: List<Link> = [],
  owners: List<Int> = List.filled_by(port_count, port => port % tenant_count),
  confirmed: List<Bool> = [false, false, false],
  token_confirmed: List<Bool> = [false, false, false],
  notices: List<Told> = [],
}

type Action =
  | ask(who: Int, port: Int, to: Int)
  | issue(who: Int, link: Int, port: Int)
  | cancel(who: Int, link: Int)
  | install(link: Int)
  | remove(link: Int)
  | hand_over(port: Int, to: Int)
  | confirm(who: Int)
  | change_address(who: Int)
  | replace_token(who: Int)
  | pass_thirty_days
  | crash

fn Link.is_active(self) -> Bool { @status is "requested" | "approved" | "installed" }

fn Model.is_free(self, port: Int) -> Bool {
  not @links.any(link => link.is_active() and link.ports.has(port))
}

fn Model.may_use(self, who: Int, port: Int) -> Bool { @owners[port] == who and @is_free(port) }

fn Model.ports_of(self, who: Int) -> List<Int> {
  List.filled_by(port_count, port => port).filter(port => @owners[port] == who)
}

fn Model.may_issue(self, who: Int) -> Bool { @confirmed[who] and @token_confirmed[who] }

fn Model.set_status(edit self, link: Int, status: Str, detail: Str = "") {
  @links[link].status = status
  @notices.push(Told { link, what: "{status} {detail}".trim_end() })
}

// Returns whether the action is allowed.
fn Model.apply(edit self, action: Action) -> Bool {
  match action {
    :ask(who, port, to) => {
      if who == to or not @may_use(who, port) { return false }
      @links.push(Link { a: who, z: to, ports: [port] })
      @set_status(@links.size - 1, "requested")
    }
    :issue(who, at, port) => {
      if @links[at].z != who or not @may_issue(who) or not @may_use(who, port) { return false }
      if @links[at].status != "requested" { return false }
      @set_status(at, "approved")
      @links[at].ports.push(port)
    }
    :cancel(who, at) => {
      link = @links[at]
      if who != link.a and who != link.z { return false }
      if link.status is not ("requested" | "approved") { return false }
      @set_status(at, "canceled", if who == link.a { "a_side" } else { "z_side" })
    }
    :install(at) => {
      if @links[at].status != "approved" { return false }
      @set_status(at, "installed")
    }
    :remove(at) => {
      if @links[at].status != "installed" { return false }
      @set_status(at, "removed")
    }
    :hand_over(port, to) => {
      if @owners[port] != to and not @is_free(port) { return false }
      @owners[port] = to
    }
    :confirm(who) => {
      @confirmed[who] = true
      @token_confirmed[who] = true
    }
    :replace_token(who) => @token_confirmed[who] = false
    :change_address(who) => {
      @confirmed[who] = false
      for at in 0..@links.size {
        if @links[at].z == who and @links[at].status == "approved" {
          @set_status(at, "lapsed", "address_changed")
        }
      }
    }
    :pass_thirty_days => for at in 0..@links.size {
      if @links[at].status != "approved" { continue }
      @links[at].letter_days += 30
      if @links[at].letter_days >= 90 { @set_status(at, "lapsed", "expired") }
    }
    :crash => {}
  }

  true
}

// Leans toward what's allowed, or a walk would seldom get as far as a letter.
fn Model.next_action(self, edit rng: random.Rng) -> Action {
  active = List.filled_by(@links.size, at => at).filter(at => @links[at].is_active())
  is_sensible = rng.below(5) > 0 and not active.is_empty()
  kind = if @links.is_empty() { 0 } else { rng.below(35) }
  at = if is_sensible { active[rng.below(active.size)] } else { rng.below(max(@links.size, 1)) }
  who = if is_sensible and kind >= 7 { @links[at].z } else { rng.below(tenant_count) }
  own = @ports_of(who)
  port = if is_sensible and not own.is_empty() {
    own[rng.below(own.size)]
  } else {
    rng.below(port_count)
  }

  match kind {
    0..=6 => :ask(who, port, rng.below(tenant_count))
    7..=15 => :issue(who, at, port)
    16 => :cancel(who, at)
    17..=18 => :install(at)
    19..=21 => :remove(at)
    22..=27 => if @may_issue(who) { :pass_thirty_days } else { :confirm(who) }
    28 => :change_address(who)
    29..=30 => :replace_token(who)
    31..=33 => :hand_over(rng.below(port_count), rng.below(tenant_count))
    else => :crash
  }
}

data World {
  people: List<Person>,
  port_ids: List<Int>,
  link_ids: List<Int> = [],
  addresses: Int = 0,
}

// Returns whether the server allowed the action.
fn World.apply(edit self, action: Action) -> Bool {
  reply = match action {
    :ask(who, port, to) => ask(@people[who], @port_ids[port], @people[to])
    :issue(who, at, port) => send_letter(@people[who], @link_ids[at], @port_ids[port])
    :cancel(who, at) => @people[who].client.post("/cross-connects/{@link_ids[at]}/cancel", "")
    :install(at) => finish(admin(), @link_ids[at])
    :remove(at) => admin().post("/cross-connects/{@link_ids[at]}/remove", "")
    :hand_over(port, to) => hand_over(@port_ids[port], @people[to].tenant_id)
    :change_address(who) => {
      @addresses += 1
      set_address(@people[who], "new{@addresses}@example.com")
    }
    :confirm(who) => {
      confirm_address(@people[who])
      return true
    }
    :replace_token(who) => {
      @people[who] = with_new_token(@people[who])
      return true
    }
    :pass_thirty_days => {
      move_clock(day * 30)
      return true
    }
    :crash => {
      kill()
      start([])
      return true
    }
  }

  expect reply.status() < 500
  if action is :ask(_, _, _) and reply.status() == 201 { @link_ids.push(reply.int_at("id")) }
  reply.status() < 300
}

fn link_of(notice: Text) -> Text { notice.cut(' ').0 }

test "the server agrees with the model on a long walk" {
  set_time_limit(5m)
  var rng = random.new(each(1, 2, 3)), model = Model {}
  with_server(() => {
    tenant_ids = List.filled_by(tenant_count, i => new_tenant("tenant{i}"))
    var world = World {
      people: List.filled_by(tenant_count, i => new_contact(tenant_ids[i], "person{i}")),
      port_ids: List.filled_by(port_count, i => new_port(tenant_ids[i % tenant_count], "P{i}")),
    }

    for _ in 0..300 {
      action = model.next_action(edit rng)
      expect world.apply(action) == model.apply(action)

      if action is :confirm(who) | :change_address(who) | :replace_token(who) {
        me = world.people[who].client.get("/me")
        expect me.json_at("is_confirmed") == "{model.confirmed[who]}"
        expect me.json_at("may_issue_letters") == "{model.may_issue(who)}"
      }

      if action is :hand_over(_, _) {
        for who, person in world.people {
          expect labels_of(person) == model.ports_of(who).map(port => "P{port}")
          expect person.client.get("/cross-connects").int_at("items.size")
            == model.links.count(link => who == link.a or who == link.z)
        }
      }

      listed = admin().get("/cross-connects")
      expect listed.int_at("items.size") == model.links.size
      for at, link in model.links { expect listed.text_at("items.{at}.status") == link.status }

      on_sheet = sheet_rows(admin()).map(row => row[0])
      for at, link in model.links {
        expect on_sheet.has("{world.link_ids[at]}") == (link.status == "approved")
      }
    }

    // An expiry is told when it's saved, so only the order of each link's own notices is fixed.
    // The clock steps over a letter's last two weeks, so none gets a warning.
    move_clock(day)
    wait_for_nightly_check()
    for who, person in world.people {
      listed = notices_of(person)
      theirs = model.notices.filter(
        told => who == model.links[told.link].a or who == model.links[told.link].z
      )
      expected = theirs.map(told => "{world.link_ids[told.link]} {told.what}")
      expect listed.sorted_by(link_of) == expected.sorted_by(link_of)
    }

    // The walk went far enough to be worth comparing.
    expect model.links.any(link => model.owners[link.ports[0]] != link.a)
    for ending in ["canceled", "lapsed", "removed"] {
      expect model.links.any(link => link.status == ending)
    }
  })
}

// ## Every route, as every kind of caller

// A customer is two tenants with cross-connects between them, in each state that's active.
fn set_up_customer(name: Str) -> Customer {
  (acme, zenith) = (new_tenant("a-{name}"), new_tenant("z-{name}"))
  room = Room {
    ann: new_contact(acme, "ann-{name}"),
    zoe: new_contact(zenith, "zoe-{name}"),
    a_ports: List.filled_by(5, i => new_port(acme, "A{i}-{name}")),
    z_ports: List.filled_by(5, i => new_port(zenith, "Z{i}-{name}")),
  }

  tess = new_technician("tess-{name}")
  expect set_address(room.zoe, "z-{name}@example.com").status() == 200
  confirm_address(room.zoe)
  expect finish(tess, approve(room, 0)).status() == 200
  _ = (approve(room, 1), ask(room.ann, room.a_ports[2], room.zoe))
  expect hand_over(room.a_ports[4], zenith).status() == 200

  Customer {
    people: [room.zoe.client, room.ann.client],
    staff: [admin(), tess],
    staff_only: [
      "/accounts/*",
      "/contacts/*",
      "POST /tenants",
      "POST /ports",
      "PUT /ports/:id/tenant",
      "/work-orders.csv",
      "/work-orders/*",
      "POST /cross-connects/:id/remove",
    ],
  }
}

test "each route keeps tenants apart" {
  set_time_limit(10m)
  access_test.run(with_server, set_up_customer, [
    // The directory is for everyone, and a request may name anyone in it.
    :shared("GET /tenants"),
    :shared("GET /tenants/:id/contacts"),
    :shared_input("POST /cross-connects", "z_contact_id"),
  ])
}

// The search can't read mail, so it can't replay a confirmation. codes.tests covers that route.
test "no request breaks one of the database's rules or gets a 500" (seed: request_search.Seed) {
  set_time_limit(10m)
  request_search.run(with_server, seed, set_up_customer, requests: 250)
}
