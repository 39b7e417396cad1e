// The steps that the scenes share. A scene runs the real server beside an empty database, on a
// simulated network and clock.
import csv
import json { Json }
import smtp
import sql
import tasks
import server/db { Schema }
import server/scenarios {
  Checkpoint, OutgoingCall, Reply, TestClient, as_user, becomes_true, checkpoint, last_as_reply,
  mail_relay_address, wait,
}
import server/test_db
import ./database
import ./main

const admin_token: Str = "the admin's token for tests"

pub fn with_server(scene: fn()) { with_database(database.Migrations.steps, [], scene) }

pub fn good_settings() -> List<Text> {
  ["ADMIN_TOKEN={admin_token}", "SMTP={mail_relay_address("smtp")}", "MAIL_FROM=portal@example.com"]
}

// The database has had these migrations and holds these rows, and the server runs the rest.
pub fn with_database(migrations: [db.Step], inserts: [Sql], scene: fn()) {
  test_db.run(
    main.main,
    migrations,
    settings: good_settings().map(setting => setting[..]),
    inserts: inserts,
    scene,
  )
}

pub fn with_token(name: Str, token: Str) -> TestClient {
  as_user(name).with_header("authorization", "Bearer {token}")
}

pub fn admin() -> TestClient { with_token("admin", admin_token) }

pub fn is_refused(reply: Reply, status: Int, code: Str) -> Bool {
  reply.status() == status and reply.text_at("code") == code
}

pub fn post_tenant(name: Str) -> Reply {
  admin().post("/tenants", json.object().put("name", name).finish())
}

pub fn new_tenant(name: Str) -> Int { post_tenant(name).int_at("id") }

pub fn sign_in(name: Str, account_id: Int) -> TestClient {
  with_token(name, admin().post("/accounts/{account_id}/token", "").text_at("token"))
}

pub fn new_technician(name: Str) -> TestClient {
  body = json.object().put("name", name).put("role", "technician").finish()
  sign_in(name, admin().post("/accounts", body).int_at("id"))
}

pub data Person { id: Int, tenant_id: Int, client: TestClient }

pub fn new_contact(tenant_id: Int, name: Str) -> Person {
  body =
    json.object().put("tenant_id", tenant_id).put("name", name).put("email", "{name}@example.com")
  id = admin().post("/contacts", body.finish()).int_at("id")
  Person { id, tenant_id, client: sign_in(name, id) }
}

// Staff replace the person's token.
pub fn with_new_token(person: Person) -> Person {
  Person { ..person, client: sign_in("successor{person.id}", person.id) }
}

pub fn is_code(mail: OutgoingCall) -> Bool { mail.body.starts_with("Your code is ") }

// Asks for a code, and reads it from the mail.
pub fn mailed_code(person: Person) -> Text {
  since = checkpoint()
  email = person.client.post("/me/email/code", "").text_at("email")
  address = smtp.Address.parse(email) else panic("a contact's address is one")
  inbox = "MAIL {address.smtp_text()}"
  expect becomes_true(20s, () => since.outgoing_calls(inbox).any(is_code))
  mail = last_as_reply(since.outgoing_calls(inbox).filter(is_code))
  mail.body.words().get(3) else panic("the mail begins with: Your code is CODE")
}

pub fn send_code(person: Person, code: Str) -> Reply {
  person.client.post("/me/email/confirm", json.object().put("code", code).finish())
}

pub fn set_address(person: Person, email: Str) -> Reply {
  person.client.put("/me/email", json.object().put("email", email).finish())
}

pub fn post_port(tenant_id: Int, label: Str) -> Reply {
  admin().post("/ports", json.object().put("tenant_id", tenant_id).put("label", label).finish())
}

pub fn new_port(tenant_id: Int, label: Str) -> Int { post_port(tenant_id, label).int_at("id") }

pub fn hand_over(port_id: Int, tenant_id: Int, by: TestClient = admin()) -> Reply {
  by.put("/ports/{port_id}/tenant", json.object().put("tenant_id", tenant_id).finish())
}

// One field of each item on a list's first page.
fn listed(client: TestClient, path: Str, field: Str) -> List<Text> {
  page = client.get(path)
  List.filled_by(page.int_at("items.size"), at => page.text_at("items.{at}.{field}"))
}

pub fn labels_of(person: Person) -> List<Text> { listed(person.client, "/ports", "label") }
pub fn all_labels() -> List<Text> { listed(admin(), "/ports", "label") }
pub fn tenant_names() -> List<Text> { listed(admin(), "/tenants", "name") }

// Ann works for Acme, whose ports are A-1 and A-2, and Zoe for Zenith, which has Z-1 and Z-2.
pub data Room { ann: Person, zoe: Person, a_ports: List<Int>, z_ports: List<Int> }

pub fn new_room() -> Room {
  (acme, zenith) = (new_tenant("Acme"), new_tenant("Zenith"))
  Room {
    ann: new_contact(acme, "ann"),
    zoe: new_contact(zenith, "zoe"),
    a_ports: [new_port(acme, "A-1"), new_port(acme, "A-2")],
    z_ports: [new_port(zenith, "Z-1"), new_port(zenith, "Z-2")],
  }
}

pub fn with_room(scene: fn(Room)) { with_server(() => scene(new_room())) }

// Abe is Ann's colleague, Zak is Zoe's, and Eve works for a third tenant. All but Zak have
// confirmed their addresses.
pub data Others { abe: Person, zak: Person, eve: Person }

pub fn with_five_people(scene: fn(Room, Others)) {
  with_room(room => {
    others = Others {
      abe: new_contact(room.ann.tenant_id, "abe"),
      zak: new_contact(room.zoe.tenant_id, "zak"),
      eve: new_contact(new_tenant("Evil"), "eve"),
    }

    for person in [room.ann, room.zoe, others.abe, others.eve] { confirm_address(person) }
    scene(room, others)
  })
}

pub fn ask(requester: Person, port_id: Int, z_contact: Person) -> Reply {
  body = json.object().put("a_port_id", port_id).put("z_contact_id", z_contact.id).finish()
  requester.client.post("/cross-connects", body)
}

pub fn status_of(id: Int) -> Text { admin().get("/cross-connects/{id}").text_at("status") }

pub fn confirm_address(person: Person) {
  expect send_code(person, mailed_code(person)).status() == 200
}

pub fn send_letter(issuer: Person, id: Int, port_id: Int) -> Reply {
  issuer.client.post(
    "/cross-connects/{id}/letter",
    json.object().put("z_port_id", port_id).finish(),
  )
}

// Makes a work order between the two ports at `index`. Zoe has to have confirmed her address.
pub fn approve(room: Room, index: Int) -> Int {
  id = ask(room.ann, room.a_ports[index], room.zoe).int_at("id")
  expect send_letter(room.zoe, id, room.z_ports[index]).status() == 201
  id
}

pub fn finish(technician: TestClient, id: Int) -> Reply {
  technician.post("/work-orders/{id}/done", "")
}

// Moving the clock past 02:00 makes a nightly check due, and the server takes up to ten seconds to
// notice. So a test that needs a letter to have run out, but not yet been lapsed by a check, stops
// the clock just short of that, waits here while the letter is still good, and then moves it on.
pub fn wait_for_nightly_check() { wait(20s) }

// Does two things at once. The test is run with a head start for each, and with none, or one of
// them would seldom win.
pub fn race<A: Owned, B: Owned>(
  first: concurrent fn() -> A,
  second: concurrent fn() -> B,
) -> (A, B) {
  head_start = each(-5ms, -1ms, 0s, 1ms, 5ms)
  simulate(
    only: [],
    () => tasks.all(
      () => {
        if head_start < 0s { wait(-head_start) }
        first()
      },
      () => {
        if head_start > 0s { wait(head_start) }
        second()
      },
    ),
  )
}

// Starts a second copy of the server on the same database, and returns the person's client there.
pub fn start_second_copy(person: Person) -> Person {
  scenarios.main_host().start_service("PORT=8200")
  wait(2s)
  Person { ..person, client: person.client.with_port(8200) }
}

// All of the person's notices, in words such as "2 canceled z_side".
pub fn notices_of(person: Person) -> List<Text> {
  var found = List<Text>(), cursor = ""
  loop {
    page = json.decode<NoticePage>(person.client.get("/me/notices?after={cursor}").body) catch _ {
      panic("it's a page of notices")
    }

    for notice in page.items {
      expect notice.id == found.size + 1
      detail = notice.canceled_by else notice.lapse_reason else ""
      found.push("{notice.cross_connect_id} {notice.kind} {detail}".trim_end())
    }

    cursor = page.next else return found
    expect page.items.size == 100
  }
}

// The mail that has gone to an address, or with "" to anyone, apart from codes.
pub fn mail_to(email: Str, since: Checkpoint) -> List<OutgoingCall> {
  since.outgoing_calls("MAIL {email}".trim_end()).filter(mail => not is_code(mail))
}

// The notices that a mail lists, in words such as "2 was requested".
pub fn listed_in(mail: OutgoingCall) -> List<Text> {
  mail.body.lines().filter_map(
    line => line.cut_text("Z: cross-connect ").1.map(what => copy what.trim_suffix("."))
  )
}

data NoticePage is Json { items: List<ListedNotice>, next: Text? }

data ListedNotice {
  id: Int,
  cross_connect_id: Int,
  kind: Text,
  canceled_by: Text?,
  lapse_reason: Text?,
}

// The sheet's rows, after its heading.
pub fn sheet_rows(technician: TestClient) -> List<List<Text>> {
  sheet = technician.get("/work-orders.csv")
  expect sheet.status() == 200 and sheet.header("content-type") == "text/csv; charset=utf-8"
  rows = csv.rows(sheet.body.trim_prefix("\u{feff}"), ',') catch _ { panic("the sheet is CSV") }
  expect rows[0].join(" ") == "work_order a_tenant a_port z_tenant z_port authorized_by expires_at"
  copy rows[1..]
}

// Runs the statements as one transaction, straight on the database, and returns its complaint.
pub fn complaint(statements: [Sql]) -> Text {
  db.transaction(
    tx => for statement in statements { tx.execute(db.unchecked(statement)) }
  ) catch e {
    return e.operator_message()
  }

  "none"
}

pub fn write_rows(statements: [Sql]) { expect complaint(statements) == "none" }

// The clock moves between a scene's steps, but not within a transaction. So one that begins with
// these finds each work order's letter exactly this old. The rules are only off while it's set.
pub fn age_letters(age: Duration) -> List<Sql> {
  [
    "alter table cross_connect disable trigger user",
    "update cross_connect set issued_at = now() - {age} where status = 'approved'",
    "alter table cross_connect enable trigger user",
  ]
}
