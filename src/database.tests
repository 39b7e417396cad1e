// Most of these send what no route should, straight to the database, to see that it refuses.
import sql
import server/scenarios
import server/test_db
import ./main
import ./scenes {
  age_letters, approve, ask, complaint, confirm_address, with_room, with_server, write_rows,
}

with scenarios, database

// Cross-connect 1 is a work order from port 1 to port 3, and 2 is a request from port 2. Ann is
// contact 2 of tenant 1, and Zoe, who is confirmed, is contact 3 of tenant 2.
fn with_rows(scene: fn()) {
  with_room(room => {
    confirm_address(room.zoe)
    _ = (approve(room, 0), ask(room.ann, room.a_ports[1], room.zoe))
    scene()
  })
}

fn approve_second(port: Int) -> Sql {
  """
    update cross_connect
    set status = 'approved', z_port_id = {port}, letter_email = 'zoe@example.com', issued_at = now()
    where id = 2
    """
}

fn install_after(id: Int, time: Duration) -> Sql {
  """
    update cross_connect set status = 'installed', installed_by = 1, installed_at = issued_at + {time}
    where id = {id}
    """
}

fn install_now(id: Int) -> Sql {
  "update cross_connect set status = 'installed', installed_by = 1, installed_at = now() where id = {id}"
}

fn end_first(status: Str, reason: Str?, at: Sql) -> Sql {
  "update cross_connect set status = {status}, lapse_reason = {reason}, ended_at = {at} where id = 1"
}

const at_expiry: Sql = "issued_at + interval '2160 hours'"

fn zoe_asks_from(port: Int) -> Sql {
  """
    insert into cross_connect (a_tenant_id, a_port_id, requested_by, z_tenant_id, z_contact_id)
    values (2, {port}, 3, 1, 2)
    """
}

test "the database keeps a port to one active cross-connect, and to its own tenant" {
  with_rows(() => {
    expect complaint([approve_second(3)]).contains("active_by_z_port")
    expect complaint([zoe_asks_from(3)]).contains("port_has_one_cross_connect")
    expect complaint([zoe_asks_from(4), zoe_asks_from(4)]).contains("active_by_a_port")
    expect complaint([approve_second(1)]).contains("port_has_one_cross_connect_of_its_own")
    expect complaint([approve_second(1), cancel_all]).contains("z_port_is_z_sides")
    expect complaint([approve_second(4)]) == "none"
  })
}

fn set_tenant(port: Int, tenant: Int) -> Sql {
  "update port set tenant_id = {tenant} where id = {port}"
}

const cancel_all: Sql =
  "update cross_connect set status = 'canceled', ended_at = now() where is_active"

const add_third_tenant: Sql = "insert into tenant (name) values ('Bolt')"

test "the database lets a port change hands only while it's in no active cross-connect" {
  with_rows(() => {
    write_rows([add_third_tenant])
    for (port, tenant) in [(1, 3), (2, 3), (3, 3), (3, 1)] {
      expect complaint([set_tenant(port, tenant)]).contains("port_has_one_cross_connect_of_its_own")
    }

    write_rows([install_now(1), set_tenant(1, 1)])
    for port in [1, 3] {
      expect complaint([set_tenant(port, 3)]).contains("port_has_one_cross_connect_of_its_own")
    }

    write_rows([end_first("removed", none, "now()"), set_tenant(1, 3), set_tenant(3, 3)])
    expect complaint([zoe_asks_from(3), cancel_all]).contains("a_port_is_a_sides")
    expect complaint([approve_second(3), cancel_all]).contains("z_port_is_z_sides")
    expect complaint([set_tenant(1, 2), approve_second(1)]) == "none"
  })
}

test "the database keeps the tenants and ports of a cross-connect that has ended" {
  with_rows(() => {
    write_rows([add_third_tenant, cancel_all, set_tenant(1, 3), set_tenant(3, 3)])
    expect complaint(["delete from port where id = 1"]).contains("a_port_exists")
    expect complaint(["delete from port where id = 3"]).contains("z_port_exists")

    // Its contact moves in the same statement, or a foreign key would refuse first.
    moves: List<Sql> = [
      """
        with moved as (update contact set tenant_id = 3 where id = 2)
        update cross_connect set a_tenant_id = 3
        """,
      """
        with moved as (update contact set tenant_id = 3 where id = 3)
        update cross_connect set z_tenant_id = 3
        """,
    ]

    for move in moves { expect complaint([move]).contains("tenants_are_final") }
  })
}

test "the database keeps a letter to its contact's confirmed address" {
  with_rows(() => {
    expect complaint(["update contact set email = 'z@example.com' where id = 3"])
      .contains("new_address_is_unconfirmed")
    expect complaint([
      "update contact set email = 'z@example.com', is_confirmed = false where id = 3",
    ]).contains("work_order_has_confirmed_contact")
    expect complaint([
      install_now(1),
      "update contact set is_confirmed = false where id = 3",
      approve_second(4),
      install_now(2),
    ]).contains("installed_under_confirmed_contact")
    expect complaint([
      "update contact set email = 'z@example.com', is_confirmed = false where id = 3",
      "update contact set email = 'zoe@example.com' where id = 3",
      "update contact set is_confirmed = true where id = 3",
    ]).contains("new_address_ends_letters")
    expect complaint(["insert into contact values (1, 2, 'admin@example.com', true)"])
      .contains("contact_starts_unconfirmed")
  })
}

test "the database takes a letter only if its contact's present token has confirmed a code" {
  with_rows(() => {
    changes: List<Sql> = [
      "update account set token_hash = sha256('another') where id = 3",
      "update contact set confirmed_with = null where id = 3",
    ]

    for change in changes {
      expect complaint([change, approve_second(4)]).contains("letter_needs_confirmed_token")
    }

    expect complaint(changes + [install_now(1)]) == "none"
  })
}

test "the database refuses an installation outside a letter's ninety days" {
  with_rows(() => {
    expect complaint([install_after(1, 2160h)]).contains("installed_within_ninety_days")
    expect complaint([install_after(1, -1s)]).contains("installed_within_ninety_days")
    expect complaint([install_after(2, 1h)]).contains("installation_fits_status")
    expect complaint([
      "update cross_connect set issued_at = issued_at + interval '1 day' where id = 1",
    ]).contains("letter_is_final")
    expect complaint(age_letters(2160h) + [install_now(1)]).contains("installed_within_ninety_days")
    expect complaint(age_letters(2160h - 1us) + [install_now(1)]) == "none"
  })
}

test "the database takes no date on trust" {
  with_rows(() => {
    letter: Sql = "z_port_id = 4, letter_email = 'zoe@example.com'"
    for skew in [-1us, 1us] {
      expect complaint([
        "update cross_connect set status = 'approved', {letter}, issued_at = now() + {skew} where id = 2",
      ]).contains("letter_is_dated_now")
    }

    expect complaint([
      """
        update cross_connect set status = 'canceled', ended_at = now(), {letter}, issued_at = now()
        where id = 2
        """,
    ]).contains("letter_is_dated_now")
    expect complaint([install_after(1, 1h)]).contains("installation_is_dated_now")
    expect complaint(age_letters(2400h) + [install_after(1, 0s)])
      .contains("installation_is_dated_now")
    expect complaint([end_first("canceled", none, "now() - interval '1 day'")])
      .contains("ending_fits_the_clock")
  })
}

test "the database lapses a letter only for a true reason" {
  with_rows(() => {
    unconfirm: Sql = "update contact set email = 'z@example.com', is_confirmed = false where id = 3"
    expired = end_first("lapsed", "expired", at_expiry)
    changed = end_first("lapsed", "address_changed", "now()")
    for statements in [
      age_letters(5s) + [end_first("lapsed", "expired", "now()")],
      age_letters(2160h - 1us) + [expired],
      age_letters(2400h) + [end_first("lapsed", "expired", "now()")],
      age_letters(2160h) + [end_first("canceled", none, at_expiry)],
      age_letters(2160h) + [unconfirm, changed],
    ] {
      expect complaint(statements).contains("ending_fits_the_clock")
    }

    expect complaint([changed]).contains("lapse_follows_new_address")
    expect complaint(
      each(age_letters(2160h) + [expired], age_letters(2160h - 1us) + [unconfirm, changed])
    ) == "none"
  })
}

test "the database doesn't let history be rewritten" {
  with_rows(() => {
    write_rows([install_now(1)])
    write_rows(["update cross_connect set status = 'canceled', ended_at = now() where id = 2"])
    rewrites: List<Sql> = [
      "installed_by = 2 where id = 1",
      "installed_at = now() where id = 1",
      "requested_at = now() where id = 1",
      "id = 9 where id = 1",
      "a_port_id = 1 where id = 2",
      "ended_at = now() where id = 2",
    ]

    for rewrite in rewrites {
      expect complaint(["update cross_connect set {rewrite}"]).contains("history_is_final")
    }
  })
}

test "the database neither revives what has ended nor forgets a cable" {
  with_rows(() => {
    expect complaint(["delete from cross_connect where id = 2"]).contains("active_stays_on_record")
    expect complaint([approve_second(4), install_now(2)]) == "none"
    expect complaint(["delete from cross_connect where id = 2"]).contains("active_stays_on_record")
    write_rows(["update cross_connect set status = 'removed', ended_at = now() where id = 2"])
    expect complaint(["delete from cross_connect where id = 2"]).contains("cable_stays_on_record")

    write_rows(age_letters(2160h) + [end_first("lapsed", "expired", at_expiry)])
    expect complaint([end_first("approved", none, "null")]).contains("status_only_advances")
    expect complaint([
      """
        insert into cross_connect (status, a_tenant_id, a_port_id, requested_by, z_tenant_id,
          z_contact_id, ended_at) values ('canceled', 1, 1, 2, 2, 3, now())
        """,
    ]).contains("starts_as_request")
  })
}

// A notice about the first cross-connect.
fn tell(contact_id: Int, kind: Str, at: Sql, reason: Str? = none) -> Sql {
  """
    insert into notice (contact_id, id, cross_connect_id, kind, at, lapse_reason)
    select {contact_id}, 99, id, {kind}, {at}, {reason} from cross_connect where id = 1
    """
}

test "the database takes a notice only once, for a party to something that happened" {
  with_rows(() => {
    expired = age_letters(2160h) + [end_first("lapsed", "expired", at_expiry)]
    falsehoods: List<List<Sql>> = [
      [tell(1, "approved", "issued_at")],
      [tell(2, "installed", "now()")],
      [tell(2, "lapsed", "now()", "expired")],
      [install_now(1), tell(2, "installed", "issued_at")],
      age_letters(1824h - 1us) + [tell(2, "expiring", "now()")],
      age_letters(2160h) + [tell(2, "expiring", "now()")],
      expired + [tell(2, "removed", "ended_at")],
      expired + [tell(2, "lapsed", "ended_at", "address_changed")],
      expired + [tell(2, "lapsed", "requested_at", "expired")],
    ]

    for statements in falsehoods { expect complaint(statements).contains("notice_is_true") }
    expect complaint([tell(2, "approved", "issued_at")]).contains("notice_is_given_once")
    expect complaint([tell(2, "canceled", "now()")]).contains("notice_says_who")
    expect complaint([tell(2, "lapsed", "now()")]).contains("notice_says_why")
    expect complaint(["update notice set at = now()"]).contains("notice_is_final")
    expect complaint(["delete from notice"]).contains("notice_stays_on_record")
    expect complaint(expired + [tell(2, "lapsed", "ended_at", "expired")]) == "none"
  })
}

// ## schema.sql

const schema: Sql = embed "schema.sql"
const schema_text: Str = embed "schema.sql"

fn values_of(query: Sql) -> List<Text> {
  test_db.rows(query).map(row => copy (row[0] else panic("it isn't null")))
}

// A line for each column, constraint and index of the tables that aren't the library's.
fn describe_tables() -> List<Text> {
  values_of("""
    select concat_ws(' ', relname, part) from pg_class, lateral (
      select concat_ws(' ', column_name, data_type, is_nullable, column_default, generation_expression)
        from information_schema.columns where table_schema = 'public' and table_name = relname
      union all select conname || ' ' || pg_get_constraintdef(oid)
        from pg_constraint where conrelid = pg_class.oid and contype <> 't'
      union all select pg_get_indexdef(indexrelid) from pg_index where indrelid = pg_class.oid
    ) parts (part)
    where relnamespace = 'public'::regnamespace and relkind = 'r'
      and relname <> 'acted_once' and not starts_with(relname, 'st_')
    """)
}

test "schema.sql has the tables that the steps end in, and no others" {
  var made = List<Text>(), shown = List<Text>()
  with_server(() => made = describe_tables())
  test_db.run(main.main, [], autostart: false, existing: [schema], () => shown = describe_tables())

  expect made.has("port label text NO")
  expect made.filter(line => not shown.has(line)) == []
  expect shown.filter(line => not made.has(line)) == []
}

// The triggers for a rule are called st_rule_NAME_1 and so on.
test "schema.sql names the rules that the steps end in, and no others" {
  listed = schema_text.lines()
    .filter_map(line => line.strip_prefix("-- Rule ").map(rest => copy rest.cut(':').0))
  with_server(() => {
    made = values_of("""
      select distinct substring(tgname from '^st_rule_(.*)_[0-9]+$') from pg_trigger where not tgisinternal
      """)
    expect listed.sorted() == made.sorted()
  })
}
