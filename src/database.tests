// These send what no route should, straight to the database, to see that it refuses.
import sql
import server/scenarios
import ./scenes { approve, ask, complaint, confirm_address, with_room }

with scenarios

// Cross-connect 1 is a work order from port 1 to port 3, and 2 is a request from port 2. Ann is
// contact 2 of tenant 1, and Zoe, who is confirmed, is contact 3 of tenant 2.
fn with_rows(scene: fn()) {
  with_room(room => {
    confirm_address(room.zoe)
    _ = (approve(room, 0), ask(room.ann, room.a_ports[1], room.zoe))
    scene()
  })
}

fn approve_second(port: Int) -> Sql {
  """
    update cross_connect
    set status = 'approved', z_port_id = {port}, letter_email = 'zoe@example.com', issued_at = now()
    where id = 2
    """
}

fn install_after(id: Int, time: Duration) -> Sql {
  """
    update cross_connect set status = 'installed', installed_by = 1, installed_at = issued_at + {time}
    where id = {id}
    """
}

fn zoe_asks_from(port: Int) -> Sql {
  """
    insert into cross_connect (a_tenant_id, a_port_id, requested_by, z_tenant_id, z_contact_id)
    values (2, {port}, 3, 1, 2)
    """
}

test "the database keeps a port to one active cross-connect, and to its own tenant" {
  with_rows(() => {
    expect complaint([approve_second(3)]).contains("active_by_z_port")
    expect complaint([zoe_asks_from(3)]).contains("port_has_one_cross_connect")
    expect complaint([zoe_asks_from(4), zoe_asks_from(4)]).contains("active_by_a_port")
    expect complaint([approve_second(1)]).contains("z_port_is_z_sides")
    expect complaint([approve_second(4)]) == "none"
  })
}

test "the database keeps a letter to its contact's confirmed address" {
  with_rows(() => {
    expect complaint(["update contact set email = 'z@example.com' where id = 3"])
      .contains("new_address_is_unconfirmed")
    expect complaint([
      "update contact set email = 'z@example.com', is_confirmed = false where id = 3",
    ]).contains("work_order_has_confirmed_contact")
    expect complaint([
      install_after(1, 1h),
      "update contact set is_confirmed = false where id = 3",
      approve_second(4),
      install_after(2, 1h),
    ]).contains("installed_under_confirmed_contact")
  })
}

test "the database refuses an installation outside a letter's ninety days" {
  with_rows(() => {
    expect complaint([install_after(1, 2160h)]).contains("installed_within_ninety_days")
    expect complaint([install_after(1, -1s)]).contains("installed_within_ninety_days")
    expect complaint([install_after(2, 1h)]).contains("installation_fits_status")
    expect complaint([
      "update cross_connect set issued_at = issued_at + interval '1 day' where id = 1",
    ]).contains("letter_is_final")
    expect complaint([install_after(1, 2160h - 1s)]) == "none"
  })
}

test "the database neither revives what has ended nor forgets a cable" {
  with_rows(() => {
    expect complaint([approve_second(4), install_after(2, 1h)]) == "none"
    expect complaint(["delete from cross_connect where id = 2"]).contains("active_stays_on_record")

    expect complaint([
      "update cross_connect set status = 'lapsed', lapse_reason = 'expired', ended_at = now() where id = 1",
      "update cross_connect set status = 'approved', lapse_reason = null, ended_at = null where id = 1",
    ]).contains("status_only_advances")
    expect complaint([
      """
        insert into cross_connect (status, a_tenant_id, a_port_id, requested_by, z_tenant_id,
          z_contact_id, ended_at) values ('canceled', 1, 1, 2, 2, 3, now())
        """,
    ]).contains("starts_as_request")
  })
}
