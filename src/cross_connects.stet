// Requesting a cross-connect, following it, and canceling it.
import error
import json { Json }
import server/db { Page, Tx }
import server/http { Created }
import server/owned
import server/row
import server/verbs { Verbs }
import ./access { AsContact, DirectoryEntry, User }
import ./details { Details }
import ./lapses
import ./rules { Port, Status }

pub fn add_routes(edit router: http.Router<Text>) {
  router.query("GET /cross-connects", list)
  router.query("GET /cross-connects/:id", show)
  router.change("POST /cross-connects", request)
  router.change("POST /cross-connects/:id/cancel", cancel)
}

data Filter is http.Query { status: Status? = none }

fn list(user: User, edit tx: Tx, filter: Filter, paging: owned.Wanted<100>) -> Page<Details> {
  var rows = details.of(access.visible_cross_connects(user))
  if filter.status is some(status) { rows = rows.where("status = {status}") }
  tx.page<Details>(rows, "id", paging.page())
}

fn show(user: User, edit tx: Tx, id: Int) -> Details {
  details.get(edit tx, access.visible_cross_connects(user), id)
}

data NewRequest is Json { a_port_id: Int, z_contact_id: Int }

fn request(me: AsContact, edit tx: Tx, new: NewRequest) -> Created<Details> {
  port = own_port(edit tx, me, new.a_port_id)
  z_contact = tx.find<DirectoryEntry>(access.directory(), new.z_contact_id)
    else fail error.not_found("there's no such contact")
  if z_contact.tenant_id == me.contact.tenant_id {
    fail error.bad_request("the Z side has to be another tenant", code: "same_tenant")
  }

  require_free(edit tx, me, port)
  rows = access.own_cross_connects(me)
  id = row.required(tx.execute_one<Int>("""
    insert into {rows} (a_tenant_id, a_port_id, requested_by, z_tenant_id, z_contact_id)
    values ({port.tenant_id}, {port.id}, {me.contact.id}, {z_contact.tenant_id}, {z_contact.id})
    returning id
    """))
  Created(details.get(edit tx, rows.read_only(), id))
}

// Another tenant's port gets 404, as if it didn't exist.
pub fn own_port(edit tx: Tx, me: AsContact, id: Int) -> Port {
  tx.find<Port>(access.own_ports(me), id) else fail error.not_found("you have no such port")
}

// The database would refuse a port that's in use too, but couldn't say what's using it.
pub fn require_free(edit tx: Tx, me: AsContact, port: Port) {
  on_port = access.own_cross_connects(me)
    .where("is_active and (a_port_id = {port.id} or z_port_id = {port.id})")
  lapses.lapse_expired(edit tx, on_port)
  if tx.one<Int>("select id from {on_port}") is some(id) {
    fail error.conflict("that port is part of cross-connect {id}", code: "port_in_use")
  }
}

// For the Z side, this is also how to decline a request or to withdraw a letter.
fn cancel(user: User, edit tx: Tx, id: Int) -> Details {
  rows = access.cancelable_cross_connects(user)
  status = details.get(edit tx, rows.read_only(), id).status
  if status is not (:requested | :approved) {
    fail error.conflict("it has been installed, or has already ended", code: "not_pending")
  }

  tx.must_change("update {rows} set status = 'canceled', ended_at = now() where id = {id}")
  details.get(edit tx, rows.read_only(), id)
}
