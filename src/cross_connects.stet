// Requesting a cross-connect, following it, and canceling it.
import error
import json { Json }
import server/db { Page, Tx }
import server/http { Created }
import server/owned
import server/verbs { Verbs }
import ./access { AsContact, DirectoryEntry, Session, User }
import ./database
import ./details { Details }
import ./ledger
import ./port_use
import ./rules { CrossConnect, Status }

pub fn add_routes(edit router: http.Router<Session>) {
  router.query("GET /cross-connects", list)
  router.query("GET /cross-connects/:id", show)
  router.change("POST /cross-connects", request)
  router.change("POST /cross-connects/:id/cancel", cancel)
}

data Filter is http.Query { status: Status? = none }

fn list(user: User, edit tx: Tx, filter: Filter, paging: owned.Wanted<100>) -> Page<Details> {
  var rows = details.of(access.visible_cross_connects(user))
  if filter.status is some(status) { rows = rows.where("status = {status}") }
  tx.page<Details>(rows, "id", paging.page())
}

fn show(user: User, edit tx: Tx, id: Int) -> Details {
  details.get(edit tx, access.visible_cross_connects(user), id)
}

data NewRequest is Json { a_port_id: Int, z_contact_id: Int }

fn request(me: AsContact, edit tx: Tx, new: NewRequest) -> Created<Details> {
  port = ledger.find_own_port(edit tx, me, new.a_port_id)
  z_contact = tx.find<DirectoryEntry>(access.directory(), new.z_contact_id)
    else fail error.not_found("there's no such contact")
  if z_contact.tenant_id == me.contact.tenant_id {
    fail error.bad_request("the Z side has to be another tenant", code: "same_tenant")
  }

  port_use.require_free(edit tx, me, port)
  id = ledger.add(edit tx, me, port, z_contact.tenant_id, z_contact.id)
  Created(details.get(edit tx, access.own_cross_connects(me).read_only(), id))
}

// For the Z side, this is also how to decline a request or to withdraw a letter.
fn cancel(user: User, edit tx: Tx, id: Int) -> Details {
  rows = access.cancelable_cross_connects(user)
  was = ledger.find(edit tx, rows, id)
  now = database.now(edit tx)
  if not was.is_pending(now) {
    fail error.conflict("it has been installed, or has already ended", code: "not_pending")
  }

  canceled = CrossConnect { ..was, status: :canceled, ended_at: now }
  ledger.save(edit tx, rows, was, canceled, access.canceler(user, was))
  details.get(edit tx, rows.read_only(), id)
}
