// Staff register each tenant's ports in the meet-me room, and hand them from one to another.
import error
import json { Json }
import sql { Row }
import unicode
import server/db { Page, Tx }
import server/http { Created }
import server/owned
import server/row
import server/row_ids { Id }
import server/verbs { Verbs }
import ./access { Ports, Session, Staff, User }
import ./ledger
import ./names { Name }
import ./port_use

pub fn add_routes(edit router: http.Router<Session>) {
  router.query("GET /ports", list_ports)
  router.change("POST /ports", add_port)
  router.change("PUT /ports/:id/tenant", set_tenant)
}

data LabeledPort is Json, Row { id: Id<Ports>, tenant_id: Int, label: Text }

fn list_ports(user: User, edit tx: Tx, paging: owned.Wanted<100>) -> Page<LabeledPort> {
  tx.page<LabeledPort>(access.visible_ports(user), "id", paging.page())
}

data NewPort is Json { tenant_id: Int, label: Name }

// A technician finds a port by its label alone, so no two in the room may share one.
fn add_port(staff: Staff, edit tx: Tx, new: NewPort) -> Created<LabeledPort> {
  access.require_tenant(edit tx, new.tenant_id)
  added = tx.execute_one<LabeledPort>("""
    insert into {access.ports_for_staff(staff)} (tenant_id, label)
    values ({new.tenant_id}, {unicode.nfc(new.label)})
    on conflict do nothing returning *
    """)
  Created(added else fail error.conflict("a port has that label", code: "label_taken"))
}

data Handover is Json { tenant_id: Int }

// A port that's in use stays where it is, or its new tenant would get a cable that none of its
// contacts agreed to.
fn set_tenant(staff: Staff, edit tx: Tx, id: Int, new: Handover) -> LabeledPort {
  // Rule 9. It ends nothing but a work order whose letter has run out, and rewrites nothing.
  claim ledger.save never called and ledger.save_contact never called
  claim every ledger.lapse(_, _, _, reason) returned _ { reason is :expired }

  // Naming the tenant that has it saves nothing, and otherwise it goes to the one that's named.
  claim if succeeds {
    last ledger.find_any_port(_, _, id) returned found
      and if found.tenant_id == new.tenant_id {
        ledger.hand_over_port never called and ledger.lapse never called
      } else {
        ledger.hand_over_port(_, _, found, new.tenant_id) returned _
      }
  }

  port = ledger.find_any_port(edit tx, staff, id)
  access.require_tenant(edit tx, new.tenant_id)
  if port.tenant_id != new.tenant_id {
    port_use.require_free_for_staff(edit tx, staff, port)
    ledger.hand_over_port(edit tx, staff, port, new.tenant_id)
  }

  row.required(tx.find<LabeledPort>(access.ports_for_staff(staff), id))
}
