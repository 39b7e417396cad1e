// Staff register the data center's tenants.
import error
import json { Json }
import sql { Row }
import unicode
import server/db { Page, Tx }
import server/http { Created }
import server/owned
import server/row_ids { Id }
import server/verbs { Verbs }
import ./access { Session, Staff, Tenants, User }
import ./names { Name }

pub fn add_routes(edit router: http.Router<Session>) {
  router.query("GET /tenants", list_tenants)
  router.change("POST /tenants", add_tenant)
}

data NewTenant is Json { name: Name }
data Tenant is Json, Row { id: Id<Tenants>, name: Text }

fn list_tenants(_: User, edit tx: Tx, paging: owned.Wanted<100>) -> Page<Tenant> {
  tx.page<Tenant>(access.tenants(), "id", paging.page())
}

fn add_tenant(staff: Staff, edit tx: Tx, new: NewTenant) -> Created<Tenant> {
  added = tx.execute_one<Tenant>("""
    insert into {access.tenants_for_staff(staff)} (name) values ({unicode.nfc(new.name)})
    on conflict do nothing returning *
    """)
  Created(added else fail error.conflict("a tenant has that name", code: "name_taken"))
}
