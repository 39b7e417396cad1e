// Who is calling, and which rows they may reach. A statement takes each table from one of these
// functions, so a handler can't forget whose rows they are.

import json { Json }
import keys
import sql { Row }
import server/auth
import server/http { Staff }
import server/row_ids { Id }
import server/tables

// ## Callers

// In order of rank, since the library knows a role by its number. A contact belongs to a tenant,
// and the others work for the data center.
pub type Role = contact | technician | staff
pub Role is Json
pub Role is Row

const admin_id: Str = "1"

// The admin's token is a setting.
pub fn sign_in(request: http.SignInRequest, admin_token: keys.Key) -> auth.SignIn<Text> {
  proof = auth.verify_key("ADMIN_TOKEN", request.bearer(), admin_token) catch e {
    return auth.key_unavailable(e)
  }

  auth.by_proof_lookup(proof, _ => :found(copy admin_id, Int(Role.staff)))
}

// ## Tenants

pub type Tenants {}
Tenants is tables.Shared { name = "tenant" }

pub Tenants is row_ids.Table {
  Key = Int
  fn column() -> row_ids.Column { Tenants.whole().ids_in("id") }
}

pub fn tenants_for_staff(_: Staff<Text>) -> sql.Writable<Tenants, sql.Everyone> { Tenants.rows() }
