// A cross-connect as its two tenants and the data center are shown it, with names beside its ids.
import error
import json { Json }
import sql { Row }
import server/db { Tx }
import server/row_ids { Id }
import ./access { CrossConnects }
import ./ledger
import ./rules { LapseReason, Status }

pub data Details is Json, Row {
  id: Id<CrossConnects>,
  status: Status,
  a_tenant_id: Int,
  a_tenant: Text,
  a_port_id: Int,
  a_port: Text,
  z_tenant_id: Int,
  z_tenant: Text,
  z_contact_id: Int,
  z_contact: Text,
  requested_by: Int,
  requested_at: Moment,
  z_port_id: Int?,
  z_port: Text?,
  letter_email: Text?,
  issued_at: Moment?,
  expires_at: Moment?,
  installed_at: Moment?,
  installed_by: Int?,
  lapse_reason: LapseReason?,
  ended_at: Moment?,
}

// An expired letter is shown just as it will be once the nightly check has lapsed it.
pub fn of(rows: sql.Rows<CrossConnects>) -> sql.Rows<Details> {
  (tenants, ports) = (access.tenants(), access.ports_for_details())
  has_expired = ledger.has_expired()
  """
    select x.id, case when {has_expired} then 'lapsed' else x.status end as status,
      x.a_tenant_id, a_tenant.name as a_tenant, x.a_port_id, a_port.label as a_port,
      x.z_tenant_id, z_tenant.name as z_tenant, x.z_contact_id, z_contact.name as z_contact,
      x.requested_by, x.requested_at,
      x.z_port_id, z_port.label as z_port, x.letter_email, x.issued_at,
      x.issued_at + {rules.letter_lifetime} as expires_at, x.installed_at, x.installed_by,
      case when {has_expired} then 'expired' else x.lapse_reason end as lapse_reason,
      case when {has_expired} then x.issued_at + {rules.letter_lifetime}
        else x.ended_at end as ended_at
    from {rows} x
      join {tenants} a_tenant on a_tenant.id = x.a_tenant_id
      join {tenants} z_tenant on z_tenant.id = x.z_tenant_id
      join {access.directory()} z_contact on z_contact.id = x.z_contact_id
      join {ports} a_port on a_port.id = x.a_port_id
      left join {ports} z_port on z_port.id = x.z_port_id
    """
}

// Fails with 404 if it isn't one of `rows`.
pub fn get(edit tx: Tx, rows: sql.Rows<CrossConnects>, id: Int) -> Details {
  error.found(tx.find<Details>(of(rows), id))
}
