// The tables, and the rules that the database keeps whichever route, job or program writes to it.
import server/db
import server/db_rules
import server/idempotency_sql
import server/jobs_sql
import server/members_sql

pub type Migrations {}

// At startup the server runs any of these that it hasn't run before. To change a table, add a step
// at the end, and never edit one that has run.
pub Migrations is db.Schema {
  steps = [
    // Another app has another id, so neither starts on the other's database.
    db.app_id("f7013c81c34410ec"),
    idempotency_sql.create_table,
    db.step(
      "create_tenant",
      "create table tenant (id bigserial primary key, name text not null unique)",
    ),
    db.step(
      "create_account",
      """
        create table account (
          id bigserial primary key,
          name text not null,
          role text not null check (role in ('contact', 'technician', 'staff')),
          token_hash bytea unique);
        insert into account (name, role) values ('admin', 'staff')
        """,
    ),
    db.step(
      "create_contact",
      """
        create table contact (
          id bigint primary key references account,
          tenant_id bigint not null references tenant,
          email text not null,
          is_confirmed boolean not null default false,
          unique (tenant_id, id))
        """,
    ),
    jobs_sql.create_calls_table,
    members_sql.create_email_code_table,
    db_rules.on_update(
      "new_address_is_unconfirmed",
      "contact",
      "new.email = old.email or not new.is_confirmed",
    ),
    db.step(
      "create_port",
      """
        create table port (
          id bigserial primary key,
          tenant_id bigint not null references tenant,
          label text not null,
          unique (tenant_id, id));
        create unique index port_by_label on port (lower(label))
        """,
    ),
    db.step(
      "create_cross_connect",
      """
        create table cross_connect (
          id bigserial primary key,
          status text not null default 'requested' check (
            status in ('requested', 'approved', 'installed', 'canceled', 'lapsed', 'removed')),
          is_active boolean not null generated always as (
            status in ('requested', 'approved', 'installed')) stored,
          a_tenant_id bigint not null,
          a_port_id bigint not null,
          z_tenant_id bigint not null,
          z_contact_id bigint not null,
          requested_by bigint not null,
          requested_at timestamptz not null default now(),
          ended_at timestamptz,
          constraint a_port_is_a_sides
            foreign key (a_tenant_id, a_port_id) references port (tenant_id, id),
          constraint requester_is_a_sides
            foreign key (a_tenant_id, requested_by) references contact (tenant_id, id),
          constraint contact_is_z_sides
            foreign key (z_tenant_id, z_contact_id) references contact (tenant_id, id),
          constraint joins_two_tenants check (a_tenant_id <> z_tenant_id),
          constraint end_is_dated check (is_active = (ended_at is null)));
        create unique index active_by_a_port on cross_connect (a_port_id) where is_active;
        create index cross_connect_by_a_tenant on cross_connect (a_tenant_id, id);
        create index cross_connect_by_z_tenant on cross_connect (z_tenant_id, id)
        """,
    ),
  ]
}
