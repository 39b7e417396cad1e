// The steps that made the database, in the order that they run. A later step may undo part of an
// earlier one, so read schema.sql for the tables and the rules as they are today.
import server/db
import server/db_rules
import server/idempotency_sql
import server/jobs_sql
import server/members_sql
import server/row

pub type Migrations {}

// At startup the server runs any of these that it hasn't run before. To change a table, add a step
// at the end, and bring schema.sql up to date. Never edit a step that has run.
pub Migrations is db.Schema {
  steps = [
    // Another app has another id, so neither starts on the other's database.
    db.app_id("f7013c81c34410ec"),
    idempotency_sql.create_table,
    db.step(
      "create_tenant",
      "create table tenant (id bigserial primary key, name text not null unique)",
    ),
    db.step(
      "create_account",
      """
        create table account (
          id bigserial primary key,
          name text not null,
          role text not null check (role in ('contact', 'technician', 'staff')),
          token_hash bytea unique);
        insert into account (name, role) values ('admin', 'staff')
        """,
    ),
    db.step(
      "create_contact",
      """
        create table contact (
          id bigint primary key references account,
          tenant_id bigint not null references tenant,
          email text not null,
          is_confirmed boolean not null default false,
          unique (tenant_id, id))
        """,
    ),
    jobs_sql.create_calls_table,

    // Its table has been unused since give_codes_to_contacts.
    members_sql.create_email_code_table,
    db_rules.on_update(
      "new_address_is_unconfirmed",
      "contact",
      "new.email = old.email or not new.is_confirmed",
    ),
    db.step(
      "create_port",
      """
        create table port (
          id bigserial primary key,
          tenant_id bigint not null references tenant,
          label text not null,
          unique (tenant_id, id));
        create unique index port_by_label on port (lower(label))
        """,
    ),

    // let_ports_change_hands drops the constraints a_port_is_a_sides and z_port_is_z_sides from
    // these two steps. The rules that now have those names come further down.
    db.step(
      "create_cross_connect",
      """
        create table cross_connect (
          id bigserial primary key,
          status text not null default 'requested' check (
            status in ('requested', 'approved', 'installed', 'canceled', 'lapsed', 'removed')),
          is_active boolean not null generated always as (
            status in ('requested', 'approved', 'installed')) stored,
          a_tenant_id bigint not null,
          a_port_id bigint not null,
          z_tenant_id bigint not null,
          z_contact_id bigint not null,
          requested_by bigint not null,
          requested_at timestamptz not null default now(),
          ended_at timestamptz,
          constraint a_port_is_a_sides
            foreign key (a_tenant_id, a_port_id) references port (tenant_id, id),
          constraint requester_is_a_sides
            foreign key (a_tenant_id, requested_by) references contact (tenant_id, id),
          constraint contact_is_z_sides
            foreign key (z_tenant_id, z_contact_id) references contact (tenant_id, id),
          constraint joins_two_tenants check (a_tenant_id <> z_tenant_id),
          constraint end_is_dated check (is_active = (ended_at is null)));
        create unique index active_by_a_port on cross_connect (a_port_id) where is_active;
        create index cross_connect_by_a_tenant on cross_connect (a_tenant_id, id);
        create index cross_connect_by_z_tenant on cross_connect (z_tenant_id, id)
        """,
    ),
    db.step(
      "add_letter",
      """
        alter table cross_connect
          add z_port_id bigint,
          add letter_email text,
          add issued_at timestamptz,
          add constraint z_port_is_z_sides
            foreign key (z_tenant_id, z_port_id) references port (tenant_id, id),
          add constraint letter_is_whole check (
            num_nulls(z_port_id, letter_email, issued_at) in (0, 3)),
          add constraint letter_fits_status check (
            status = 'canceled' or (status = 'requested') = (issued_at is null));
        create unique index active_by_z_port on cross_connect (z_port_id) where is_active
        """,
    ),

    // This was dropped, for port_has_one_cross_connect_of_its_own.
    db_rules.always(
      "port_has_one_cross_connect",
      "port",
      """
        (select count(*) from cross_connect where a_port_id = port.id and is_active)
          + (select count(*) from cross_connect where z_port_id = port.id and is_active) <= 1
        """,
    ),
    db_rules.on_update(
      "letter_is_final",
      "cross_connect",
      """
        old.issued_at is null
          or (new.a_port_id, new.z_port_id, new.z_contact_id, new.letter_email, new.issued_at)
            = (old.a_port_id, old.z_port_id, old.z_contact_id, old.letter_email, old.issued_at)
        """,
    ),
    db.step(
      "add_lapse",
      """
        alter table cross_connect
          add lapse_reason text check (lapse_reason in ('expired', 'address_changed')),
          add constraint lapse_has_reason check ((status = 'lapsed') = (lapse_reason is not null));
        create index work_order_by_age on cross_connect (issued_at) where status = 'approved';
        create index work_order_by_contact on cross_connect (z_contact_id) where status = 'approved'
        """,
    ),
    db_rules.always(
      "work_order_has_confirmed_contact",
      "cross_connect",
      """
        status <> 'approved' or exists (
          select 1 from contact
          where contact.id = cross_connect.z_contact_id
            and contact.is_confirmed and contact.email = cross_connect.letter_email)
        """,
    ),
    db.step(
      "add_installation",
      """
        alter table cross_connect
          add installed_at timestamptz,
          add installed_by bigint references account,
          add constraint installation_fits_status check (
            num_nonnulls(installed_at, installed_by)
              = case when status in ('installed', 'removed') then 2 else 0 end),
          add constraint installed_within_ninety_days check (
            installed_at >= issued_at and installed_at - issued_at < interval '90 days')
        """,
    ),
    db_rules.on_insert("starts_as_request", "cross_connect", "new.status = 'requested'"),
    db_rules.on_update(
      "status_only_advances",
      "cross_connect",
      """
        new.status = old.status
          or (old.status = 'requested' and new.status in ('approved', 'canceled'))
          or (old.status = 'approved' and new.status in ('installed', 'canceled', 'lapsed'))
          or (old.status = 'installed' and new.status = 'removed')
        """,
    ),

    // The rule about work orders wouldn't see one that's approved and installed in one transaction.
    db_rules.on_update(
      "installed_under_confirmed_contact",
      "cross_connect",
      """
        new.status <> 'installed' or old.status = 'installed' or exists (
          select 1 from contact
          where contact.id = new.z_contact_id
            and contact.is_confirmed and contact.email = new.letter_email)
        """,
    ),
    db_rules.on_delete("active_stays_on_record", "cross_connect", "not old.is_active"),
    db.step(
      "create_code_request",
      """
        create table code_request (email text not null, requested_at timestamptz not null);
        create index code_request_by_email on code_request (email);
        create index code_request_by_age on code_request (requested_at)
        """,
    ),

    // The constraint on an installation's date only means something if both dates are true.
    db_rules.on_update(
      "letter_is_dated_now",
      "cross_connect",
      """
        old.issued_at is not null or new.issued_at is null
          or (new.status = 'approved' and new.issued_at = now())
        """,
    ),
    db_rules.on_update(
      "installation_is_dated_now",
      "cross_connect",
      "old.installed_at is not null or new.installed_at is null or new.installed_at = now()",
    ),

    // A work order that has run out ends as expired, when it ran out. Nothing else ends that way.
    db_rules.on_update(
      "ending_fits_the_clock",
      "cross_connect",
      """
        new.is_active or not old.is_active or case
          when old.status = 'approved' and now() - old.issued_at >= interval '90 days'
          then new.lapse_reason = 'expired' and new.ended_at - old.issued_at = interval '90 days'
          else new.lapse_reason is distinct from 'expired' and new.ended_at = now() end
        """,
    ),
    db_rules.on_update(
      "history_is_final",
      "cross_connect",
      """
        (new.id, new.a_port_id, new.z_contact_id, new.requested_by, new.requested_at)
            = (old.id, old.a_port_id, old.z_contact_id, old.requested_by, old.requested_at)
          and (old.installed_at is null
            or (new.installed_at = old.installed_at and new.installed_by = old.installed_by))
          and (old.is_active or (
            new.ended_at = old.ended_at and new.lapse_reason is not distinct from old.lapse_reason))
        """,
    ),
    db_rules.on_delete("cable_stays_on_record", "cross_connect", "old.installed_at is null"),
    db_rules.on_update(
      "lapse_follows_new_address",
      "cross_connect",
      """
        new.lapse_reason is distinct from 'address_changed' or not old.is_active or not exists (
          select 1 from contact where contact.id = new.z_contact_id and contact.is_confirmed)
        """,
    ),

    // The rule about work orders wouldn't see an address that's changed back before the commit.
    db_rules.on_update(
      "new_address_ends_letters",
      "contact",
      """
        new.email = old.email or not exists (
          select 1 from cross_connect
          where cross_connect.z_contact_id = new.id and cross_connect.status = 'approved')
        """,
    ),
    db_rules.on_insert("contact_starts_unconfirmed", "contact", "not new.is_confirmed"),

    // Whoever is already confirmed keeps the right to issue letters, with the token that they have
    // now. An older build would give that right to any token, so it mustn't start again.
    db.step(
      "add_confirmed_with",
      """
        alter table contact add confirmed_with bytea;
        update contact set confirmed_with = account.token_hash
        from account where account.id = contact.id and contact.is_confirmed
        """,
    ).block_rollback(),
    db_rules.on_update(
      "letter_needs_confirmed_token",
      "cross_connect",
      """
        old.issued_at is not null or new.issued_at is null or exists (
          select 1 from contact join account on account.id = contact.id
          where contact.id = new.z_contact_id and contact.confirmed_with = account.token_hash)
        """,
    ),

    // Tenants whose names already differ only by case all stay. The first of them holds the name.
    db.step(
      "tenant_names_ignore_case",
      """
        alter table tenant add is_namesake boolean not null default false;
        update tenant set is_namesake = true where exists (
          select 1 from tenant earlier
          where lower(earlier.name) = lower(tenant.name) and earlier.id < tenant.id);
        create unique index tenant_by_name on tenant (lower(name)) where not is_namesake
        """,
    ),

    // An older build would change a status with no notice, so it mustn't start again.
    db.step(
      "create_notice",
      """
        create table inbox (id bigint primary key references contact, last_notice bigint not null);
        create table notice (
          contact_id bigint not null,
          id bigint not null,
          cross_connect_id bigint not null,
          kind text not null check (kind in (
            'requested', 'approved', 'installed', 'removed', 'canceled', 'lapsed', 'expiring')),
          at timestamptz not null,
          canceled_by text check (canceled_by in ('a_side', 'z_side', 'staff')),
          lapse_reason text check (lapse_reason in ('expired', 'address_changed')),
          primary key (contact_id, id),
          constraint notice_is_given_once unique (cross_connect_id, kind, contact_id),
          constraint notice_says_who check ((kind = 'canceled') = (canceled_by is not null)),
          constraint notice_says_why check ((kind = 'lapsed') = (lapse_reason is not null)))
        """,
    ).block_rollback(),
    db_rules.on_insert(
      "notice_is_true",
      "notice",
      """
        exists (
          select 1 from cross_connect x
          where x.id = new.cross_connect_id and new.contact_id in (x.requested_by, x.z_contact_id)
            and case new.kind
              when 'requested' then new.at = x.requested_at
              when 'approved' then new.at = x.issued_at
              when 'installed' then new.at = x.installed_at
              when 'expiring' then x.status = 'approved' and new.at = now()
                and now() - x.issued_at >= interval '76 days'
                and now() - x.issued_at < interval '90 days'
              else new.kind = x.status and new.at = x.ended_at
                and new.lapse_reason is not distinct from x.lapse_reason end)
        """,
    ),
    db_rules.on_update("notice_is_final", "notice", "false"),
    db_rules.on_delete("notice_stays_on_record", "notice", "false"),
    db.step(
      "create_outbox",
      """
        create table outbox (
          id bigint primary key references contact,
          mailed_through bigint not null default 0,
          due_at timestamptz default now(),
          not_before timestamptz not null default now(),
          bare_not_before timestamptz not null default now(),
          in_doubt text check (in_doubt in ('full', 'bare')));
        create index outbox_by_due on outbox (due_at, id) where due_at is not null
        """,
    ),

    // An address may come back, so each one that a contact has had keeps its own place.
    db.step(
      "create_bare_mail",
      """
        create table bare_mail (
          contact_id bigint not null references contact,
          email text not null,
          last_notice bigint not null,
          primary key (contact_id, email))
        """,
    ),

    // The two unique indexes can't see a port that's on the A side of one cross-connect and the Z
    // side of another. So the tenants that have a port in an active one are nobody, or its own,
    // once, and it can't change hands while it's in one. That's one rule and not two, to keep
    // lapses fast.
    db_rules.always(
      "port_has_one_cross_connect_of_its_own",
      "port",
      """
        array(select a_tenant_id from cross_connect where a_port_id = port.id and is_active)
          || array(select z_tenant_id from cross_connect where z_port_id = port.id and is_active)
          in (array[]::bigint[], array[port.tenant_id])
        """,
    ),
    db_rules.drop("port_has_one_cross_connect"),

    // The rule that was just added wouldn't see a cross-connect that takes a port and ends in one
    // transaction. These two replace the foreign keys of the same names, which also held after it
    // had ended, and so kept its ports from ever changing hands.
    db_rules.on_insert(
      "a_port_is_a_sides",
      "cross_connect",
      "exists (select 1 from port where port.id = new.a_port_id and port.tenant_id = new.a_tenant_id)",
    ),
    db_rules.on_update(
      "z_port_is_z_sides",
      "cross_connect",
      """
        new.z_port_id is not distinct from old.z_port_id or exists (
          select 1 from port where port.id = new.z_port_id and port.tenant_id = new.z_tenant_id)
        """,
    ),

    // One that has ended keeps its tenants and its ports, whoever has those ports now.
    db_rules.on_update(
      "tenants_are_final",
      "cross_connect",
      "(new.a_tenant_id, new.z_tenant_id) = (old.a_tenant_id, old.z_tenant_id)",
    ),
    db.step(
      "let_ports_change_hands",
      """
        alter table cross_connect
          drop constraint a_port_is_a_sides,
          drop constraint z_port_is_z_sides,
          add constraint a_port_exists foreign key (a_port_id) references port not valid,
          add constraint z_port_exists foreign key (z_port_id) references port not valid
        """,
    ),
    db.step(
      "validate_ports_exist",
      "alter table cross_connect validate constraint a_port_exists, validate constraint z_port_exists",
    ),

    // A name or a label may be stored with its accents typed either way. Twins all stay as they
    // are, and the first of them holds the name.
    db.step(
      "tenant_names_ignore_spelling",
      """
        update tenant set is_namesake = true
        where id in (select id from tenant
          except select min(id) from tenant group by lower(normalize(name, nfd)));
        create unique index tenant_by_letters on tenant (lower(normalize(name, nfd)))
          where not is_namesake
        """,
    ),
    db.step(
      "port_labels_ignore_spelling",
      """
        alter table port add is_namesake boolean not null default false;
        update port set is_namesake = true
        where id in (select id from port
          except select min(id) from port group by lower(normalize(label, nfd)));
        set constraints all immediate;
        create unique index port_by_letters on port (lower(normalize(label, nfd)))
          where not is_namesake
        """,
    ),

    // Mail that was given up on is tried an hour after its refusal, which set `not_before` a minute
    // ahead. An older build would give up on more, so it mustn't start again.
    db.step(
      "retry_refused_mail",
      """
        update outbox set due_at = not_before + interval '59 minutes'
        where due_at is null
          and mailed_through < (select last_notice from inbox where inbox.id = outbox.id)
        """,
    ).block_rollback(),

    // Earlier codes and their counts belonged to an address, so they're no longer used. An older
    // build would let one confirm anyone there, so it mustn't start again.
    db.step(
      "give_codes_to_contacts",
      """
        create table code (
          hash bytea primary key,
          contact_id bigint not null references contact,
          email text not null,
          expires_at timestamptz not null);
        create index code_by_contact on code (contact_id);
        create index code_by_expiry on code (expires_at);
        alter table code_request add contact_id bigint references contact
        """,
    ).block_rollback(),

    // A backup still has the codes that have been used since.
    db.clear_in_copies("delete from code"),
  ]
}

// When the transaction began. Every copy of the server goes by the database's clock, so that they
// agree on when a letter expires.
pub fn now(edit tx: db.Tx) -> Moment { row.required(tx.one<Moment>("select now()")) }
