-- The database as it is today, for people to read. The server never runs this. It runs the steps in
-- database.stet, and database.tests fails unless those end in just these tables, columns,
-- constraints, indexes and names of rules. So when you add a step, change this too.
--
-- A "Rule" is a step from server/db_rules, which the database checks at every commit, whichever
-- program writes. Its exact condition is under its name in database.stet.
--
-- The server library has tables of its own, which aren't shown: acted_once for idempotency keys, and
-- those that begin with st_ for jobs, migrations and restores. Of those, st_email_code is unused.

-- ## Tenants, people and ports

-- A namesake was stored by an earlier build, beside another row whose name now counts as the same.
create table tenant (
  id bigserial primary key,
  name text not null unique,
  is_namesake boolean not null default false);
create unique index tenant_by_name on tenant (lower(name)) where not is_namesake;
create unique index tenant_by_letters on tenant (lower(normalize(name, nfd))) where not is_namesake;

-- Account 1 is the admin, who is staff.
create table account (
  id bigserial primary key,
  name text not null,
  role text not null check (role in ('contact', 'technician', 'staff')),
  token_hash bytea unique);

create table contact (
  id bigint primary key references account,
  tenant_id bigint not null references tenant,
  email text not null,
  is_confirmed boolean not null default false,
  confirmed_with bytea,  -- the hash of the token that last confirmed a code
  unique (tenant_id, id));
-- Rule contact_starts_unconfirmed: A new contact is unconfirmed.
-- Rule new_address_is_unconfirmed: So is one whose address has just changed.
-- Rule new_address_ends_letters: A change of address leaves none of their work orders standing.

create table port (
  id bigserial primary key,
  tenant_id bigint not null references tenant,
  label text not null,
  is_namesake boolean not null default false,
  unique (tenant_id, id));
create unique index port_by_label on port (lower(label));
create unique index port_by_letters on port (lower(normalize(label, nfd))) where not is_namesake;
-- Rule port_has_one_cross_connect_of_its_own: A port is in at most one active cross-connect, counting
--   both sides, and that side is its own tenant's. So it can't change hands while it's in one.

-- ## Cross-connects

-- One that's approved is a work order.
create table cross_connect (
  id bigserial primary key,
  status text not null default 'requested' check (
    status in ('requested', 'approved', 'installed', 'canceled', 'lapsed', 'removed')),
  is_active boolean not null generated always as (
    status in ('requested', 'approved', 'installed')) stored,

  -- The request
  a_tenant_id bigint not null,
  a_port_id bigint not null constraint a_port_exists references port,
  z_tenant_id bigint not null,
  z_contact_id bigint not null,
  requested_by bigint not null,
  requested_at timestamptz not null default now(),
  constraint requester_is_a_sides
    foreign key (a_tenant_id, requested_by) references contact (tenant_id, id),
  constraint contact_is_z_sides
    foreign key (z_tenant_id, z_contact_id) references contact (tenant_id, id),
  constraint joins_two_tenants check (a_tenant_id <> z_tenant_id),

  -- The letter
  z_port_id bigint constraint z_port_exists references port,
  letter_email text,
  issued_at timestamptz,
  constraint letter_is_whole check (num_nulls(z_port_id, letter_email, issued_at) in (0, 3)),
  constraint letter_fits_status check (
    status = 'canceled' or (status = 'requested') = (issued_at is null)),

  -- The installation
  installed_at timestamptz,
  installed_by bigint references account,
  constraint installation_fits_status check (
    num_nonnulls(installed_at, installed_by)
      = case when status in ('installed', 'removed') then 2 else 0 end),
  constraint installed_within_ninety_days check (
    installed_at >= issued_at and installed_at - issued_at < interval '90 days'),

  -- The ending
  ended_at timestamptz,
  lapse_reason text check (lapse_reason in ('expired', 'address_changed')),
  constraint end_is_dated check (is_active = (ended_at is null)),
  constraint lapse_has_reason check ((status = 'lapsed') = (lapse_reason is not null)));
create unique index active_by_a_port on cross_connect (a_port_id) where is_active;
create unique index active_by_z_port on cross_connect (z_port_id) where is_active;
create index cross_connect_by_a_tenant on cross_connect (a_tenant_id, id);
create index cross_connect_by_z_tenant on cross_connect (z_tenant_id, id);
create index work_order_by_age on cross_connect (issued_at) where status = 'approved';
create index work_order_by_contact on cross_connect (z_contact_id) where status = 'approved';

-- Rule starts_as_request: A new one is requested.
-- Rule a_port_is_a_sides: Its port is then the A-side tenant's.
-- Rule status_only_advances: A request becomes approved or canceled, a work order installed, canceled
--   or lapsed, and a cable removed.

-- Rule z_port_is_z_sides: When a letter is issued, its port is the Z-side tenant's.
-- Rule letter_needs_confirmed_token: Its contact's present token is then the one that confirmed a code.
-- Rule letter_is_dated_now: It makes a work order, and is dated by the database's clock.
-- Rule work_order_has_confirmed_contact: A work order's contact has the letter's address, confirmed.

-- Rule installed_under_confirmed_contact: So has the contact of one that's being installed.
-- Rule installation_is_dated_now: An installation is dated by the database's clock.

-- Rule ending_fits_the_clock: A work order whose letter has run out ends as expired, dated when it
--   ran out. Any other ending has no such reason, and is dated by the database's clock.
-- Rule lapse_follows_new_address: One only lapses as address_changed if its contact is left unconfirmed.

-- Rule tenants_are_final: Its two tenants never change.
-- Rule letter_is_final: Nor does its letter.
-- Rule history_is_final: Nor do its id, its request, its installation or its ending.
-- Rule active_stays_on_record: One that's active can't be deleted.
-- Rule cable_stays_on_record: Nor can one that was ever installed.

-- ## Codes

-- A restore empties this.
create table code (
  hash bytea primary key,
  contact_id bigint not null references contact,
  email text not null,
  expires_at timestamptz not null);
create index code_by_contact on code (contact_id);
create index code_by_expiry on code (expires_at);

-- The requests that count toward a contact's five codes an hour. Only an earlier build's have no
-- contact.
create table code_request (
  contact_id bigint references contact,
  email text not null,
  requested_at timestamptz not null);
create index code_request_by_email on code_request (email);
create index code_request_by_age on code_request (requested_at);

-- ## Notices and their mail

-- Counts a contact's notices, to number the next.
create table inbox (id bigint primary key references contact, last_notice bigint not null);

create table notice (
  contact_id bigint not null,
  id bigint not null,
  cross_connect_id bigint not null,
  kind text not null check (kind in (
    'requested', 'approved', 'installed', 'removed', 'canceled', 'lapsed', 'expiring')),
  at timestamptz not null,
  canceled_by text check (canceled_by in ('a_side', 'z_side', 'staff')),
  lapse_reason text check (lapse_reason in ('expired', 'address_changed')),
  primary key (contact_id, id),
  constraint notice_is_given_once unique (cross_connect_id, kind, contact_id),
  constraint notice_says_who check ((kind = 'canceled') = (canceled_by is not null)),
  constraint notice_says_why check ((kind = 'lapsed') = (lapse_reason is not null)));
-- Rule notice_is_true: A new one is for its cross-connect's requester or named contact, and its kind,
--   time and lapse reason agree with that cross-connect.
-- Rule notice_is_final: None can be changed.
-- Rule notice_stays_on_record: None can be deleted.

-- How a contact's mail stands. mail_rules.Outbox explains the columns.
create table outbox (
  id bigint primary key references contact,
  mailed_through bigint not null default 0,
  due_at timestamptz default now(),
  not_before timestamptz not null default now(),
  bare_not_before timestamptz not null default now(),
  in_doubt text check (in_doubt in ('full', 'bare')));
create index outbox_by_due on outbox (due_at, id) where due_at is not null;

-- The last notice that each of a contact's addresses has had a bare mail for.
create table bare_mail (
  contact_id bigint not null references contact,
  email text not null,
  last_notice bigint not null,
  primary key (contact_id, email));
