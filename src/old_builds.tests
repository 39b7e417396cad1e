// Databases that earlier builds wrote, for the tests of what an upgrade keeps.
import sql
import server/db { Schema }
import ./database
import ./scenes { Person, with_database, with_token }

// How many of the migrations each build had. The comments name the first step that it lacked.
pub table Build           | migrations: Int {
  first                   | 20  // create_code_request
  before_confirmed_tokens | 29  // add_confirmed_with
  before_notices          | 32  // create_notice
  before_handovers        | 38  // port_has_one_cross_connect_of_its_own
  before_hourly_retries   | 45  // tenant_names_ignore_spelling
}

// The database is as that build left it, with these rows, and the server runs the other migrations.
pub fn with_old_database(build: Build, rows: [Sql], scene: fn()) {
  with_database(database.Migrations.steps[..build.migrations], rows, scene)
}

// The same, with Acme and Zenith stored before the rows. Acme is tenant 1, with ports 1 to 3 and
// Ann, who is contact 2. Zenith is tenant 2, with ports 4 to 6 and Zoe, who is contact 3. Neither
// has confirmed her address.
pub fn with_old_room(build: Build, rows: [Sql], scene: fn(Person, Person)) {
  room: List<Sql> = [
    """
      insert into tenant (name) values ('Acme'), ('Zenith');
      insert into port (tenant_id, label)
        values (1, 'A-1'), (1, 'A-2'), (1, 'A-3'), (2, 'Z-1'), (2, 'Z-2'), (2, 'Z-3')
      """,
    insert_contact("ann", tenant_id: 1),
    insert_contact("zoe", tenant_id: 2),
  ]

  with_old_database(
    build,
    room + rows,
    () => scene(old_contact("ann", 2, 1), old_contact("zoe", 3, 2)),
  )
}

// Their token is their name.
pub fn insert_contact(name: Str, tenant_id: Int) -> Sql {
  """
    with added as (
      insert into account (name, role, token_hash)
      values ({name}, 'contact', sha256({name}::text::bytea)) returning id, name)
    insert into contact (id, tenant_id, email) select id, {tenant_id}, name || '@example.com' from added
    """
}

pub fn old_contact(name: Str, id: Int, tenant_id: Int) -> Person {
  Person { id, tenant_id, client: with_token(name, name) }
}
