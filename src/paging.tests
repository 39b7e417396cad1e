// Lists of more than a page, whose rows are mixed in with other tenants'.
import json
import server/scenarios { TestClient }
import ./database
import ./scenes { Person, admin, new_contact, new_tenant, with_server, write_rows }

with scenarios, database

const row_count = 330

// Tenants 1 to 3 take turns to own a port, and port n asks for cross-connect n to the next tenant.
// Every fifth is canceled.
fn with_many_rows(scene: fn([Person])) {
  with_server(() => {
    people = ["ann", "bo", "cy"].map(name => new_contact(new_tenant(name), name))
    write_rows([
      """
        insert into port (id, tenant_id, label)
        select n, n % 3 + 1, 'P' || n from generate_series(1, {row_count}) n
        """,
      """
        insert into cross_connect (id, a_tenant_id, a_port_id, requested_by, z_tenant_id, z_contact_id)
        select id, tenant_id, id, tenant_id + 1, tenant_id % 3 + 1, tenant_id % 3 + 2 from port
        """,
      "update cross_connect set status = 'canceled', ended_at = now() where id % 5 = 0",
    ])
    scene(people)
  })
}

fn ids_where(is_wanted: fn(Int) -> Bool) -> List<Int> {
  List.filled_by(row_count, at => at + 1).filter(id => is_wanted(id))
}

// Follows `next` to the end of the list. `query` ends in ? or &.
fn listed_ids(client: TestClient, query: Str, after: Str = "") -> List<Int> {
  var ids = List<Int>(), cursor: Text = after
  loop {
    page = client.get("{query}after={cursor}")
    size = page.int_at("items.size")
    for at in 0..size { ids.push(page.int_at("items.{at}.id")) }
    next = json.parse(page.body).at("next").opt_text() catch _ { panic("a page is JSON") }
    expect if next is none { size <= 100 } else { size == 100 }
    cursor = next else return ids
  }
}

test "a long list goes on by next, and has each of the caller's rows once and nobody else's" {
  with_many_rows(people => {
    for at, person in people {
      is_party = ids_where(id => id % 3 == at or (id + 1) % 3 == at)
      expect listed_ids(person.client, "/ports?") == ids_where(id => id % 3 == at)
      expect listed_ids(person.client, "/cross-connects?") == is_party
      expect listed_ids(person.client, "/cross-connects?status=requested&")
        == is_party.filter(id => id % 5 != 0)
    }

    for query in ["/ports?", "/cross-connects?"] {
      expect listed_ids(admin(), query) == ids_where(_ => true)
    }
  })
}

test "someone else's next only says where to start among the caller's own rows" {
  with_many_rows(people => {
    expect listed_ids(people[0].client, "/ports?", admin().get("/ports").text_at("next"))
      == ids_where(id => id > 100 and id % 3 == 0)
    after = admin().get("/cross-connects").text_at("next")
    expect listed_ids(people[0].client, "/cross-connects?", after)
      == ids_where(id => id > 100 and id % 3 != 1)
  })
}
