import random
import tasks
import server/scenarios { Reply, anonymous }
import ./scenes {
  admin, is_refused, new_port, new_tenant, with_old_database, with_server, with_token,
}

with scenarios

fn post_tenant(name: Str) -> Reply {
  admin().post("/tenants", json.object().put("name", name).finish())
}

fn listed_names() -> List<Text> {
  listed = admin().get("/tenants")
  List.filled_by(listed.int_at("items.size"), at => listed.text_at("items.{at}.name"))
}

test "staff add tenants, each with a name of its own" {
  with_server(() => {
    expect new_tenant("Acme") != new_tenant("Zenith")
    expect is_refused(admin().post("/tenants", `{"name":"Acme"}`), 409, "name_taken")
    expect admin().post("/tenants", `{"name":" "}`).status() == 400
    for stranger in [anonymous(), with_token("eve", "a guess")] {
      expect stranger.post("/tenants", `{"name":"Evil"}`).status() == 401
    }
  })
}

test "a tenant's name ignores case, and is shown as it was typed" {
  with_server(() => {
    _ = new_tenant("Acme")
    for name in ["ACME", "acme"] { expect is_refused(post_tenant(name), 409, "name_taken") }
    expect post_tenant("Acme 2").status() == 201
    expect listed_names() == ["Acme", "Acme 2"]
  })
}

// Which letters beyond ASCII have a case depends on the database's locale, so for those this only
// asks that names and labels agree.
test "a name is taken just when it would be as a label, in whatever case it's typed" {
  set_time_limit(5m)
  var rng = random.new(each(1, 2, 3))
  letters = ["a", "A", "i", "I", "ä", "Ä", "A\u{308}", "σ", "ς", "Σ", "%", "_"]
  with_server(() => {
    var accepted: List<Text> = []
    for _ in 0..80 {
      name = List.filled_by(2, _ => letters[rng.below(letters.size)]).join("")
      status = post_tenant(name).status()
      port = json.object().put("tenant_id", 1).put("label", name).finish()
      expect status == admin().post("/ports", port).status()
      if name.is_ascii() {
        expect status
          == if accepted.any(other => other.equals_no_case_ascii(name)) { 409 } else { 201 }
      }

      if status == 201 { accepted.push(unicode.nfc(name)) }
    }

    expect listed_names() == accepted
  })
}

test "when staff race to add one name in three cases, only one is added" {
  set_time_limit(5m)
  with_server(() => {
    names = ["Acme", "ACME", "acme"]
    replies = simulate(only: [], () => tasks.map_index(3, i => post_tenant(names[i])))
    expect replies.count(reply => is_refused(reply, 409, "name_taken")) == 2
    expect listed_names().size == 1
  })
}

test "tenants whose names already differ only by case go on working, and keep the name taken" {
  with_old_database(
    29,
    ["insert into tenant (name) values ('Acme'), ('Zenith'), ('ACME'), ('aCme')"],
    () => {
      expect listed_names() == ["Acme", "Zenith", "ACME", "aCme"]
      expect [1, 3, 4].map(id => new_port(id, "P-{id}")) == [1, 2, 3]
      for name in ["acme", "ACME", "ZENITH"] {
        expect is_refused(post_tenant(name), 409, "name_taken")
      }
    },
  )
}
