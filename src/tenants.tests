import server/scenarios { Reply, anonymous }
import ./scenes { new_tenant, admin, is_refused, with_server, with_token }

with scenarios

fn post_tenant(name: Str) -> Reply {
  admin().post("/tenants", json.object().put("name", name).finish())
}

fn listed_names() -> List<Text> {
  listed = admin().get("/tenants")
  List.filled_by(listed.int_at("items.size"), at => listed.text_at("items.{at}.name"))
}

test "staff add tenants, each with a name of its own" {
  with_server(() => {
    expect new_tenant("Acme") != new_tenant("Zenith")
    expect is_refused(admin().post("/tenants", `{"name":"Acme"}`), 409, "name_taken")
    expect admin().post("/tenants", `{"name":" "}`).status() == 400
    for stranger in [anonymous(), with_token("eve", "a guess")] {
      expect stranger.post("/tenants", `{"name":"Evil"}`).status() == 401
    }
  })
}

test "a tenant's name ignores case, and is shown as it was typed" {
  with_server(() => {
    _ = new_tenant("Acme")
    for name in ["ACME", "acme"] { expect is_refused(post_tenant(name), 409, "name_taken") }
    expect post_tenant("Acme 2").status() == 201
    expect listed_names() == ["Acme", "Acme 2"]
  })
}
