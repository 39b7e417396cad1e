import server/scenarios { anonymous }
import ./scenes { admin, is_refused, new_tenant, with_server, with_token }

with scenarios

test "staff add tenants, each with a name of its own" {
  with_server(() => {
    expect new_tenant("Acme") != new_tenant("Zenith")
    expect is_refused(admin().post("/tenants", `{"name":"Acme"}`), 409, "name_taken")
    expect admin().post("/tenants", `{"name":" "}`).status() == 400
    for stranger in [anonymous(), with_token("eve", "a guess")] {
      expect stranger.post("/tenants", `{"name":"Evil"}`).status() == 401
    }
  })
}
