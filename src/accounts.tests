import tasks
import server/scenarios { Reply, TestClient, served_routes, wait }
import ./scenes { admin, new_contact, new_technician, new_tenant, sign_in, with_server, with_token }

with scenarios

test "only staff manage accounts, and a new token ends the last one" {
  with_server(() => {
    tess = new_technician("tess")
    expect tess.get("/accounts").status() == 403
    expect tess.post("/accounts", `{"name":"tim","role":"staff"}`).status() == 403
    expect tess.post("/accounts/1/token", "").status() == 403

    listed = admin().get("/accounts")
    expect listed.json_at("items.1") == `{"id":2,"name":"tess","role":"technician"}`
    expect sign_in("tess", 2).get("/accounts").status() == 403
    expect tess.get("/accounts").status() == 401
    expect admin().post("/accounts/99/token", "").status() == 404
  })
}

test "staff can add staff, but not a contact without a tenant" {
  with_server(() => {
    id = admin().post("/accounts", `{"name":"sam","role":"staff"}`).int_at("id")
    expect sign_in("sam", id).get("/accounts").status() == 200
    expect admin().post("/accounts", `{"name":"ann","role":"contact"}`).status() == 400
  })
}

test "a token that's asked for twice under one key is made twice, and only the second works" {
  with_server(() => {
    ann = new_contact(new_tenant("Acme"), "ann")
    keyed = admin().with_header("idempotency-key", "k")
    made = List.filled_by(2, _ => keyed.post("/accounts/{ann.id}/token", ""))
    expect made.map(reply => reply.status()) == [201, 201]
    expect made.map(reply => with_token("ann", reply.text_at("token")).get("/me").status())
      == [401, 200]
  })
}

test "ADMIN_TOKEN still works once its account is given a token" {
  with_server(() => {
    for client in [sign_in("deputy", 1), admin()] { expect client.get("/accounts").status() == 200 }
  })
}

// Sends a request whose body is still on its way when staff replace the sender's token. Returns its
// reply, and a client with the new token.
fn straddle(account_id: Int, send: concurrent fn(TestClient) -> Reply) -> (Reply, TestClient) {
  leaver = sign_in("leaver", account_id).with_slow_body(1s)
  tasks.all(
    () => send(leaver),
    () => {
      wait(300ms)
      sign_in("successor", account_id)
    },
  )
}

test "staff who are being shut out can't make themselves a new token" {
  with_server(() => {
    id = admin().post("/accounts", `{"name":"sam","role":"staff"}`).int_at("id")
    (late, successor) = straddle(id, sam => sam.post("/accounts/{id}/token", `{          }`))
    expect late.status() == 401
    expect successor.get("/accounts").status() == 200
  })
}

// A caller whose role the route isn't for may get 403 instead, but each route is for one of them.
test "no route serves a request whose token was replaced while it was on its way" {
  set_time_limit(5m)
  with_server(() => {
    accounts = [
      new_contact(new_tenant("Acme"), "ann").id,
      admin().post("/accounts", `{"name":"tess","role":"technician"}`).int_at("id"),
      admin().post("/accounts", `{"name":"sam","role":"staff"}`).int_at("id"),
    ]

    var served: List<Text> = []
    for (method, pattern) in served_routes() {
      if pattern == "/healthz" { continue }
      path = pattern.replace(":id", "99")
      statuses = accounts.map(id => {
        straddle(id, leaver => leaver.call(method, path, `{          }`)).0.status()
      })

      if not statuses.has(401) or statuses.any(status => status is not (401 | 403)) {
        served.push("{method} {pattern}")
      }
    }

    expect served == []
  })
}
