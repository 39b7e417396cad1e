import json
import server/scenarios
import ./scenes {
  admin, is_refused, new_contact, new_port, new_technician, new_tenant, with_server,
}

with scenarios

test "a tenant sees its own ports, and the data center sees them all" {
  with_server(() => {
    (acme, zenith) = (new_tenant("Acme"), new_tenant("Zenith"))
    _ = (new_port(acme, "A-1"), new_port(zenith, "Z-1"))
    expect new_contact(zenith, "zoe").client.get("/ports").json_at("items")
      == `[{"id":2,"tenant_id":2,"label":"Z-1"}]`
    expect new_technician("tess").get("/ports").int_at("items.size") == 2
  })
}

test "only staff register a port, and only once" {
  with_server(() => {
    (acme, _) = (new_tenant("Acme"), new_tenant("Zenith"))
    _ = new_port(acme, "A-1")
    expect is_refused(admin().post("/ports", `{"tenant_id":2,"label":"a-1"}`), 409, "label_taken")
    expect admin().post("/ports", `{"tenant_id":9,"label":"A-2"}`).status() == 404
    ann = new_contact(acme, "ann")
    expect ann.client.post("/ports", `{"tenant_id":1,"label":"A-2"}`).status() == 403
  })
}

// These come with text that's pasted from a web page, a spreadsheet or a file's name.
test "a hidden character or another spelling of a letter doesn't make a second port or tenant" {
  with_server(() => {
    _ = new_port(new_tenant("Ä 1"), "Ä 1")
    statuses = ["Ä 1\u{a0}", "Ä\u{a0}1", "Ä \u{200b}1", "\u{feff}Ä 1", "A\u{308} 1"].map(twin => [
      admin()
        .post("/ports", json.object().put("tenant_id", 1).put("label", twin).finish())
        .status(),
      admin().post("/tenants", json.object().put("name", twin).finish()).status(),
    ])

    expect statuses == [[400, 400], [400, 400], [400, 400], [400, 400], [409, 409]]
  })
}
