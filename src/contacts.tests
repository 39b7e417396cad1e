import server/scenarios
import ./scenes { admin, new_contact, new_technician, new_tenant, with_server }

with scenarios

test "a contact starts unconfirmed, and only they and staff see their address" {
  with_server(() => {
    (acme, zenith) = (new_tenant("Acme"), new_tenant("Zenith"))
    (ann, zoe) = (new_contact(acme, "ann"), new_contact(zenith, "Zoe"))

    profile = `{"id":3,"name":"Zoe","tenant_id":2,"email":"zoe@example.com","is_confirmed":false,"may_issue_letters":false}`
    expect zoe.client.get("/me").body == profile and admin().get("/contacts/3").body == profile
    expect ann.client.get("/contacts/3").status() == 403
    expect ann.client.get("/tenants").text_at("items.1.name") == "Zenith"
    expect ann.client.get("/tenants/2/contacts").json_at("items")
      == `[{"id":3,"name":"Zoe","tenant_id":2}]`
    expect ann.client.get("/tenants/9/contacts").status() == 404
    expect new_technician("tess").get("/me").status() == 403
  })
}

test "a contact needs a tenant and an address, and only staff add one" {
  with_server(() => {
    ann = new_contact(new_tenant("Acme"), "ann")
    body = `{"tenant_id":1,"name":"bo","email":"bo@example.com"}`
    expect ann.client.post("/contacts", body).status() == 403
    expect admin().post("/contacts", body.replace(":1,", ":9,")).status() == 404
    for bad in [
      "",
      "bo",
      "bo@example.com,eve@example.com",
      `bo@example.com\r\nBcc: e@example.com`,
    ] {
      expect admin().post("/contacts", body.replace("bo@example.com", bad)).status() == 400
    }

    expect admin().get("/accounts").int_at("items.size") == 2
  })
}

// The mail library only takes this tag with its capitals, so no code could be sent to it.
test "an address has to be one in lower case too" { expect Email.of("bo@[IPv6:::1]") is none }
