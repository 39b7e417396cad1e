import ./notices { Kind }

const new_year: Moment = Moment.from_seconds(1_798_761_600)

const notice = Notice {
  id: 1,
  cross_connect_id: 7,
  kind: :approved,
  at: new_year,
  canceled_by: none,
  lapse_reason: none,
}

const entry = Entry {
  notice,
  a_tenant: "Acme",
  a_port: "A-1",
  z_tenant: "Zenith",
  z_port: "Z-1",
  expires_at: new_year + 2160h,
  is_named_contact: true,
}

test "each kind of notice has its number, time, tenants and ports, and some the letter's expiry" {
  kind = each(Kind.all)
  told = Notice { ..notice, kind, canceled_by: :staff, lapse_reason: :expired }
  text = Entry { ..entry, notice: told }.describe()
  expect text.starts_with("{new_year}: cross-connect 7 ") and text.contains(kind.name)
  expect text.contains("A side: Acme, port A-1\n  Z side: Zenith, port Z-1\n")
  expect text.contains("runs out at 2027-04-01T00:00:00") == (kind is :approved | :expiring)
  expect text.contains("POST /cross-connects/7/letter") == (kind is :requested)
}

test "an ending says whose it was, or why" {
  canceled = Notice { ..notice, kind: :canceled }
  expect what_happened(Notice { ..canceled, canceled_by: :a_side }).ends_with("by the A side")
  expect what_happened(Notice { ..canceled, canceled_by: :z_side }).ends_with("by the Z side")
  expect what_happened(Notice { ..canceled, canceled_by: :staff }).ends_with("staff")

  lapsed = Notice { ..notice, kind: :lapsed }
  expect what_happened(Notice { ..lapsed, lapse_reason: :expired }).ends_with("letter expired")
  expect what_happened(Notice { ..lapsed, lapse_reason: :address_changed })
    .ends_with("address changed")
}

expect not full("Zoe", [entry], 1).text.contains("more")
expect full("Zoe", [entry], 2).text.contains("There is 1 more in the portal")
expect full("Zoe", [entry], 3).subject.starts_with("3 notices ")
