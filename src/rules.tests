const new_year: Moment = Moment.from_seconds(1_798_761_600)
const token: TokenHash = [1; 32]

const zoe = Contact {
  id: 7,
  tenant_id: 2,
  email: "zoe@zenith.example",
  is_confirmed: true,
  confirmed_with: token,
}

const zenith_port = Port { id: 20, tenant_id: 2 }

const request = CrossConnect {
  id: 1,
  status: :requested,
  z_tenant_id: 2,
  z_contact_id: 7,
  letter_email: none,
  issued_at: none,
}

fn approved_at(at: Moment) -> CrossConnect {
  CrossConnect { ..request, status: :approved, letter_email: "zoe@zenith.example", issued_at: at }
}

test "a letter is refused with the reason" {
  expect authorize(request, zoe, token, zenith_port, new_year).at == new_year

  other = each(Contact { ..zoe, id: 8 }, Contact { ..zoe, tenant_id: 1 })
  expect authorize(request, other, token, zenith_port, new_year) fails :not_the_named_contact

  unconfirmed = Contact { ..zoe, is_confirmed: false }
  expect authorize(request, unconfirmed, token, zenith_port, new_year) fails :address_unconfirmed
  expect authorize(approved_at(new_year), zoe, token, zenith_port, new_year) fails :not_requested
  expect authorize(
    request,
    zoe,
    token,
    Port { id: 10, tenant_id: 1 },
    new_year,
  ) fails :not_your_port
}

test "a token that didn't confirm the code is refused, directly after an unconfirmed address" {
  issuer = Contact { ..zoe, confirmed_with: each(none, some([2; 32])) }
  (order, port) = (approved_at(new_year), Port { id: 10, tenant_id: 1 })
  expect authorize(order, issuer, token, port, new_year) fails :token_unconfirmed

  unconfirmed = Contact { ..issuer, is_confirmed: false }
  expect authorize(order, unconfirmed, token, port, new_year) fails :address_unconfirmed
}

test "a letter is good from its issue until just before ninety days later" {
  order = approved_at(new_year)
  for at in [new_year, new_year + 2160h - 1us] { expect install(order, zoe, at).at == at }
  expect install(order, zoe, new_year + 2160h) fails :letter_lapsed
  expect install(order, zoe, new_year - 1us) fails :letter_not_valid
}

test "dates at the ends of time don't make a letter valid" {
  (first, last) = (Moment.epoch() - forever, Moment.epoch() + forever)
  expect install(approved_at(first), zoe, last) fails :letter_lapsed
  expect install(approved_at(last), zoe, first) fails :letter_not_valid
}

test "only a request, or a work order that hasn't expired, is pending" {
  order = approved_at(new_year)
  expect request.is_pending(new_year) and order.is_pending(new_year + 2160h - 1us)
  expect not order.is_pending(new_year + 2160h)
  status = each(Status.installed, :canceled, :lapsed, :removed)
  expect not CrossConnect { ..order, status }.is_pending(new_year)
}

test "a letter doesn't outlast its contact's confirmed address" {
  order = approved_at(new_year)
  expect install(order, Contact { ..zoe, email: "z@zenith.example" }, new_year) fails :letter_lapsed
  expect install(order, Contact { ..zoe, is_confirmed: false }, new_year) fails :letter_not_valid
}

test "only a work order can be installed" {
  order = approved_at(new_year)
  expect install(request, zoe, new_year) fails :no_letter
  expect install(CrossConnect { ..order, status: :lapsed }, zoe, new_year) fails :letter_lapsed
  expect install(CrossConnect { ..order, status: :canceled }, zoe, new_year) fails :ended
  expect install(
    CrossConnect { ..order, status: :installed },
    zoe,
    new_year,
  ) fails :already_installed
}
