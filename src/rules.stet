// When a letter may be issued, and when a cable may be installed. Each decision returns a permit
// that only this module can make, and the code that saves it needs one.
import json { Json }
import sql { Row }

pub const letter_lifetime: Duration = 24h * 90

// A cross-connect goes from requested to approved, when it gets its letter and becomes a work
// order, and then to installed. The other three are the ways that it can end.
pub type Status = requested | approved | installed | canceled | lapsed | removed
pub Status is Json
pub Status is Row

pub type TokenHash = [u8; 32]

pub data Contact is Row {
  id: Int,
  tenant_id: Int,
  email: Text,
  is_confirmed: Bool,
  confirmed_with: TokenHash? = none,  // the token that last confirmed a code for them
}

pub data Port is Row { id: Int, tenant_id: Int }

pub data CrossConnect is Row {
  id: Int,
  status: Status,
  z_tenant_id: Int,
  z_contact_id: Int,
  z_port_id: Int? = none,
  letter_email: Text?,  // the address that the contact had confirmed when they issued the letter
  issued_at: Moment?,
  installed_at: Moment? = none,
  installed_by: Int? = none,
  ended_at: Moment? = none,
}

pub type Canceler = a_side | z_side | staff
pub Canceler is Json
pub Canceler is Row

// ## Lapsing

pub type LapseReason = expired | address_changed
pub LapseReason is Json
pub LapseReason is Row

// Written from the spec's words, apart from the code.
pub spec fn has_run_out(cross_connect: CrossConnect, at: Moment) -> Bool {
  cross_connect.issued_at is some(issued_at)
    and at.micros() - issued_at.micros() >= 90 * 24 * 60 * 60 * 1_000_000
}

// Whether it's a work order whose letter has run out, though that may not have been saved yet.
pub fn CrossConnect.has_expired(self, now: Moment) -> Bool {
  claim result == (@status is :approved and has_run_out(self, now))

  @status is :approved and @issued_at is some(issued_at) and now - issued_at >= letter_lifetime
}

pub fn CrossConnect.is_pending(self, now: Moment) -> Bool {
  @status is :requested | :approved and not @has_expired(now)
}

// ## Issuing a letter

pub type IssueRefusal =
  | not_the_named_contact
  | address_unconfirmed
  | token_unconfirmed
  | not_requested
  | not_your_port

// One contact's permit to issue the letter for one cross-connect.
pub type Authorization {
  pub readonly cross_connect: CrossConnect,
  pub readonly port: Port,
  pub readonly issuer: Contact,
  pub readonly at: Moment,
  token: TokenHash,
}
  // Nobody gives away a port that isn't their own tenant's, or answers for another tenant.
  claim @port.tenant_id == @issuer.tenant_id and @issuer.tenant_id == @cross_connect.z_tenant_id

  // A letter never bears an address that its issuer hasn't confirmed, with the token in their hand.
  claim @issuer.is_confirmed and @issuer.confirmed_with == some(@token)

  // A letter is never replaced, and what has ended never comes back.
  claim @cross_connect.status is :requested

// `token` is the one that the issuer is calling with.
pub fn authorize(
  cross_connect: CrossConnect,
  issuer: Contact,
  token: TokenHash,
  port: Port,
  now: Moment,
) -> Authorization {
  claim succeeds
    == (issuer.id == cross_connect.z_contact_id
      and issuer.tenant_id == cross_connect.z_tenant_id
      and issuer.is_confirmed
      and issuer.confirmed_with == some(token)
      and cross_connect.status is :requested
      and port.tenant_id == cross_connect.z_tenant_id)
  claim if succeeds {
    result.cross_connect == cross_connect
      and result.issuer == issuer
      and result.port == port
      and result.at == now
  }

  if not issuer.is_named_in(cross_connect) { fail IssueRefusal.not_the_named_contact }
  if not issuer.is_confirmed { fail IssueRefusal.address_unconfirmed }
  if issuer.confirmed_with != some(token) { fail IssueRefusal.token_unconfirmed }
  if cross_connect.status is not :requested { fail IssueRefusal.not_requested }
  if port.tenant_id != issuer.tenant_id { fail IssueRefusal.not_your_port }

  Authorization { cross_connect, port, issuer, at: now, token }
}

fn Contact.is_named_in(self, cross_connect: CrossConnect) -> Bool {
  @id == cross_connect.z_contact_id and @tenant_id == cross_connect.z_tenant_id
}

// ## Installing a cable

pub type InstallRefusal = no_letter | letter_lapsed | letter_not_valid | already_installed | ended

// Written from the spec's words, apart from the code: issued by the Z side's confirmed contact,
// whose address is still the same, less than ninety days ago.
pub spec fn has_valid_letter(cross_connect: CrossConnect, issuer: Contact, at: Moment) -> Bool {
  issued_at = cross_connect.issued_at else return false
  issuer.id == cross_connect.z_contact_id
    and issuer.tenant_id == cross_connect.z_tenant_id
    and issuer.is_confirmed
    and cross_connect.letter_email == some(issuer.email)
    and 0 <= at.micros() - issued_at.micros() < 90 * 24 * 60 * 60 * 1_000_000
}

// The permit to record one cross-connect as installed at one moment.
pub type Installation {
  pub readonly cross_connect: CrossConnect,
  pub readonly at: Moment,
  issuer: Contact,
}
  claim has_valid_letter(@cross_connect, @issuer, @at)

  // No cable goes in twice, or after its cross-connect was canceled or lapsed. An address that's
  // changed back doesn't revive a letter.
  claim @cross_connect.status is :approved

// `issuer` is the Z-side contact as they are now. This doesn't wait for the nightly check, so a
// letter is refused from the moment that it expires.
pub fn install(cross_connect: CrossConnect, issuer: Contact, now: Moment) -> Installation {
  claim succeeds
    == (cross_connect.status is :approved and has_valid_letter(cross_connect, issuer, now))
  claim if succeeds {
    result.cross_connect == cross_connect and result.issuer == issuer and result.at == now
  }

  match cross_connect.status {
    :approved => {}
    :requested => fail InstallRefusal.no_letter
    :lapsed => fail InstallRefusal.letter_lapsed
    :installed => fail InstallRefusal.already_installed
    :canceled | :removed => fail InstallRefusal.ended
  }

  issued_at = cross_connect.issued_at else fail InstallRefusal.no_letter
  if cross_connect.has_expired(now) or cross_connect.letter_email != some(issuer.email) {
    fail InstallRefusal.letter_lapsed
  }

  // A letter from the future means that a clock was wrong, so its age is unknown.
  if now < issued_at or not issuer.is_named_in(cross_connect) or not issuer.is_confirmed {
    fail InstallRefusal.letter_not_valid
  }

  Installation { cross_connect, at: now, issuer }
}
