// A tenant's people. Staff add them, and a requester finds the one to name in a directory.
import error
import json { Json }
import smtp
import sql { Row }
import server/account
import server/db { Page, Tx }
import server/http { Created }
import server/owned
import server/row
import server/row_ids { Id }
import server/verbs { Verbs }
import ./access { Accounts, AsContact, DirectoryEntry, Session, Staff, User }
import ./accounts
import ./ledger
import ./names { Name }
import ./rules { Contact }

pub fn add_routes(edit router: http.Router<Session>) {
  router.change("POST /contacts", add_contact)
  router.query("GET /contacts/:id", show_contact)
  router.query("GET /tenants/:id/contacts", list_contacts)
  router.query("GET /me", show_me)
}

// It's stored in lower case, so that another spelling isn't taken for a change of address.
pub type Email = Text where can_be_sent_a_code(it.lower_ascii()), "must be an email address"

// `is_email` asks for an ordinary address, with a dot in its domain, and `parse` for one that a
// relay can be given, which is ASCII. Each refuses some that the other takes.
fn can_be_sent_a_code(email: Str) -> Bool {
  account.is_email(email) and smtp.Address.parse(email) is not none
}

// A contact's id is their account's.
pub data Profile is Json, Row {
  id: Id<Accounts>,
  name: Text,
  tenant_id: Int,
  email: Text,
  is_confirmed: Bool,
  may_issue_letters: Bool,
}

data NewContact is Json { tenant_id: Int, name: Name, email: Email }

fn add_contact(staff: Staff, edit tx: Tx, new: NewContact) -> Created<Profile> {
  access.require_tenant(edit tx, new.tenant_id)
  id = accounts.insert(staff, edit tx, new.name, :contact).id.value
  contacts = access.contacts_for_staff(staff)
  email = new.email.lower_ascii()
  ledger.add_contact(edit tx, contacts, Contact {
    id,
    tenant_id: new.tenant_id,
    email,
    is_confirmed: false,
  })

  Created(row.required(find_profile(edit tx, contacts.read_only(), id)))
}

fn show_contact(staff: Staff, edit tx: Tx, id: Int) -> Profile {
  error.found(find_profile(edit tx, access.contacts_for_staff(staff).read_only(), id))
}

fn show_me(me: AsContact, edit tx: Tx) -> Profile {
  row.required(find_profile(edit tx, access.own_contact(me).read_only(), me.contact.id))
}

pub fn find_profile(edit tx: Tx, contacts: sql.Rows<access.Contacts>, id: Int) -> Profile? {
  tx.one<Profile>("""
    select contact.id, entry.name, contact.tenant_id, contact.email, contact.is_confirmed,
      exists (select 1 from {access.issuers()} issuer where issuer.id = {id}) as may_issue_letters
    from {contacts} join {access.directory()} entry on entry.id = contact.id
    where contact.id = {id}
    """)
}

fn list_contacts(_: User, edit tx: Tx, id: Int, paging: owned.Wanted<100>) -> Page<DirectoryEntry> {
  access.require_tenant(edit tx, id)
  tx.page<DirectoryEntry>(access.directory().where("tenant_id = {id}"), "id", paging.page())
}
