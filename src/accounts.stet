// Staff add the data center's own accounts, and hand out everyone's tokens.
import json { Json }
import sql { Row }
import server/auth
import server/db { Page, Tx }
import server/http { Created }
import server/owned
import server/row
import server/row_ids { Id }
import server/verbs { Verbs }
import ./access { Accounts, Role, Session, Staff }
import ./ledger
import ./names { Name }

pub fn add_routes(edit router: http.Router<Session>) {
  router.query("GET /accounts", list_accounts)
  router.change("POST /accounts", add_account)

  // A token is never stored, so a retry can't be sent the same one. It gets a new one.
  router.change("POST /accounts/:id/token", replace_token, key: :ignored)
}

pub data Account is Json, Row { id: Id<Accounts>, name: Text, role: Role }

fn list_accounts(staff: Staff, edit tx: Tx, paging: owned.Wanted<100>) -> Page<Account> {
  tx.page<Account>(access.accounts_for_staff(staff), "id", paging.page())
}

// A contact needs a tenant and an address, so contacts.stet adds those.
type DataCenterRole = Role where it is not :contact, "must be technician or staff"
data NewAccount is Json { name: Name, role: DataCenterRole }

fn add_account(staff: Staff, edit tx: Tx, new: NewAccount) -> Created<Account> {
  Created(insert(staff, edit tx, new.name, new.role))
}

pub fn insert(staff: Staff, edit tx: Tx, name: Name, role: Role) -> Account {
  row.required(tx.execute_one<Account>("""
    insert into {access.accounts_for_staff(staff)} (name, role) values ({name}, {role})
    returning id, name, role
    """))
}

// The account's last token stops working. A contact's new one has to confirm a code before it can
// issue a letter.
fn replace_token(staff: Staff, edit tx: Tx, id: Int) -> http.Response {
  // Someone who has lost their token doesn't lose their letters too.
  claim ledger.save never called and ledger.lapse never called and ledger.save_contact never called

  token = auth.new_token()
  tx.must_change(
    "update {access.accounts_for_staff(staff)} set token_hash = {token.hash} where id = {id}"
  )
  http.json_with_token(201, "token", token)
}
