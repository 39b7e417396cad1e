// The Z-side contact issues the authorization letter, which makes a request a work order.
import error
import json { Json }
import server/db { Tx }
import server/http { Created }
import server/verbs { Verbs }
import ./access { AsContact, CrossConnectRows, Session }
import ./database
import ./details { Details }
import ./ledger
import ./port_use
import ./rules { Authorization, CrossConnect, IssueRefusal }

pub fn add_routes(edit router: http.Router<Session>) {
  router.change("POST /cross-connects/:id/letter", issue)
}

data NewLetter is Json { z_port_id: Int }

fn issue(me: AsContact, edit tx: Tx, id: Int, new: NewLetter) -> Created<Details> {
  rows = access.own_cross_connects(me)
  cross_connect = ledger.find(edit tx, rows, id)
  port = ledger.find_own_port(edit tx, me, new.z_port_id)
  issuer = ledger.lock_caller(edit tx, me)
  now = database.now(edit tx)
  permit = rules.authorize(cross_connect, issuer, me.token, port, now) catch refusal {
    fail explain(refusal)
  }

  port_use.require_free(edit tx, me, port)
  save(edit tx, rows, permit)
  Created(details.get(edit tx, rows.read_only(), id))
}

// It's inline so that the proofs of main.stet's claims look inside it.
inline fn save(edit tx: Tx, rows: CrossConnectRows, permit: Authorization) {
  ledger.save(edit tx, rows, permit.cross_connect, CrossConnect {
    ..permit.cross_connect,
    status: :approved,
    z_port_id: permit.port.id,
    letter_email: permit.issuer.email,
    issued_at: permit.at,
  })
}

fn explain(refusal: IssueRefusal) -> error.Error {
  match refusal {
    :not_the_named_contact => error.forbidden(
      "only the contact it names may issue its letter",
      code: "not_the_named_contact",
    )
    :address_unconfirmed =>
      error.forbidden("confirm your email address first", code: "address_unconfirmed")
    :token_unconfirmed =>
      error.forbidden("confirm a code with your new token first", code: "token_unconfirmed")
    :not_requested => error.conflict("it already has a letter, or has ended", code: "not_requested")
    :not_your_port => error.not_found("you have no such port")
  }
}
