// Routes whose change may take seconds. A serializable transaction starts again for almost any
// write that commits meanwhile, so a long one may never finish. These run at read committed
// instead, where only their locks keep what they've read true. ledger.stet takes those.
//
// `router.change` always uses the server's own level, so this has its steps for another. The `with`
// has to be written around the handler, so it can't be moved in here:
//
//     router.writes(locking.route("PUT /path", handler), call => {
//       with Db = read_committed { locking.change(call, handler) }
//     })
import error
import type_parts
import server/db { Tx }
import server/http { Input }
import server/marks
import server/repeats
import server/row_ids
import server/verbs { Caller }
import ./access { AsContact, Session }

// `W` is its caller, and `A` has its other inputs.
pub type Handler<W, A, R> = pure fn(W, edit Tx, ..A) -> R fails error.Error allowing marks.InTx

// A method and a path, which are checked against a handler's inputs as the program is built.
pub type Route<W: Caller<Session>, A> { planned: http.Planned<http.Writes, W.By> }

pub Route<W: Caller<Session>, A: record of Input> is FromLiteral<()> {
  fn plan(pieces: [Str], _known: [type_parts.Nothing?]) -> http.Planned<http.Writes, W.By> {
    http.plan<http.Writes, Session, W.By>(pieces[0], W.checks, http.taken_by<A>, role: W.role)
  }

  fn fill(planned: http.Planned<http.Writes, W.By>, .._holes: ()) -> Route<W, A> {
    Route { planned }
  }
}

// The handler is only there for its types.
pub inline fn route<W: Caller<Session>, A: record of Input, R>(
  text: Route<W, A>,
  _handler: Handler<W, A, R>,
) -> http.Planned<http.Writes, W.By> {
  text.planned
}

// No role marks a contact, so this is what refuses anyone else before a large or slow body is read.
pub fn require_contact(call: http.Call<http.SignedIn<Session>>) {
  AsContact.enter(call.verified(), call.request)
  db.snapshot(tx => { _ = AsContact.admit(call.verified(), (), edit tx) })
}

// It's inline so that the proofs of main.stet's claims look inside it.
pub inline fn change<W: Caller<Session>, A: record of Input, R: row_ids.Searchable + verbs.Outcome of db.Recorded>(
  call: http.Call<W.By>,
  handler: Handler<W, A, R>,
) -> http.Response {
  if not call.ran_before_body() { W.enter(call.verified(), call.request) }
  verbs.change_once<http.Router<Session>, W, A, R>(
    call,
    repeats.key_sent(call),
    :optional,
    (caller, tx) => handler(caller, edit tx, ..call.inputs<A>()),
  )
}
