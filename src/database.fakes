// A test that says `with scenarios, database` can reach the database of its scene. No helper can
// arrange that, since a closure uses the providers of the place where it's written.
import error
import server/db { Db, Tx }
import server/marks
import server/test_db

// Don't provide a db.Pool here. The server would use it too, in place of a new one at each start.
with Db = test_db.of_scene()

// Runs a transaction that has to succeed.
pub fn in_transaction<R: Owned>(
  steps: pure fn(edit Tx) -> R fails error.Error allowing marks.InTx,
) -> R {
  db.transaction(tx => steps(edit tx)) catch e {
    panic("the transaction failed: {e.operator_message()}")
  }
}
