// Letters lapse, which cancels their work orders and frees their ports. Only a letter that's still
// waiting for its cable can.
import zone { Zone }
import server/db { Tx }
import server/jobs
import server/jobs_sql
import ./access
import ./database
import ./ledger
import ./notices
import ./rules { CrossConnect }

// The nightly check may have any number of letters, so it's a job that takes them in batches.
data Checks {}
Checks is jobs_sql.Queue<Text> { name = "nightly checks" }

// Other writes may have to wait for a batch, which takes a second or two.
const batch_size = 5000

pub fn start_checks() {
  jobs_sql.daily("lapse expired letters", Zone.new_utc(), hour: 2, tx => {
    Checks {}.add(edit tx, "portal", "")
  })
}

pub fn run_checks() {
  options = jobs.Options { give_up: :not_ever, try_timeout: 30m }
  Checks {}.run_calls(:exact, (_: Text, _: jobs.Job<Text>) => check_letters(batch_size), options)
}

// Age is all that's left to check, since a change of address lapses its letters as it's saved. A
// batch locks its work orders, so it needn't be serializable, and no other write can undo it.
fn check_letters(limit: Int) {
  while db.read_committed(tx => lapse_expired(edit tx, limit)) > 0 {}
  rows = access.cross_connects_for_lapses()
  while db.read_committed(tx => notices.tell_of_expiring(edit tx, rows, limit)) > 0 {}
}

spec fn was_lapsed(order: CrossConnect) -> Bool {
  any ledger.lapse(_, _, orders, _) returned _ { orders.has(order) }
}

// Returns how many it lapsed.
pub fn lapse_expired(edit tx: Tx, limit: Int) -> Int {
  // No work order that it finds is left standing once it has run out.
  claim if succeeds {
    last ledger.lock_expired returned orders
      and last database.now returned at
      and every order in orders {
        if order.status is :approved and rules.has_run_out(order, at) { was_lapsed(order) }
      }
  }

  rows = access.cross_connects_for_lapses()
  found = ledger.lock_expired(edit tx, rows, limit)
  now = database.now(edit tx)
  expired = found.filter(order => order.has_expired(now))
  ledger.lapse(edit tx, rows, expired, :expired)
  expired.size
}

pub fn lapse_for_new_address(edit tx: Tx, contact_id: Int) {
  // None of the contact's work orders that it finds is left standing.
  claim if succeeds {
    last ledger.lock_work_orders(_, _, contact_id) returned orders and every order in orders {
      if order.status is :approved { was_lapsed(order) }
    }
  }

  rows = access.cross_connects_for_lapses()
  found = ledger.lock_work_orders(edit tx, rows, contact_id)
  notices.lock_inboxes(edit tx, rows.where("status = 'approved' and z_contact_id = {contact_id}"))
  now = database.now(edit tx)

  // Any that had already run out keep that as their reason.
  ledger.lapse(edit tx, rows, found.filter(order => order.has_expired(now)), :expired)
  in_time = found.filter(order => order.status is :approved and not order.has_expired(now))
  ledger.lapse(edit tx, rows, in_time, :address_changed)
}
