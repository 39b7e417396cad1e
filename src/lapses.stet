// Letters lapse, which cancels their work orders and frees their ports. Only a letter that's still
// waiting for its cable can.
import zone { Zone }
import server/db { Tx }
import server/jobs_sql
import ./access
import ./database
import ./ledger

// Age is all that's left to check, since a change of address lapses its letters as it's saved.
pub fn check_nightly() {
  jobs_sql.daily("lapse expired letters", Zone.new_utc(), hour: 2, tx => lapse_expired(edit tx))
}

pub fn lapse_expired(edit tx: Tx) {
  rows = access.cross_connects_for_lapses()
  found = ledger.find_expired(edit tx, rows)
  now = database.now(edit tx)
  ledger.lapse(edit tx, rows, found.filter(order => order.has_expired(now)), :expired)
}

pub fn lapse_for_new_address(edit tx: Tx, contact_id: Int) {
  rows = access.cross_connects_for_lapses()
  found = ledger.find_work_orders(edit tx, rows, contact_id)
  now = database.now(edit tx)

  // Any that had already run out keep that as their reason.
  ledger.lapse(edit tx, rows, found.filter(order => order.has_expired(now)), :expired)
  ledger.lapse(edit tx, rows, found.filter(order => order.is_pending(now)), :address_changed)
}
