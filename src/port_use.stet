// Whether a port is free, for a request, a letter or a handover. The database would refuse one
// that's in use too, but couldn't say what's using it.
//
// These are inline so that the proofs of main.stet's claims look inside them.
import error
import server/db { Tx }
import ./access { AsContact, CrossConnectRows, Staff }
import ./database
import ./ledger
import ./rules { CrossConnect, Port }

// The port is one of the contact's tenant's.
pub inline fn require_free(edit tx: Tx, me: AsContact, port: Port) {
  holder = ledger.find_holder(edit tx, me, port) else return
  lapse_or_refuse(edit tx, access.own_cross_connects(me), holder)
}

// The port may be anyone's.
pub inline fn require_free_for_staff(edit tx: Tx, staff: Staff, port: Port) {
  holder = ledger.find_any_holder(edit tx, staff, port) else return
  lapse_or_refuse(edit tx, access.cross_connects_for_staff(staff), holder)
}

// A cross-connect only gives up a port that's wanted if its letter has run out.
inline fn lapse_or_refuse(edit tx: Tx, rows: CrossConnectRows, holder: CrossConnect) {
  if not holder.has_expired(database.now(edit tx)) {
    fail error.conflict("that port is part of cross-connect {holder.id}", code: "port_in_use")
  }

  ledger.lapse(edit tx, rows, [holder], :expired)
}
