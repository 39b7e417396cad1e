// Letters lapse, which cancels their work orders and frees their ports. Only a letter that's still
// waiting for its cable can.
import json { Json }
import sql { Row }
import zone { Zone }
import server/db { Tx }
import server/jobs_sql
import ./access { CrossConnectRows, CrossConnects }
import ./rules

pub type Reason = expired | address_changed
pub Reason is Json
pub Reason is Row

// A work order whose letter has run out, though that hasn't been saved yet. Whatever reads a status
// has to allow for these, since the nightly check may be almost a day away.
pub fn has_expired() -> sql.Fragment<CrossConnects> {
  "(status = 'approved' and issued_at <= now() - {rules.letter_lifetime})"
}

// Age is all that's left to check, since a change of address lapses its letters as it's saved.
pub fn check_nightly() {
  jobs_sql.daily("lapse expired letters", Zone.new_utc(), hour: 2, tx => {
    lapse_expired(edit tx, access.cross_connects_for_lapses())
  })
}

pub fn lapse_expired(edit tx: Tx, rows: CrossConnectRows) {
  tx.execute("""
    update {rows}
    set status = 'lapsed', lapse_reason = 'expired', ended_at = issued_at + {rules.letter_lifetime}
    where {has_expired()}
    """)
}

pub fn lapse_for_new_address(edit tx: Tx, contact_id: Int) {
  issued =
    access.cross_connects_for_lapses().where("status = 'approved' and z_contact_id = {contact_id}")

  // Any that had already run out keep that as their reason.
  lapse_expired(edit tx, issued)
  tx.execute("""
    update {issued} set status = 'lapsed', lapse_reason = 'address_changed', ended_at = now()
    where is_active
    """)
}
