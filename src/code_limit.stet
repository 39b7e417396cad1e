// Limits the codes that an address is sent. The library's own limit refills during the hour, and
// each copy of the server has its own, so this one is counted in the database.
import server/db
import server/row
import ./access

const max_codes_per_hour = 5

// Counts a code for this address, or returns false if it has had its fill in the last hour.
pub fn spend(email: Str) -> Bool {
  db.transaction(tx => {
    requests = access.code_requests()
    tx.execute("delete from {requests} where requested_at <= now() - {1h}")
    sent = row.required(tx.one<Int>("select count(*) from {requests} where email = {email}"))
    if sent >= max_codes_per_hour { return false }
    tx.execute("insert into {requests} (email, requested_at) values ({email}, now())")
    true
  })
}
