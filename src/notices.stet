// What has happened to a cross-connect, as told to its requester and to the contact it names.
import json { Json }
import sql { Row }
import server/db { Page, Tx }
import server/http
import server/jobs_sql
import server/owned
import server/verbs { Verbs }
import ./access { AsContact, CrossConnectRows, CrossConnects, Session }
import ./rules { Canceler, LapseReason }

pub fn add_routes(edit router: http.Router<Session>) { router.query("GET /me/notices", list) }

pub type Kind = requested | approved | installed | removed | canceled | lapsed | expiring
pub Kind is Json
pub Kind is Row

pub data Notice is Json, Row {
  id: Int,
  cross_connect_id: Int,
  kind: Kind,
  at: Moment,
  canceled_by: Canceler?,
  lapse_reason: LapseReason?,
}

fn list(me: AsContact, edit tx: Tx, paging: owned.Wanted<100>) -> Page<Notice> {
  tx.page<Notice>(access.own_notices(me), "id", paging.page())
}

// Tells of the status that each of these has just taken. It's read from the row that was saved.
pub fn tell_of_change(
  edit tx: Tx,
  rows: sql.Rows<CrossConnects>,
  ids: [Int],
  canceled_by: Canceler? = none,
) {
  events: sql.Rows<Event> = """
    select id, requested_by, z_contact_id, status as kind, lapse_reason,
      coalesce(ended_at, installed_at, issued_at, requested_at) as at
    from {rows} where id = any({ids})
    """
  add(edit tx, events, canceled_by)
}

// For a transaction that will tell of these in several goes, which could deadlock if each took its
// own locks.
pub fn lock_inboxes(edit tx: Tx, rows: CrossConnectRows) {
  _ = tx.all<Int>("""
    select id from {access.inboxes_for_notices()}
    where id in (select unnest(array[x.requested_by, x.z_contact_id]) from {rows} x)
    order by id for no key update
    """)
}

const warning_time = 336h

// Tells of the work orders whose letters are about to run out, unless that has been told before.
// Returns how many there were, up to the limit.
pub fn tell_of_expiring(edit tx: Tx, rows: CrossConnectRows, limit: Int) -> Int {
  ids = tx.all<Int>("""
    select id from {rows}
    where status = 'approved'
      and issued_at > now() - {rules.letter_lifetime}
      and issued_at <= now() - {rules.letter_lifetime - warning_time}
      and not exists (
        select 1 from {access.all_notices()}
        where notice.cross_connect_id = cross_connect.id and notice.kind = 'expiring')
    order by issued_at, id limit {limit} for no key update
    """)
  events: sql.Rows<Event> = """
    select id, requested_by, z_contact_id, 'expiring' as kind, lapse_reason, now() as at
    from {rows.read_only()} where id = any({ids})
    """
  add(edit tx, events, none)
  ids.size
}

// Something that happened to the cross-connect with this id.
data Event is Row {
  id: Int,
  requested_by: Int,
  z_contact_id: Int,
  kind: Kind,
  lapse_reason: LapseReason?,
  at: Moment,
}

// There may be thousands. A contact's are numbered from their inbox, which stays locked until the
// commit, so that none turns up behind one that has already been listed.
fn add(edit tx: Tx, events: sql.Rows<Event>, canceled_by: Canceler?) {
  inboxes = access.inboxes_for_notices()
  contact_ids = tx.execute_all<Int>("""
    insert into {inboxes} (id, last_notice)
    select party.id, count(*)
    from {events} event, unnest(array[event.requested_by, event.z_contact_id]) party (id)
    group by party.id order by party.id
    on conflict (id) do update set last_notice = inbox.last_notice + excluded.last_notice
    returning id
    """)
  tx.execute("""
    insert into {access.all_notices()}
      (contact_id, id, cross_connect_id, kind, at, canceled_by, lapse_reason)
    select party.id,
      (select inbox.last_notice from {inboxes} where inbox.id = party.id) + 1
        - row_number() over (partition by party.id order by event.id desc),
      event.id, event.kind, event.at, {canceled_by}, event.lapse_reason
    from {events} event, unnest(array[event.requested_by, event.z_contact_id]) party (id)
    """)
  for id in contact_ids { cue_mail(edit tx, id) }
}

// A job has its contact's mail looked at again. Requests don't write to the mail's own rows, or
// one could be held up by the tries of a relay that's down.
pub data MailCues {}
pub MailCues is jobs_sql.Queue<Text> { name = "mail cues" }

pub fn cue_mail(edit tx: Tx, contact_id: Int) { MailCues {}.add(edit tx, "{contact_id}", "") }
