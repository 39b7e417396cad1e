// A portal where a data center's tenants request cross-connects, and authorize each other's. Any
// number of copies can share the database. schema.sql shows the tables, and access.stet says who
// may reach which rows.
//
// What must never happen, by the numbers of the rules in NOTES.md, and what stops it. A claim below
// is marked with the rule that it speaks to, and goes by the rows that its transaction read.
// README.md says how much of each rule is proved.
// 1. A cable is installed without a valid letter. Saving one takes a permit from rules.install, and
//    the database checks the dates against its clock, and the contact again.
// 2. The wrong person authorizes a cable, or a token that hasn't confirmed a code. Saving a letter
//    takes a permit from rules.authorize, which compares the caller's token with the one in the
//    contact's row. The database compares that with the account's, and ties the contact and the
//    port to the Z-side tenant.
// 3. A letter outlives its ninety days or its contact's address. lapses.stet ends it, and the
//    database refuses a new address that leaves one standing, or a status that goes back. A change
//    of address locks its rows, so other people's writes don't make it start again (locking.stet).
//    test/busy_lapses.py tries that with 20,000 letters.
// 4. A port is in two active cross-connects. port_use.stet refuses that, and so does the database.
// 5. An installed cable lapses or is forgotten. The database only lets it become removed.
// 6. A tenant reaches another's rows. A statement can only name a table through access.stet.
//    main.tests tries each route as each kind of caller, and privacy.tests looks for leaks.
// 7. A replaced token still acts. Each caller in access.stet looks at it again in the request's
//    transaction, and package.stet rules out the library's callers, which don't.
// 8. A new token costs its contact a letter. Making one only writes the account, and only a change
//    of address makes a contact unconfirmed.
// 9. A port is given away by someone but staff, or while it's in use, or loses its label or its
//    history. Writing one takes a Staff, which only access.stet makes, and that lets no statement
//    set a label. port_use.stet refuses one that's in use. So does the database, which also refuses
//    a change to a cross-connect that has ended.
// 10. News of a cross-connect is mailed to a stranger. notice_mail.stet reads the contact as it
//     writes a mail, and again before the relay can take it. package.stet says who may send mail.
// 11. A change has no notice, or a notice is false. The ledger makes them as it saves, and the
//     database refuses one that's untrue, repeated, changed or deleted.
// 12. Mail that's due is given up on. Every try sets a time for the next, which a claim below only
//     lets be cleared when none is due.
// 13. One contact's code works for another, or spoils theirs. codes.stet goes by the contact, and
//     the claims below cover using a code and ending the rest.

import cores
import keys
import settings
import system
import server/config
import server/db { Db, Tx }
import server/http
import ./access { Role, Session }
import ./accounts
import ./addresses
import ./codes
import ./contacts
import ./cross_connects
import ./database
import ./lapses
import ./ledger
import ./letters
import ./mail_rules
import ./mailer { Mailer }
import ./notice_mail
import ./notices
import ./ports
import ./promises
import ./tenants
import ./work_orders

// Only the ledger writes a cross-connect or a contact, or changes a port. The others here leave
// those alone, and one that's added has to as well, or the claims below won't cover it.
claim never uses Db.write except [
  ledger.add,
  ledger.save,
  ledger.lapse,
  ledger.hand_over_port,
  ledger.add_contact,
  ledger.save_contact,
  accounts.insert,
  accounts.replace_token,
  codes.add,
  codes.count_at_address,
  codes.end_all,
  notice_mail.make_due,
  notice_mail.save,
  notice_mail.save_bare_mail,
  notices.tell_of_expiring,
  ports.add_port,
  tenants.add_tenant,
]

// Each change starts from the row as it is in that transaction.
claim before ledger.save(_, _, was, _) inside db.change { promises.is_current(was) }
claim before ledger.save_contact(_, _, was, _) inside db.change { promises.is_current_contact(was) }

// Rule 1
claim before ledger.save(_, _, was, new) inside db.change {
  promises.installs_only_under_valid_letter(was, new)
}

// Rule 2
claim before ledger.save(_, _, was, new) inside db.change {
  promises.only_confirmed_contact_authorizes(was, new)
}

claim before ledger.add_contact(_, _, new) { not new.is_confirmed }

// Rules 2 and 13
claim before ledger.save_contact(_, _, was, new) inside db.change {
  promises.confirms_only_by_code(was, new)
}

// Rule 3
claim before ledger.save(_, _, was, new) inside db.change { promises.only_advances(was, new) }

claim before ledger.lapse(_, _, orders, reason) inside db.change, lapses.lapse_expired {
  promises.lapses_for_true_reason(orders, reason)
}

claim before ledger.save_contact(_, _, was, new) inside db.change {
  promises.new_address_lapses_letters(was, new)
}

// With the contact locked, no letter can be issued after their work orders have been found.
claim before lapses.lapse_for_new_address(_, id) inside db.change {
  last ledger.lock_contact returned contact and contact.id == id
}

// Rule 4
claim before ledger.add(_, me, port, _, _) inside db.change {
  promises.requests_only_own_free_port(me, port)
}

claim before ledger.save(_, _, was, new) inside db.change {
  promises.authorizes_only_free_port(was, new)
}

// Rule 5
claim before ledger.save(_, _, was, new) { promises.keeps_installed_cable(was, new) }

claim before ledger.lapse(_, _, orders, _) {
  every order in orders { order.status is :approved }
}

// Rule 8. A letter can't be installed while its contact is unconfirmed.
claim before ledger.save_contact(_, _, was, new) {
  if was.is_confirmed and new.email == was.email { new.is_confirmed }
}

// Rule 11. Each of these claims that it tells of its own change, once.
claim never uses notices.tell_of_change except [ledger.add, ledger.save, ledger.lapse]

// Rule 9
claim before ledger.hand_over_port(_, _, port, _) inside db.change {
  promises.hands_over_only_free_port(port)
}

// Rule 12. A contact's mail is only set aside when none is due.
claim before notice_mail.save(_, was, new) inside notice_mail.begin,
    notice_mail.run_last_check,
    notice_mail.settle {
  if new.due_at is none and was.due_at is not none { last mail_rules.next_step returned :rest }
}

// Rule 13. Nobody ends any codes but their own.
claim before codes.end_all(_, contact_id) inside db.change {
  last ledger.lock_caller returned caller and caller.id == contact_id
}

fn add_routes(edit router: http.Router<Session>, mailer: Mailer, read_committed: db.Database) {
  from mailer, read_committed

  accounts.add_routes(edit router)
  tenants.add_routes(edit router)
  ports.add_routes(edit router)
  contacts.add_routes(edit router)
  codes.add_routes(edit router)
  addresses.add_routes(edit router, read_committed)
  cross_connects.add_routes(edit router)
  letters.add_routes(edit router)
  work_orders.add_routes(edit router)
  notices.add_routes(edit router)
  router.background(() => codes.run_mail(mailer))
  router.background(() => notice_mail.run(mailer))
  router.background(notice_mail.take_cues)
  router.background(lapses.start_checks)
  router.background(lapses.run_checks)
  router.health("/healthz", () => true)
}

// HOSTS lists the names that the server answers to, and DATABASE_URL names the database.
fn main() {
  system.private_file_modes()  // so that this machine's other users can't read what it saves
  host = settings.host("HOST") else "127.0.0.1"
  port = settings.port("PORT") else 8080
  admin_token = Keys.get("ADMIN_TOKEN") else fail config.invalid("ADMIN_TOKEN", "it isn't set")
  if not keys.has_min_size(admin_token, 16) {
    fail config.invalid("ADMIN_TOKEN", "it's under 16 bytes, so it could be guessed")
  }

  http_config = http.Config { max_body: 65_536, staff_role: Int(Role.staff) }

  // Check the settings first, since a migration can't be undone.
  http_config.validate(host)
  _ = Mailer.from_settings()

  // Transactions at this level behave as if they ran one at a time, across all copies of the
  // server, so what a handler has checked is still true when it commits. That leaves out a change
  // of address and the nightly check, which lock their rows instead, and the making of a code.
  var opened = db.open_from_settings(db.all_serializable())
  opened.migrate<database.Migrations>()

  // Thousands of lapses can keep the disk busy, and while one commit waits for it, every try of
  // another write may conflict with that one. The usual ten tries don't outlast that.
  opened.max_attempts = 1000

  // The same database, for the routes that take too long to be serializable (locking.stet).
  read_committed = db.open_from_settings(db.all_read_committed())

  // Up to four cores serve requests. They share what's created above, and the database's
  // connections. Each has its own copy of anything that's created inside this call.
  cores.each(config.core_count(port), _ => {
    mailer = Mailer.from_settings()
    with Db = opened {
      http.serve(
        host,
        port,
        http_config,
        request => access.sign_in(request, admin_token),
        http.json_errors,
        router => add_routes(edit router, mailer, read_committed),
      )
    }
  })
}
