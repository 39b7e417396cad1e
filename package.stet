stet 55 sha384:26ddffcae810c9e652173bd82c143449b901fbec22662ef3d37be99e9c436ea6b13803723d2f2c6d0cbd96cded67af8a

// All that this program may access.
limits src/main.stet
  may listen on ($HOST or 127.0.0.1):($PORT or 8080)
  may connect to $DATABASE_URL
  may connect to $SMTP

  // One file says which rows a statement can reach.
  only src/access may use server/tables
  only src/codes may use src/access.codes, src/access.code_requests
  only src/details may use src/access.ports_for_details
  only src/lapses may use src/access.cross_connects_for_lapses
  only src/notices may use src/access.all_notices, src/access.inboxes_for_notices
  only src/notice_mail may use src/access.inboxes_for_mail, src/access.contacts_for_mail
  only src/notice_mail may use src/access.outboxes, src/access.bare_mails
  only src/notice_mail may use src/access.notices_for_mail, src/access.cross_connects_for_mail
  nobody may use db.unchecked

  // One of these mails codes, and the other notices.
  only src/codes, src/notice_mail may use server/mail except mail.relay, mail.Relay.with_login_from_env
  only src/mailer may use mail.relay, mail.Relay.with_login_from_env

  // The library's callers don't look at their token again. Take one from src/access.stet.
  nobody may use http.SignedIn.admit, http.Staff.admit, verbs.HasRole.admit
