# Reviews

## 2027-01-07, at f2becde
I ran the built program on Postgres 15, as one copy and as two, with a small relay of my own that used STARTTLS and `SMTP_LOGIN`. Letters were aged in the database.

Nothing went wrong with: odd labels, addresses, ids, cursors and keys; the instant of expiry against an installation, a cancellation and a handover; a letter from the future; 12 callers racing over 16 ports and their handovers; `kill -9` amid requests that were then repeated under their keys; missed nights; 230,000 cross-connects; and mail that was put off, refused or cut off. No port was in two active cross-connects, no notice was lost or doubled, and no tenant saw another's rows.

### Bugs, worst first
1. **A contact with 10,000 work orders can't change their address while anyone else is using the portal.**
   - Input: on a new database, give Zoe 10,000 approved orders, made as test/portal.py makes its 20,000. A contact of an unrelated tenant makes one write a second, by turns requesting a cross-connect from a fourth tenant and canceling it. Zoe sends `PUT /me/email`, or staff send `PUT /contacts/:id/email`.
   - Right: 200, and her letters lapse (SPEC.md, and rule 3). NOTES.md gives this as the way to shut out someone who has left, and README.md gives 20,000 as a size that works.
   - Seen: 503 `it can't be done now` on four tries of four, after about 15 s each. With 20,000 it was the same, after about 24 s each. The address stayed, every order stayed on the sheet, and one was then marked done. Once the other tenant stopped, the same call got 200, in 4 s and 10 s. 8,000 orders got through.
   - The nightly check can fail under the same traffic. With 10,000 expired letters it logged that it was stuck twice, and finished after 71 s. Another run, with 20,000, finished in 10 s.
2. **One contact's codes that hang hold up everyone else's.**
   - Input: the relay takes the whole of a mail to certain addresses, and doesn't answer. One contact changes to 12 such addresses in turn, and asks for a code at each, which is within their 20. Another tenant's contact then asks for a code at an address that works.
   - Right: that code goes at once, as it otherwise does in 0.1 s. NOTES.md says "One contact's mail holds up nobody else's, and no code". That may have been meant only of notices, but nobody can confirm an address meanwhile.
   - Seen: 202, and the code reached the relay 598 s later. When the relay hung at `RCPT` instead, for 20 such codes, it took 36 s.
3. **A hidden joiner makes a second tenant or port that looks just like the first.**
   - Input: `POST /tenants` with the name `"نورنت"`, and then with `"نور\u200cنت"`, which has a joiner where it changes no letter's shape. The same as labels in `POST /ports`.
   - Right: 409 or 400 for the second, as for other hidden characters. NOTES.md says that names and labels are unique and have only visible characters, and staff can't watch for what can't be seen.
   - Seen: 201 for all four. Such twin labels both go on the sheet.
4. **Some names aren't shown as they were typed.**
   - Input: `POST /tenants` with `"\ufa19田通信"`, or the same as a label. U+FA19 is the older form of 神, which some Japanese names keep.
   - Right: the name as typed, as NOTES.md says.
   - Seen: 201 with `"\u795e田通信"`, which is drawn differently. The sheet and the mail have that too.

### Known gaps, for the owner to decide
- **A new token can still issue a letter, by changing the address first.** With a token that staff had just made for Zoe, I set her address to my own, confirmed it and issued a letter, and the cable was installed. Her old address was told nothing, and the sheet said "authorized_by Zoe". Only the letter's `letter_email` shows it. Should the old address be told of a change?
- **A downloaded sheet can name a port that's now another tenant's.** An order was canceled, and its port handed over straight away. Marking it done got 409, but by then the technician has run the cable.
- **Someone who has left can still be named, and is still mailed.** After their token was replaced, a new request that named them went to their confirmed address, with its tenants and port. Only changing the address stops that.
- **Any contact can use up another address's five codes,** by taking that address unconfirmed. One of two colleagues who shared it confirmed with such a code, which ended the rest. The other then got 202 and no mail, and has to wait up to an hour.
- **A relay that limits its connections makes mail late.** A change of address told 150 requesters at once, through a relay that takes 20 connections. 62 mails were put off for a minute, and 17 of those for another, just past the two minutes in NOTES.md.
- **A port under the wrong tenant can't be corrected while it has a cable** (the first question in NOTES.md). The only way is to record a removal that didn't happen.

## 2027-01-07, again, at 115cac4
The code is the same as above, so those bugs stand, and I looked elsewhere. I ran the built program on Postgres 15 with a relay of my own, and built three earlier commits to write older databases. Large tables were filled, and nights missed, in the database. I didn't try a clock that's put back.

Nothing went wrong with:
- Upgrades from 62e75c2, 8714768 and 1e16286, apart from bug 1. Three new copies started at once, and old tokens, codes and keys went on working. 100,000 orders took 3 s, while the last build kept serving.
- The database cut off for 5 s and 90 s just as the relay took a mail, a quarter of its answers to commits lost, and a copy frozen partway through a mail. No change or notice was lost or doubled.
- 60 callers at once, a change of address that told 6,000 requesters, a nightly check of 60,000 letters, and a sheet of 100,000.
- One contact's codes being put off or refused, a relay that was down for 400 s, and one without 8BITMIME.
- Hidden characters other than joiners, labels that a spreadsheet would run, and README.md's example.

### Bugs, worst first
1. **After an upgrade, the very same label can be registered for a second port.**
   - Input: with the build of 62e75c2, give Zenith a port labeled `"Su\u0308d-1"`, which is Süd-1 with its accent typed separately. Start today's program on that database, and send `POST /ports` for Bolt with the same bytes. Likewise `POST /tenants` with `"Ze\u0301nith"`, before and after. It takes a name that was stored before 8b1707a.
   - Right: 409 `label_taken` and `name_taken`, which the old build gave. NOTES.md says that labels and tenants' names are unique "however an accented letter was typed", and a technician finds a port by its label alone.
   - Seen: 201 for both. Zenith and Bolt each issued a letter for their Süd-1, the sheet had two orders to that label, and both were marked done. So one port on the panel is in two active cross-connects.
2. **Requests for a code that get 429 use up the address's five, so it's sent none for an hour.**
   - Input: 610 contacts each ask for one code from the same IP address, as they would through a proxy, since README.md doesn't mention `STET_BEHIND_PROXY`. 31 contacts who each ask for their 20 do as well. Zoe, who has never asked, then tries five times in a row, and gets 429 with `Retry-After: 3`. She asks again two minutes later.
   - Right: that one is mailed. She was refused and told to retry, and her address has been sent none of its 5. The 429s are the library's limit of 600 an hour for an IP address, which NOTES.md doesn't give.
   - Seen: 202, and no mail, so she can't confirm her address or issue a letter. A colleague who hadn't tried during the 429s got his code.

### Known gaps, for the owner to decide
- **NOTES.md's steps for shutting out staff leave them a contact's letters and mail.** Sam, who is staff, made a token for Zoe, set her address to his own, confirmed it and issued a letter. I replaced both of their tokens, and he had added no account. His letter stayed on the sheet, and her notices were still mailed to him. The steps also say to replace "every token that they made", but no route shows those, and the log doesn't name the account: `POST /accounts/:id/token caller sum:… on -`.
- **A refusal that passes can stop a contact's mail until their next notice.** `550 relay not permitted`, as a relay may say to everyone when its login is missing, and `552 5.2.2 mailbox full` both ended as `refused`. The relay worked again 5 s later, and neither side had been mailed three minutes after that. A request that's never mailed may get no next notice. Nine other 5xx replies, such as about the login, the sender or a quota, were retried.
- **Restoring a backup gives out work orders' numbers again.** Order 2, from A-1 to Z-1, was made after the backup and went on a sheet. After `pg_restore`, a new order from A-2 to Z-2 was also 2. Marking 2 done, as the holder of that sheet would, recorded the wrong cable as installed. The restore itself worked, and README.md says nothing of backups.
- **One request for a code can send more than the five mails.** When the relay took each one and closed the connection without answering, the address got 9 in under six minutes.
- **About 500 mails that hang hold up everyone's notices.** With 600 contacts' mail unanswered at the relay, another tenant's notice hadn't gone after 140 s. Codes and requests were unaffected.
