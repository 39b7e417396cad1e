# Reviews

## 2027-01-07, at f2becde
I ran the built program on Postgres 15, as one copy and as two, with a small relay of my own that used STARTTLS and `SMTP_LOGIN`. Letters were aged in the database.

Nothing went wrong with: odd labels, addresses, ids, cursors and keys; the instant of expiry against an installation, a cancellation and a handover; a letter from the future; 12 callers racing over 16 ports and their handovers; `kill -9` amid requests that were then repeated under their keys; missed nights; 230,000 cross-connects; and mail that was put off, refused or cut off. No port was in two active cross-connects, no notice was lost or doubled, and no tenant saw another's rows.

### Bugs, worst first
1. **A contact with 10,000 work orders can't change their address while anyone else is using the portal.**
   - Input: on a new database, give Zoe 10,000 approved orders, made as test/portal.py makes its 20,000. A contact of an unrelated tenant makes one write a second, by turns requesting a cross-connect from a fourth tenant and canceling it. Zoe sends `PUT /me/email`, or staff send `PUT /contacts/:id/email`.
   - Right: 200, and her letters lapse (SPEC.md, and rule 3). NOTES.md gives this as the way to shut out someone who has left, and README.md gives 20,000 as a size that works.
   - Seen: 503 `it can't be done now` on four tries of four, after about 15 s each. With 20,000 it was the same, after about 24 s each. The address stayed, every order stayed on the sheet, and one was then marked done. Once the other tenant stopped, the same call got 200, in 4 s and 10 s. 8,000 orders got through.
   - The nightly check can fail under the same traffic. With 10,000 expired letters it logged that it was stuck twice, and finished after 71 s. Another run, with 20,000, finished in 10 s.
2. **One contact's codes that hang hold up everyone else's.**
   - Input: the relay takes the whole of a mail to certain addresses, and doesn't answer. One contact changes to 12 such addresses in turn, and asks for a code at each, which is within their 20. Another tenant's contact then asks for a code at an address that works.
   - Right: that code goes at once, as it otherwise does in 0.1 s. NOTES.md says "One contact's mail holds up nobody else's, and no code". That may have been meant only of notices, but nobody can confirm an address meanwhile.
   - Seen: 202, and the code reached the relay 598 s later. When the relay hung at `RCPT` instead, for 20 such codes, it took 36 s.
3. **A hidden joiner makes a second tenant or port that looks just like the first.**
   - Input: `POST /tenants` with the name `"نورنت"`, and then with `"نور\u200cنت"`, which has a joiner where it changes no letter's shape. The same as labels in `POST /ports`.
   - Right: 409 or 400 for the second, as for other hidden characters. NOTES.md says that names and labels are unique and have only visible characters, and staff can't watch for what can't be seen.
   - Seen: 201 for all four. Such twin labels both go on the sheet.
4. **Some names aren't shown as they were typed.**
   - Input: `POST /tenants` with `"\ufa19田通信"`, or the same as a label. U+FA19 is the older form of 神, which some Japanese names keep.
   - Right: the name as typed, as NOTES.md says.
   - Seen: 201 with `"\u795e田通信"`, which is drawn differently. The sheet and the mail have that too.

### Known gaps, for the owner to decide
- **A new token can still issue a letter, by changing the address first.** With a token that staff had just made for Zoe, I set her address to my own, confirmed it and issued a letter, and the cable was installed. Her old address was told nothing, and the sheet said "authorized_by Zoe". Only the letter's `letter_email` shows it. Should the old address be told of a change?
- **A downloaded sheet can name a port that's now another tenant's.** An order was canceled, and its port handed over straight away. Marking it done got 409, but by then the technician has run the cable.
- **Someone who has left can still be named, and is still mailed.** After their token was replaced, a new request that named them went to their confirmed address, with its tenants and port. Only changing the address stops that.
- **Any contact can use up another address's five codes,** by taking that address unconfirmed. One of two colleagues who shared it confirmed with such a code, which ended the rest. The other then got 202 and no mail, and has to wait up to an hour.
- **A relay that limits its connections makes mail late.** A change of address told 150 requesters at once, through a relay that takes 20 connections. 62 mails were put off for a minute, and 17 of those for another, just past the two minutes in NOTES.md.
- **A port under the wrong tenant can't be corrected while it has a cable** (the first question in NOTES.md). The only way is to record a removal that didn't happen.
