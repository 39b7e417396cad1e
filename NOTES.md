# Notes

## Rules that must always hold
The source cites these by number.

**Letters, cables and ports**

1. No cable is recorded as installed unless its letter is valid at that moment.
2. Nobody authorizes a cable to my equipment but my own contact, whose address is confirmed, with a token that has confirmed a code sent to that address. A token that could already issue letters when the database was upgraded to this rule counts as having done so.
3. A letter lapses ninety days after it's issued, or as soon as its contact's address changes before installation, and it never comes back. A change of address lapses all of that contact's waiting letters, and other people's ordinary use doesn't make it fail.
4. No port is ever part of more than one active cross-connect.
5. A cable that's installed stays on record, and keeps its ports, whatever happens to its letter later.

**Who may do what**

6. Other tenants can't see or change my cross-connects, or ask for one from my ports.
7. A token that has been replaced is refused, even in a request that was still on its way.
8. Replacing my token never costs me a letter that I've issued.
9. Only staff can change whose a port is, and never while it's part of an active cross-connect. Handing it over never changes its label, or the record of a cross-connect that has ended.

**Notices, mail and codes**

10. Nothing about my cross-connect is mailed anywhere but to the confirmed, present address of its requester or its named contact. A mail that the relay is already taking may finish.
11. Every change of status that's saved has exactly one notice for each of those two, and no notice tells of something that didn't happen. Changes from before the database was upgraded to this rule have none.
12. Mail about my notices is never given up on while it's due.
13. Nobody else's code confirms me, and nobody else can end my codes or use up the five that I get in an hour.

## Other rules

### Cross-connects
- A cross-connect is active from its request until it's canceled, lapses or is removed. So a request holds the requester's port, and a letter holds the Z-side port too.
- The two sides have to be different tenants. A requester needn't have confirmed their address.
- Any of a tenant's contacts can see and cancel its cross-connects. Both tenants see both ports' labels, and the address on the letter.
- The directory has the tenants and their contacts' names, since a requester has to name a contact. Nobody can list another tenant's ports or addresses.
- Ids come from counters, to keep work orders' numbers short. So the gaps between a tenant's own show how many cross-connects and ports were added for others, though not whose or which.

### Letters and lapses
- Ninety days is 2,160 hours by the database's clock, and at that instant the letter has lapsed. It's shown as lapsed, is off the sheet and gives up its ports straight away. The nightly check, at 02:00 UTC, saves that, and a missed night is made up at the next start.
- A letter whose date is in the future, because the clock was put back, is off the sheet and can't be installed until that date.
- A lapse ends the whole cross-connect, so the requester has to ask again. A request with no letter never expires, and outlasts a change of its contact's address.
- Lapsing 20,000 letters takes under 30 s, by a change of address or by the nightly check. Other writes may wait meanwhile, but don't fail. A change of address is saved whole or not at all, and has the 30 s of any request. The nightly check saves 5,000 at a time, so its notices may come in more than one mail.

### The sheet
- The sheet lists the letters that expire soonest first.
- A cell that a spreadsheet would run or alter, such as the label A-1 or 007, begins with a `'`, which isn't part of it. One is also put before a formula that follows a comma or a semicolon. So a label that really has a `'` in either place is best checked in `GET /cross-connects/:id`.
- A lapse or a cancellation frees its ports at once, even if a downloaded sheet still names them, and they may then be handed to another tenant. Marking that order done is refused.

### Handing a port over
- A port in use gets 409 `port_in_use`, which names the cross-connect. Staff first cancel that, or record the cable's removal. So a port that was entered under the wrong tenant can't be corrected while it has a cable.
- Naming the tenant that already has a port gets 200 and changes nothing, even if the port is in use. An unknown port or tenant gets 404 before a port in use gets 409.
- A letter that has run out doesn't hold up a handover. The handover saves its lapse, and both sides get the usual `lapsed` notice. Nobody gets a notice of the handover itself.
- The port keeps its id, and a cross-connect stays with the tenants that it had. The former tenant still sees those that have ended, with the port's label, and the new tenant sees none of them but its own.

### Accounts and tokens
- Staff add each account and hand over its token, so staff are trusted. Any of them can add a contact with a mailbox of their own, or make a token for a contact and do everything as that contact but issue a letter under their address.
- Whoever has a contact's token can change the address to their own, confirm it and issue letters in the contact's name. The old address isn't told, and only the letter's `letter_email` shows it.
- A contact's new token gets 403 `token_unconfirmed` for a letter until a code is confirmed with that token. That refusal comes directly after `address_unconfirmed`, and one code settles both. A confirmation only counts for the token that sent it, whichever one asked for the code.
- `is_confirmed` is about the address alone. `may_issue_letters` is true exactly when neither of those two refusals would apply. A repeat under an idempotency key gets its first reply, so `GET /me` is where to see how they stand now.
- A request that the server was already carrying out when its token was replaced may still finish.
- `ADMIN_TOKEN` works until the setting changes, even if account 1 is given a token too.
- No account can be closed, so a contact who has left stays in the directory and can still be named in a request. To shut them out, replace their token and change their address. Only the change of address lapses their letters and stops their mail.
- Replacing the token of staff who have left isn't enough. The tokens that they made go on working, and neither a route nor the log shows which those are, so only replacing everyone's is sure. They also keep the letters and mail of any contact whose address they set to their own, so check the contacts' addresses, and look for accounts that they added.
- In an hour, a contact may make 1,000 writes, not counting cancellations. Past that they get 429. Each copy of the server counts for itself.

### Addresses and codes
- Addresses are ASCII, need a domain with a dot in it, and are stored in lower case, so a change of case isn't a change. Contacts may share one, but each confirms it with a code of their own.
- A new address takes effect at once, unconfirmed, whether the contact or staff changed it.
- A code lasts an hour, and confirms only the contact who asked for it, while they have the address that it was sent to. Otherwise it gets 403 `bad_code`, and isn't used up. Its mail names that contact. Using it ends their other codes, at any address, including those that are still waiting for the relay.
- A contact gets at most 5 codes in any hour at each address, counted across all copies of the server as they're asked for, and further requests succeed without a mail. A request that's refused doesn't count, and neither does mail about notices. An address gets that many for each contact who has it.
- In an hour, a contact may ask for 20 codes, and past that they get 429. A request that's refused for its IP address (README.md) isn't one of the 20. Each copy of the server counts for itself.
- A code that the relay doesn't take is tried again for an hour, unless it's refused. Each try has a new code, so a relay that takes mail without saying so can deliver more than five mails.

### Notices
- A notice never changes. Its `id` counts that contact's notices from 1, in the order that they were saved, so it says nothing of anyone else's.
- A notice's `at` is when the thing happened. For an expiry that's the instant that the letter ran out, though the notice is only made when the lapse is saved. For `expiring` it's the time of the check.
- A letter gets `expiring` once, from the first nightly check that finds its work order with 336 hours or less left, and not yet run out. That includes work orders from before there were notices.
- `canceled_by` is the side of whoever canceled it, who needn't be one of the two that are told.

### Mail about notices
- One mail carries all of a contact's notices that haven't been mailed. It lists the oldest 100, and its subject counts them all. The rest count as mailed too. Contacts who share an address get separate mails.
- A mail gives times in UTC, and the Z-side port if the cross-connect has one by then.
- While the relay takes what it's sent, a notice is mailed within two minutes. One that limits its connections makes some mail later than that when many contacts are told at once, by a minute for each try that it puts off. A contact's mail is tried at most once a minute, across all copies of the server, whether or not the last try worked.
- A notice is mailed twice only if it's unknown whether the relay took it.
- While an address is unconfirmed its notices wait, and it gets a bare mail that names nobody and nothing. One is due when a notice is waiting that this address hasn't had one for, even if the contact has had other addresses in between. A contact gets at most one in 24 hours, and one that's held back goes when that time is up, if it's still due.
- If it's unknown whether the relay took a bare mail, that counts toward the 24 hours, and it's sent again when they're up, if it's still due.
- No request fails or waits because of the relay. One contact's mail about notices holds up nobody else's, and no code. But once about 500 such mails hang at the relay, everyone's notices wait, and once about 8 codes do, everyone's codes wait. One can hang for ten minutes.

### Names and labels
- Names and labels have 1 to 100 visible characters, with only plain spaces, and none at either end.
- Tenants' names are unique, and so are ports' labels across the room, however an accented letter was typed. Both ignore case, as far as the database's locale knows it. Twins that an earlier build stored go on working as they are, and keep out a third.
- A new tenant's name or label is shown in its own case, but in Unicode's composed form (NFC). That joins an accent to its letter, and replaces a few older characters, such as U+FA19 with U+795E.
- Names and labels needn't be ASCII. Letters that look alike, such as a Latin and a Cyrillic A, are for staff to watch. A hidden joiner is allowed in scripts such as Persian, even where it changes no letter's shape, so two names or labels there can look exactly alike.
