# Cross-Connect Authorization Portal

An HTTP service on Postgres for a data center's meet-me room. A tenant requests a cross-connect from one of its ports to a contact at another tenant, the Z side. That contact confirms their email address and issues an authorization letter for one of their own ports. Technicians download the approved work orders as a sheet, and mark each one done. A letter lapses after ninety days, or when its contact's address changes before installation. NOTES.md has the finer rules.

A contact's new token has to confirm a code before it can issue a letter, and the letters that they've already issued stand. Staff can still add a contact with a mailbox of their own, and they or anyone with a contact's token can change the address to one. The letter then bears that address, for both tenants to see.

Staff can hand a port to another tenant, with its id and its label. If it's part of an active cross-connect, they first cancel that, or record the cable's removal. Cross-connects that have ended keep the tenants and ports that they had.

## Notices and mail
The requester and the named contact each get a notice when a cross-connect is `requested`, `approved`, `installed`, `removed`, `canceled` or `lapsed`, and an `expiring` one when the nightly check finds its letter with two weeks or less left. A confirmed address is mailed them, in at most one mail a minute. An unconfirmed one only gets a bare mail, at most once in 24 hours, and the notices wait until it's confirmed.

Each try that fails is logged as `mail for contact N ended as …`:
- **`not_taken`:** The relay is down, put the mail off, or refused it in a way that may pass, such as for a wrong login. It's tried again each minute, for as long as it takes.
- **`refused`:** The relay refused the address or the message, as for a full mailbox or an unknown user. Its words can't settle whether that will pass, so the mail is tried again each hour for as long as it's due, across restarts. It's tried sooner if the contact gets another notice, changes their address or confirms it.
- **`unknown`:** The relay got the whole mail, and the connection broke or it didn't answer in ten minutes. That contact's other mail waits meanwhile. The notices are sent again, as they are if the server dies at that point, so they may arrive twice. A shutdown waits up to 25 s for the answer.

## Running it
`stet build` writes the program to tmp/main. It needs a UTF-8 database on Postgres 14 or later, and creates its own tables. Several copies can share a database.

A build from before codes belonged to contacts won't start on a database that this one has opened. Stop any that's still running first, since it would take one contact's code from another, and give up on refused mail. Codes that were asked for before that upgrade stop working.

| Setting | What it is |
|-|-|
| `DATABASE_URL` | The Postgres database |
| `ADMIN_TOKEN` | The first staff account's token, of 16 bytes or more |
| `SMTP` | The mail relay's HOST:PORT, which has to offer TLS. In development, `log` prints each mail instead |
| `SMTP_LOGIN` | user:password@HOST, if the relay needs a login |
| `MAIL_FROM` | The address that codes and notices are sent from |
| `HOST`, `PORT`, `HOSTS` | Where it listens, by default 127.0.0.1:8080, and the names that it answers to |
| `STET_BEHIND_PROXY` | Set it behind a proxy that adds to `X-Forwarded-For`: `https` or `http`, by how clients reach the proxy, or `https,2` for two proxies. If the nearest isn't on this machine or at a private address, write `https,1,public`, and let only that proxy reach the port |

An IP address, or an IPv6 /48, may have 600 codes sent at once, and then one every 6 s, which is 600 an hour. Past that, asking for a code gets 429 with a `Retry-After`. Each copy counts for itself. Behind a proxy, everyone shares the proxy's 600 unless `STET_BEHIND_PROXY` is set.

After restoring a backup, and before starting, run `update st_origin set is_copy = true`, which ends the codes in it. A restore also gives out work orders' numbers again, so a sheet from before it may name another cable. Withdraw those sheets.

With `DATABASE_URL` set to an empty database:

    export ADMIN_TOKEN=$(openssl rand -hex 16)
    SMTP=log MAIL_FROM=portal@example.com tmp/main > portal.log 2>&1 &

Once it's up, staff register two tenants, each with a port and a contact:

    post() { curl -s "127.0.0.1:8080$2" -H "Authorization: Bearer $1" --json "$3"; echo; }
    post $ADMIN_TOKEN /tenants '{"name": "Acme"}'
    post $ADMIN_TOKEN /tenants '{"name": "Zenith"}'
    post $ADMIN_TOKEN /ports '{"tenant_id": 1, "label": "A-1"}'
    post $ADMIN_TOKEN /ports '{"tenant_id": 2, "label": "Z-1"}'
    post $ADMIN_TOKEN /contacts '{"tenant_id": 1, "name": "Ann", "email": "ann@example.com"}'
    post $ADMIN_TOKEN /contacts '{"tenant_id": 2, "name": "Zoe", "email": "zoe@example.com"}'
    ANN=$(post $ADMIN_TOKEN /accounts/2/token '' | cut -d '"' -f 4)
    ZOE=$(post $ADMIN_TOKEN /accounts/3/token '' | cut -d '"' -f 4)

Ann asks, Zoe confirms her address and issues the letter, and the cable is installed:

    post $ANN /cross-connects '{"a_port_id": 1, "z_contact_id": 3}'
    post $ZOE /me/email/code ''
    sleep 2; CODE=$(grep -o 'Your code is [a-z0-9-]*' portal.log | cut -d ' ' -f 4)
    post $ZOE /me/email/confirm "{\"code\": \"$CODE\"}"
    post $ZOE /cross-connects/1/letter '{"z_port_id": 2}'
    curl -s 127.0.0.1:8080/work-orders.csv -H "Authorization: Bearer $ADMIN_TOKEN"
    post $ADMIN_TOKEN /work-orders/1/done ''

## Routes
Each takes a bearer token, apart from `GET /healthz`. A refusal is `{"error": …}`, with a `code` where there's something to tell apart, such as `port_in_use` or `letter_lapsed`. A list has up to 100 `items`, and a `next` to pass as `?after=`. Send an `idempotency-key` header to make a retry safe. Asking for a code or a token ignores it and makes another, and a repeated confirmation gets 409 `already_done`.

| Route | Who | What it does |
|-|-|-|
| `POST /tenants` `{name}` | staff | Adds a tenant |
| `POST /ports` `{tenant_id, label}` | staff | Adds a port |
| `PUT /ports/:id/tenant` `{tenant_id}` | staff | Hands a port to that tenant. One that's in an active cross-connect gets 409 `port_in_use`, unless it's theirs already |
| `POST /contacts` `{tenant_id, name, email}` | staff | Adds one of a tenant's people. Their id is their account's |
| `GET /contacts/:id`, `PUT /contacts/:id/email` `{email}` | staff | Shows a contact, or changes their address |
| `GET /accounts`, `POST /accounts` `{name, role}` | staff | Lists accounts, or adds a `technician` or `staff` |
| `POST /accounts/:id/token` | staff | Makes a token, which ends the account's last one. A contact's has to confirm a code before it issues a letter |
| `GET /tenants`, `GET /tenants/:id/contacts` | all | The directory |
| `GET /ports` | all | Lists ports. A contact gets their tenant's |
| `GET /me`, `PUT /me/email` `{email}` | contact | Shows the caller, with `is_confirmed` and `may_issue_letters`, or changes their address |
| `POST /me/email/code`, `POST /me/email/confirm` `{code}` | contact | Mails the caller a code of their own, and takes it, which confirms the address and the caller's token |
| `GET /me/notices` | contact | Lists the caller's notices, oldest first. Each has `id`, `cross_connect_id`, `kind` and `at`. A cancellation has `canceled_by` (`a_side`, `z_side` or `staff`), and a lapse has `lapse_reason` |
| `POST /cross-connects` `{a_port_id, z_contact_id}` | contact | Requests a cross-connect |
| `GET /cross-connects?status=`, `GET /cross-connects/:id` | all | Shows cross-connects with their letters. A contact gets their tenant's |
| `POST /cross-connects/:id/letter` `{z_port_id}` | the named contact | Issues the letter |
| `POST /cross-connects/:id/cancel` | either tenant, staff | Cancels or declines it, before installation |
| `GET /work-orders.csv` | technician, staff | The sheet of approved work orders |
| `POST /work-orders/:id/done` | technician, staff | Records the installation. The id is the cross-connect's |
| `POST /cross-connects/:id/remove` | staff | Records that the cable was taken out |

A status goes from `requested` to `approved` to `installed`, and ends as `canceled`, `lapsed` or `removed`.

## What's proved, checked and tested
**Proved of every route and the nightly check,** including any that are added later (src/main.stet and src/promises.stet). Each goes by the rows and the time that the change's own transaction read. The numbers are those of the rules in NOTES.md:
1. A cable is saved as installed only if its order is approved, its letter was issued less than ninety days before, and the Z-side contact still has the letter's address, confirmed. It's dated at that moment.
2. A letter is saved only for a waiting request, when the caller is the contact it names, their address is confirmed and the port is their tenant's. It bears that address and that moment. A contact starts unconfirmed, and is confirmed only by using up a code that was found to be theirs, for the address that they then have.
3. A letter is never altered, and what has ended never comes back. A work order whose letter is ninety days old can only lapse, as `expired`, and no younger one lapses for that reason. A new address is saved only after all of the work orders that were found for that contact have lapsed. They're looked for only after that contact has been locked. Each batch of the nightly check lapses every expired one that it found.
4. A request or a letter takes a port only if no active cross-connect was found on it, or the one that was found has just been lapsed. A request's port is the caller's tenant's.
5. An installed cable never lapses, and can only become removed, with its ports, letter and installation unchanged.

**Proved of tokens,** in the same way:
- Rule 2. On any route, a letter is saved only if the caller's token is the one on record as having confirmed their address. A contact is saved as confirmed only with the token of the caller who used up the code.
- Rule 8. The route that makes a token neither lapses a letter nor saves a change to a contact or a cross-connect. On any route, a contact becomes unconfirmed only with a new address. That the token's own statement leaves letters standing is only tested.

**Proved of codes** (rule 13), beside 2 above:
- On any route, codes are only ended in the name of the caller.
- A request that's counted toward the five goes on to queue its mail. It's only tested that the two are saved together, that the count is that contact's own, and that a code is stored for the contact and the address that it's mailed to.

**Proved of handing a port over:**
- Rule 9. On any route, a port is handed over only if no active cross-connect was found on it, or the one that was found has just been lapsed.
- Rule 9. No route saves a change to a cross-connect that has ended, as in 3. The only change that the handover's own route makes to any cross-connect is to lapse it as `expired`.
- A handover succeeds only by asking for the port to be saved as the named tenant's, unless it was theirs already. In that case nothing is handed over or lapsed.
- The compiler checks that handing one over takes a caller who was admitted as staff, and that no statement updates a port's id or label (rule 9).

**Proved of the two decisions** in src/rules.stet: an installation is allowed exactly when the conditions in 1 are met, so it doesn't depend on any token of the contact's. A letter is allowed exactly when those of rule 2 are met, and its port then has to be free, as in 4.

**Proved of notices and their mail:**
- Rule 10. A mail about notices is written for its contact's present address, and has only the fixed bare text unless that's confirmed. It's sent to that address and no other. A last check passes only if the address is still the same, and still confirmed if the mail has notices. It's only tested that this check is made before the relay can take the mail, that the mail has only that contact's notices, and that no news is mailed any other way.
- Rule 11. Each saved change of status asks once for its own notices, and nothing else asks for a status's notices. That both sides then get the right one is only tested.
- Rule 12. Every try sets a time for the next, within an hour, and that time is only cleared when no mail was found to be due. That the try is then made is only tested.
- When mail is due (src/mail_rules.stet). A mail is for all of the notices that are waiting, and no earlier one. They count as mailed only after a try that ends as taken. Any try puts off the next for a minute, and a bare mail that may have gone puts off the next bare one for 24 hours. A mail that's refused is looked at again in an hour, or in a minute if what's due has changed meanwhile. Those are the only waits that it sets. It's only tested that the relay's answer is read correctly, that these decisions are saved, and that a new notice sets them off.

**Where the proofs stop.** They can't see what a SQL statement does. That the statements in src/ledger.stet and src/access.stet find the right rows, including the caller's own, and save what they're given is only tested. The compiler checks that no other function of this program writes to the database, apart from eleven for accounts, tenants, new ports, codes and the requests for them, `expiring` notices and the state of mail, and nothing proves that those keep to their own tables. The proofs rely on sign-in, on src/codes.stet finding a code by its hash, and on what a transaction read staying true. Most are serializable. A change of address and the nightly check lock their rows instead, and it's only tested that those locks are enough. They don't say that a valid request gets through its route, that the nightly check is started or finishes, that an address really changed when a letter lapses for that reason, or anything about a reply.

**Checked by the database at every commit,** whichever program writes, and each tested with a write that breaks it:
- No port is part of two active cross-connects, on either side. A request's port is the A-side tenant's and a letter's is the Z-side tenant's, and neither changes hands while the cross-connect is active.
- A cross-connect's tenants never change, and its ports can't be deleted.
- No order is approved or installed unless its contact has the letter's address, confirmed. A new contact or a changed address is unconfirmed, and a change of address leaves none of that contact's work orders standing.
- A letter is issued only while its contact's present token is the one on record as having confirmed a code.
- A letter and an installation are dated by the database's clock, and the installation is within the letter's ninety days.
- A work order ends as `expired` exactly when its letter has run out, and as `address_changed` only if its contact is left unconfirmed.
- A status never goes back. A request, a letter, an installation and an ending can't be rewritten, and a cross-connect that's active or was ever installed can't be deleted.
- A notice is for its cross-connect's requester or named contact, and its kind, time and lapse reason agree with that cross-connect. Nobody gets the same one twice, and none can be changed or deleted. The database doesn't check `canceled_by`, or that a change has its notices.

The tables' owner can still turn those checks off, or truncate a table.

**Only tested:**
- Who may see and do what (rule 6). Each route is tried as each kind of caller, and long lists page by page. A contact gets the same replies, refusals included, with and without other tenants' cross-connects, ports and addresses. That leaves out how long a reply takes, and the gaps between ids (NOTES.md).
- That a replaced token is refused (rule 7), on each route, by a request that began before it was replaced.
- That `may_issue_letters` agrees with what a letter then gets, and that a code which races a new token never counts for it.
- That tenants' names ignore case as labels do, and that both stay taken in any spelling, whichever build stored them. That an older database keeps its tenants and its confirmed contacts' right to issue letters.
- That the SQL for the list, the sheet and the nightly check agrees with the proved decision, at the instant of expiry and a microsecond before, and across a change to summer time.
- The mailed codes and their limits, against a model and when requests are refused or fail. The sheet's contents and order, the quotas, and races between callers, including a code against a change of address, and a request or a letter against a handover.
- That a port's new tenant learns nothing of what it was used for, that an ended cross-connect is shown as before, and that an older database's ports can be handed over.
- Which notices each contact ends up with, against the model, and when `expiring` is due, to the microsecond. That an older database gets none for the past.
- The words of each mail, its two minutes and its limits, through outages, refusals, kills and two copies of the server, and that 21 mails about notices which hang hold up nothing else. That mail which an earlier build gave up on is tried again.
- That other people's use doesn't make a change of address (rule 3) or the nightly check fail, and that none of their calls fails. A script lapses 20,000 letters each way amid other writes. slow/every_busy_lapse.py, which the gate doesn't run, does so amid every kind of write.
- That valid requests are accepted. The server is compared with a model of the spec, and a script runs two built copies through races, a sheet of 20,000 orders and the one mail for their lapses.

No test uses a real mail relay or `SMTP_LOGIN`.
