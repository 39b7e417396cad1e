# Cross-Connect Authorization Portal

In a shared data center, a tenant may only have a cable run to another tenant's equipment if that tenant agrees in writing. Such a cable is called a cross-connect, and the two ends are its A side and its Z side. This portal is an HTTP service on Postgres that collects those agreements, so that technicians only install cables that both sides want.

A tenant's contact requests a cross-connect from one of their ports, and names a contact on the Z side. That contact confirms their email address with a code, and issues an authorization letter for one of their own ports. The request is then a work order. Technicians download the work orders as a sheet, install the cables and mark each one done. A letter lapses after ninety days, or when its contact's address changes before installation. The data center's staff register the tenants, their ports and their contacts.

SPEC.md is the owner's brief, and NOTES.md has the finer rules.

## Try it
You need `stet`, curl 7.82 or later, and Postgres 14 or later installed. Run these in one shell, from the project's top, with `DATABASE_URL` unset. They start the portal on a new database, and have it print its mail to portal.log.

    stet build
    export ADMIN_TOKEN=$(openssl rand -hex 16)
    DATA=$(mktemp -d) SMTP=log MAIL_FROM=portal@example.com kit/bin/with-database tmp/main > portal.log 2>&1 &
    curl -s --retry 30 --retry-delay 1 --retry-connrefused -o /dev/null 127.0.0.1:8080/healthz

Staff register two tenants, each with a port and a contact, and make a token for each contact.

    post() { curl -s "127.0.0.1:8080$2" -H "Authorization: Bearer $1" --json "$3"; echo; }
    post $ADMIN_TOKEN /tenants '{"name": "Acme"}'
    post $ADMIN_TOKEN /tenants '{"name": "Zenith"}'
    post $ADMIN_TOKEN /ports '{"tenant_id": 1, "label": "A-1"}'
    post $ADMIN_TOKEN /ports '{"tenant_id": 2, "label": "Z-1"}'
    post $ADMIN_TOKEN /contacts '{"tenant_id": 1, "name": "Ann", "email": "ann@example.com"}'
    post $ADMIN_TOKEN /contacts '{"tenant_id": 2, "name": "Zoe", "email": "zoe@example.com"}'
    ANN=$(post $ADMIN_TOKEN /accounts/2/token '' | cut -d '"' -f 4)
    ZOE=$(post $ADMIN_TOKEN /accounts/3/token '' | cut -d '"' -f 4)

Ann requests a cross-connect. Zoe confirms her address with the code from her mail, and issues the letter.

    post $ANN /cross-connects '{"a_port_id": 1, "z_contact_id": 3}'
    post $ZOE /me/email/code ''
    sleep 2; CODE=$(grep -o 'Your code is [a-z0-9-]*' portal.log | cut -d ' ' -f 4)
    post $ZOE /me/email/confirm "{\"code\": \"$CODE\"}"
    post $ZOE /cross-connects/1/letter '{"z_port_id": 2}'

The sheet now has one work order, from A-1 to Z-1. Marking it done replies with the cross-connect, whose status is `installed`. The last line stops the portal.

    curl -s 127.0.0.1:8080/work-orders.csv -H "Authorization: Bearer $ADMIN_TOKEN"
    post $ADMIN_TOKEN /work-orders/1/done ''
    kill $!

## Routes
Each route takes a bearer token, apart from `GET /healthz`. A refusal is `{"error": …}`, with a `code` where there's something to tell apart, such as `port_in_use` or `letter_lapsed`. A list has up to 100 `items`, and a `next` to pass as `?after=`. Send an `idempotency-key` header to make a retry safe. Asking for a code or a token ignores it and makes another, and a repeated confirmation gets 409 `already_done`.

| Route | Who | What it does |
|-|-|-|
| `POST /tenants` `{name}` | staff | Adds a tenant |
| `POST /ports` `{tenant_id, label}` | staff | Adds a port |
| `PUT /ports/:id/tenant` `{tenant_id}` | staff | Hands a port that isn't in use to that tenant |
| `POST /contacts` `{tenant_id, name, email}` | staff | Adds one of a tenant's people. Their id is their account's |
| `GET /contacts/:id`, `PUT /contacts/:id/email` `{email}` | staff | Shows a contact, or changes their address |
| `GET /accounts`, `POST /accounts` `{name, role}` | staff | Lists accounts, or adds a `technician` or `staff` |
| `POST /accounts/:id/token` | staff | Makes a token, which ends the account's last one. A contact's has to confirm a code before it issues a letter |
| `GET /tenants`, `GET /tenants/:id/contacts` | all | The directory |
| `GET /ports` | all | Lists ports. A contact gets their tenant's |
| `GET /me`, `PUT /me/email` `{email}` | contact | Shows the caller, with `is_confirmed` and `may_issue_letters`, or changes their address |
| `POST /me/email/code`, `POST /me/email/confirm` `{code}` | contact | Mails the caller a code of their own, and takes it, which confirms the address and the caller's token |
| `GET /me/notices` | contact | Lists the caller's notices, oldest first. Each has `id`, `cross_connect_id`, `kind` and `at`. A cancellation has `canceled_by` (`a_side`, `z_side` or `staff`), and a lapse has `lapse_reason` |
| `POST /cross-connects` `{a_port_id, z_contact_id}` | contact | Requests a cross-connect |
| `GET /cross-connects?status=`, `GET /cross-connects/:id` | all | Shows cross-connects with their letters. A contact gets their tenant's |
| `POST /cross-connects/:id/letter` `{z_port_id}` | the named contact | Issues the letter |
| `POST /cross-connects/:id/cancel` | either tenant, staff | Cancels or declines it, before installation |
| `GET /work-orders.csv` | technician, staff | The sheet of approved work orders |
| `POST /work-orders/:id/done` | technician, staff | Records the installation. The id is the cross-connect's |
| `POST /cross-connects/:id/remove` | staff | Records that the cable was taken out |

A status goes from `requested` to `approved` to `installed`, and ends as `canceled`, `lapsed` or `removed`. The requester and the named contact each get a notice of every status, and an `expiring` one when a letter has two weeks or less left. Notices are mailed to an address once it's confirmed.

## Operating it
`stet build` writes the program to tmp/main, beside a helper for TLS that it needs. It uses a UTF-8 database on Postgres 14 or later, and creates its own tables. Several copies can share a database.

| Setting | What it is |
|-|-|
| `DATABASE_URL` | The Postgres database |
| `ADMIN_TOKEN` | The first staff account's token, of 16 bytes or more |
| `SMTP` | The mail relay's HOST:PORT, which has to offer TLS. In development, `log` prints each mail instead |
| `SMTP_LOGIN` | user:password@HOST, if the relay needs a login |
| `MAIL_FROM` | The address that codes and notices are sent from |
| `HOST`, `PORT`, `HOSTS` | Where it listens, by default 127.0.0.1:8080, and the names that it answers to |
| `STET_BEHIND_PROXY` | How clients reach a proxy in front of it, as below |

If `ADMIN_TOKEN` or `MAIL_FROM` is missing or unfit, the program names it and exits with 2, before it makes any table.

### Behind a proxy
The proxy has to add to `X-Forwarded-For`. Set `STET_BEHIND_PROXY` to `https` or `http`, by how clients reach the proxy, or to `https,2` for two proxies. If the nearest isn't on this machine or at a private address, write `https,1,public`, and let only that proxy reach the port.

`SMTP=log` is refused behind a proxy, since it prints everyone's codes. The program then exits with 1, as it does whenever its settings show that other machines can reach it. So use a real relay there.

An IP address, or an IPv6 /48, may have 600 codes sent at once, and then one every 6 s, which is 600 an hour. Past that, asking for a code gets 429 with a `Retry-After`. Each copy counts for itself. Behind a proxy, everyone shares the proxy's 600 unless `STET_BEHIND_PROXY` is set.

### When mail fails
Each failed try at mailing notices is logged as `mail for contact N ended as …`, with one of these words.
- **`not_taken`:** The relay is down, put the mail off, or refused it in a way that may pass, such as for a wrong login. It's tried again each minute, for as long as it takes.
- **`refused`:** The relay refused the address or the message, as for a full mailbox or an unknown user. Its words can't settle whether that will pass, so the mail is tried again each hour for as long as it's due, across restarts. It's tried sooner if the contact gets another notice, changes their address or confirms it.
- **`unknown`:** The relay got the whole mail, and the connection broke or it didn't answer in ten minutes. That contact's other mail waits meanwhile. The notices are sent again, as they are if the server dies at that point, so they may arrive twice. A shutdown waits up to 25 s for the answer.

### Upgrading
The program brings an older database up to date as it starts. An older build may then refuse to start on it, as does any from before codes belonged to contacts. Stop such a build before you upgrade, since it would take one contact's code from another, and give up on refused mail. The codes that it sent stop working.

### Restoring a backup
After restoring a backup, and before starting, run `update st_origin set is_copy = true`, which ends the codes in it. A restore also gives out work orders' numbers again, so a sheet from before it may name another cable. Withdraw those sheets.

## What's proved and what's only tested
`stet prove` proves the claims, and `stet test --scripts` runs the tests.

### Proved
The prover can't see what a SQL statement does. So each of these goes by the rows and the time that the change's own transaction read, and "found" means that a statement returned it. Those that say when something may be saved hold for the nightly check and for every route, including any that are added later. Most of the claims are in src/main.stet, and src/promises.stet spells them out.

**Letters**
- A letter is saved only for a waiting request, by the contact that it names, for a port of that contact's tenant. Their address has to be confirmed, and the caller's token has to be the one on record as having confirmed it. The letter bears that address and that moment.
- A letter is never altered, and a cross-connect that has ended never changes again.
- A work order whose letter is ninety days old can only lapse, as `expired`, and no younger one lapses for that reason. Each batch of the nightly check lapses every expired one that it found.
- A new address is saved only after all of the work orders that were found for that contact have lapsed. They're looked for only after that contact has been locked.
- The route that makes a token neither lapses a letter nor saves a change to a contact or a cross-connect. That its own statement leaves letters standing is only tested.

**Cables**
- A cable is saved as installed only if its order is approved, its letter was issued less than ninety days before, and the Z-side contact still has the letter's address, confirmed. It's dated at that moment.
- An installed cable never lapses. It can only become removed, with its ports, letter and installation unchanged.
- The two functions in src/rules.stet that decide on a letter and an installation refuse nothing that meets the conditions above, apart from a letter that's dated in the future. So an installation doesn't depend on any token of the contact's.

**Ports**
- A request, a letter or a handover is saved only if no active cross-connect was found on its port, or the one that was found has just been lapsed. A request's port is the caller's tenant's.
- A handover succeeds only by asking for the port to be saved as the named tenant's. If it was theirs already, nothing is handed over or lapsed. The only change that its route makes to any cross-connect is to lapse it as `expired`.
- The compiler checks that a handover takes a caller who was admitted as staff, and that no statement updates a port's id or label.

**Codes**
- A contact starts unconfirmed, and is confirmed only by using up a code that was found to be theirs, for the address that they then have. The token that's put on record is the one that sent the code. They only become unconfirmed again with a new address.
- On any route, codes are only ended in the name of the caller.
- A request that's counted toward a contact's five codes an hour goes on to queue its mail. It's only tested that the two are saved together, that the count is that contact's own, and that a code is stored for the contact and the address that it's mailed to.

**Notices and their mail**
- Each saved change of status asks once for its own notices, and nothing else asks for a status's notices. That both sides then get the right one is only tested.
- A mail about notices is written for its contact's present address, and has only a fixed text, which names nobody, unless that address is confirmed. It's sent to that address and no other. A last check passes only if the address is still the same, and still confirmed if the mail has notices. It's only tested that this check is made before the relay can take the mail, that the mail has only that contact's notices, and that no news is mailed any other way.
- A mail is for all of the notices that are waiting, and no earlier one. They count as mailed only after a try that ends as taken.
- Any try puts off the next for a minute, and a mail to an unconfirmed address that may have gone puts off the next such mail for 24 hours. A mail that's refused is looked at again in an hour, or in a minute if what's due has changed meanwhile. The decision sets no other wait, and the time for the next try is only cleared when no mail was found to be due. It's only tested that the relay's answer is read correctly, that these decisions are saved, that a new notice sets them off, and that the next try is then made.

### Where the proofs stop
- It's only tested that the statements in src/ledger.stet and src/access.stet find the right rows, including the caller's own, and save what they're given.
- The compiler checks that only src/ledger.stet and eleven other functions write to the database. Those are for accounts, tenants, new ports, codes and the requests for them, `expiring` notices and the state of mail. Nothing proves that they keep to their own tables.
- The proofs rely on sign-in, on finding a code by its hash, and on what a transaction read staying true. Most transactions are serializable. A change of address and the nightly check lock their rows instead, and it's only tested that those locks are enough.
- The proofs don't say that a valid request gets through its route, that the nightly check is started or finishes, that an address really changed when a letter lapses for that reason, or anything about a reply.

### Checked by the database
The database checks these at every commit, whichever program writes, and a test tries a write that breaks each. src/schema.sql has its tables and rules.
- No port is part of two active cross-connects, on either side. A request's port is the A-side tenant's and a letter's is the Z-side tenant's, and neither changes hands while the cross-connect is active.
- A cross-connect's tenants never change, and its ports can't be deleted.
- No order is approved or installed unless its contact has the letter's address, confirmed. A new contact or a changed address is unconfirmed, and a change of address leaves none of that contact's work orders standing.
- A letter is issued only while its contact's present token is the one on record as having confirmed a code.
- A letter and an installation are dated by the database's clock, and the installation is within the letter's ninety days.
- A work order ends as `expired` exactly when its letter has run out, and as `address_changed` only if its contact is left unconfirmed.
- A status never goes back. A request, a letter, an installation and an ending can't be rewritten, and a cross-connect that's active or was ever installed can't be deleted.
- A notice is for its cross-connect's requester or named contact, and its kind, time and lapse reason agree with that cross-connect. Nobody gets the same one twice, and none can be changed or deleted. The database doesn't check `canceled_by`, or that a change has its notices.

The tables' owner can still turn those checks off, or truncate a table.

### Only tested
- **Valid requests are accepted.** The server is compared with a model of the spec. A script runs two built copies through races, a sheet of 20,000 orders and the one mail for their lapses.
- **Tenants are kept apart.** Each route is tried as each kind of caller, and long lists page by page. A contact gets the same replies, refusals included, with and without other tenants' cross-connects, ports and addresses, and whatever their own port was once used for. That leaves out how long a reply takes, and the gaps between ids.
- **A replaced token is refused** on each route, even in a request that began before it was replaced. A code that races a new token never counts for it, and `may_issue_letters` agrees with what a letter then gets.
- **Letters expire on time.** The list, the sheet and the nightly check agree with the proved decision, at the instant of expiry and a microsecond before, and across a change to summer time.
- **Large lapses get through.** A script lapses 20,000 letters by a change of address, and as many by the nightly check, amid other people's writes, and no call may fail. slow/every_busy_lapse.py, which is run by hand, does so amid every kind of write.
- **Races have one winner.** The tests include two callers after one port, a request or a letter against a handover, and a code or a letter against a change of address.
- **Codes keep to their limits,** against a model, behind a proxy, and when requests are refused or fail. A restore ends them. The quota on a contact's writes is tested too.
- **Each contact gets the right notices,** against the model, and `expiring` is due at the right microsecond.
- **Mail has the right words and comes on time,** through outages, refusals, kills and two copies of the server. With 21 mails about notices hanging, nothing else is held up.
- **The sheet has the right rows** in the right order, and an ended cross-connect is shown as before once its port has changed hands.
- **Tenants' names and ports' labels stay taken** whatever their case or spelling, and whichever build stored them.
- **An upgrade keeps what it should.** An older database keeps its tenants and its confirmed contacts' right to issue letters, its ports can be handed over, and mail that was given up on is tried again. It gets no notices for the past.

No test uses a real mail relay or `SMTP_LOGIN`.
