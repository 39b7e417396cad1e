# Notes

## Open questions about the spec
- **May any contact of the Z-side tenant issue the letter?** The spec's story has the named contact do it, and its rule says only "a contact of the Z-side tenant". Only the named contact may, which satisfies both.
- **When is a cross-connect "active"?** From its request until it's canceled, lapses or is removed. So a request holds the requester's port, and a letter holds the Z-side port too.
- **How does one end?** The spec has no way to withdraw a request or to take a cable out, so a port would be held for ever. Either tenant, or staff, may cancel before installation, and staff record a cable's removal.
- **May tenants know of each other?** A requester has to name a contact, so everyone who's signed in can list the tenants and their contacts' names. They can't list another tenant's ports or addresses.
- **What if a letter lapses after the sheet was downloaded?** The portal can't stop a technician's hands. It refuses to mark the order done, and the cable has to come out again. The sheet gives each letter's expiry, and an order can be looked up just before the work.

## Rules that must always hold
1. No cable is recorded as installed unless its letter is valid at that moment.
2. Nobody authorizes a cable to my equipment but my own contact, whose address is confirmed.
3. A letter lapses ninety days after it's issued, or as soon as its contact's address changes before installation, and it never comes back.
4. No port is ever part of more than one active cross-connect.
5. A cable that's installed stays on record, and keeps its ports, whatever happens to its letter later.
6. Other tenants can't see or change my cross-connects, or ask for one from my ports.
