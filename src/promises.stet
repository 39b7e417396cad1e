// The rules of NOTES.md, as conditions on one change and on what its transaction has done so far.
// main.stet claims them of every route and job. They're written apart from the code that decides,
// so don't call that from here.
import ./access { AsContact }
import ./codes
import ./database
import ./lapses
import ./ledger
import ./rules { Contact, CrossConnect, LapseReason, Port }

// ## What was read is still true
// A transaction is run again after a conflict, and a claim also sees the calls of its earlier
// tries. So these allow a change that has been followed by a new read.

// Only a work order lapses, so that can't have changed a request.
pub spec fn is_current(was: CrossConnect) -> Bool {
  last ledger.find returned found
    and found == was
    and after ledger.save(_, _, _, _) returned _ { ledger.find called }
    and (was.status is :requested or ledger.lapse never called)
    and ledger.save_contact never called
}

pub spec fn is_current_contact(was: Contact) -> Bool {
  last ledger.lock_contact returned found
    and found == was
    and after ledger.save_contact(_, _, _, _) returned _ { ledger.lock_contact called }
}

// ## 1. No cable is recorded as installed unless its letter is valid at that moment

pub spec fn installs_only_under_valid_letter(was: CrossConnect, new: CrossConnect) -> Bool {
  if new.status is :installed or new.installed_at != was.installed_at {
    was.status is :approved
      and last database.now returned now
      and last ledger.find_contact returned issuer
      and rules.has_valid_letter(was, issuer, now)
      and new == CrossConnect {
        ..was,
        status: :installed,
        installed_at: now,
        installed_by: new.installed_by,
      }
  }
}

// ## 2. Nobody authorizes a cable to my equipment but my own contact, whose address is confirmed
// The token which issues a letter has to be the one that confirmed the code.

spec fn has_same_letter(was: CrossConnect, new: CrossConnect) -> Bool {
  new.z_port_id == was.z_port_id
    and new.letter_email == was.letter_email
    and new.issued_at == was.issued_at
}

pub spec fn only_confirmed_contact_authorizes(was: CrossConnect, new: CrossConnect) -> Bool {
  if new.status is :approved or not has_same_letter(was, new) {
    was.status is :requested
      and last ledger.lock_caller(_, me) returned issuer
      and issuer.id == was.z_contact_id
      and issuer.tenant_id == was.z_tenant_id
      and issuer.is_confirmed
      and issuer.confirmed_with == some(me.token)
      and last ledger.find_own_port returned port
      and port.tenant_id == issuer.tenant_id
      and ledger.hand_over_port never called
      and any database.now(_) returned now { new.issued_at == some(now) }
      and new == CrossConnect {
        ..was,
        status: :approved,
        z_port_id: port.id,
        letter_email: issuer.email,
        issued_at: new.issued_at,
      }
  }
}

// The code was their own, which is rule 13.
pub spec fn confirms_only_by_code(was: Contact, new: Contact) -> Bool {
  if new.is_confirmed {
    last ledger.lock_caller(_, me) returned caller
      and caller == was
      and new == Contact { ..was, is_confirmed: true, confirmed_with: me.token }
      and last codes.find returned found
      and found == some(codes.Asker { contact_id: was.id, email: was.email })
      and codes.end_all(_, was.id) returned _
  }
}

// ## 3. A letter lapses at ninety days or at a change of address, and never comes back

// Nothing but a lapse can follow a letter's ninety days, and nothing follows an ending.
pub spec fn only_advances(was: CrossConnect, new: CrossConnect) -> Bool {
  new.id == was.id
    and new.z_tenant_id == was.z_tenant_id
    and new.z_contact_id == was.z_contact_id
    and match was.status {
      :requested => new.status is :approved | :canceled
      :approved => new.status is :installed | :canceled
        and any database.now(_) returned now { not rules.has_run_out(was, now) }
      :installed => new.status is :removed
      :canceled | :lapsed | :removed => false
    }
}

// Nothing that was saved earlier in the transaction was a work order, so these still are.
pub spec fn lapses_for_true_reason(orders: [CrossConnect], reason: LapseReason) -> Bool {
  last database.now returned now
    and every order in orders {
      was_read(order) and (reason is :expired) == rules.has_run_out(order, now)
    }
    and every ledger.save(_, _, was, _) returned _ { was.status is :requested }
}

spec fn was_read(order: CrossConnect) -> Bool {
  (last ledger.find_holder returned holder and holder == some(order))
    or (last ledger.find_any_holder returned holder and holder == some(order))
    or (last ledger.lock_expired returned expired and expired.has(order))
    or (last ledger.lock_work_orders returned issued and issued.has(order))
}

pub spec fn new_address_lapses_letters(was: Contact, new: Contact) -> Bool {
  if new.email != was.email {
    lapses.lapse_for_new_address(_, was.id) returned _ and ledger.save never called
  }
}

// ## 4. No port is ever part of more than one active cross-connect

// It was looked up as one of its own tenant's, who sees all that it's part of.
spec fn is_free(port_id: Int?) -> Bool {
  last ledger.find_holder(_, me, port) returned found
    and port_id == some(port.id)
    and port.tenant_id == me.contact.tenant_id
    and if found is some(holder) {
      any ledger.lapse(_, _, orders, _) returned _ { orders.has(holder) }
    }
}

pub spec fn requests_only_own_free_port(me: AsContact, port: Port) -> Bool {
  last ledger.find_own_port returned found
    and found == port
    and port.tenant_id == me.contact.tenant_id
    and ledger.hand_over_port never called
    and is_free(port.id)
    and after ledger.add(_, _, _, _, _) returned _ { ledger.find_holder called }
    and ledger.save never called
}

pub spec fn authorizes_only_free_port(was: CrossConnect, new: CrossConnect) -> Bool {
  if new.z_port_id != was.z_port_id {
    is_free(new.z_port_id)
      and after ledger.save(_, _, _, _) returned _ { ledger.find_holder called }
      and ledger.add never called
  }
}

// ## 5. A cable that's installed stays on record, and keeps its ports

pub spec fn keeps_installed_cable(was: CrossConnect, new: CrossConnect) -> Bool {
  if was.status is :installed {
    new == CrossConnect { ..was, status: :removed, ended_at: new.ended_at }
  }
}

// ## 9. A port never changes hands while it's part of an active cross-connect

pub spec fn hands_over_only_free_port(port: Port) -> Bool {
  last ledger.find_any_holder(_, _, asked) returned found
    and asked.id == port.id
    and if found is some(holder) {
      any ledger.lapse(_, _, orders, _) returned _ { orders.has(holder) }
    }
    and ledger.add never called
    and ledger.save never called
}
