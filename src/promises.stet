// The rules of NOTES.md, as conditions on one change and on what its transaction has done so far.
// main.stet claims them of every route and job. They're written apart from the code that decides,
// so don't call that from here.
import server/email_codes
import ./database
import ./ledger
import ./rules { Contact, CrossConnect }

// ## What was read is still true
// A transaction is run again after a conflict, and a claim also sees the calls of its earlier
// tries. So these allow a change that has been followed by a new read.

// Only a work order lapses, so that can't have changed a request.
pub spec fn is_current(was: CrossConnect) -> Bool {
  last ledger.find returned found
    and found == was
    and after ledger.save(_, _, _, _) returned _ { ledger.find called }
    and (was.status is :requested or ledger.lapse never called)
    and ledger.save_contact never called
}

pub spec fn is_current_contact(was: Contact) -> Bool {
  last ledger.find_contact returned found
    and found == was
    and after ledger.save_contact(_, _, _, _) returned _ { ledger.find_contact called }
}

// ## 1. No cable is recorded as installed unless its letter is valid at that moment

pub spec fn installs_only_under_valid_letter(was: CrossConnect, new: CrossConnect) -> Bool {
  if new.status is :installed or new.installed_at != was.installed_at {
    was.status is :approved
      and last database.now returned now
      and last ledger.find_contact returned issuer
      and rules.has_valid_letter(was, issuer, now)
      and new == CrossConnect {
        ..was,
        status: :installed,
        installed_at: now,
        installed_by: new.installed_by,
      }
  }
}

// ## 2. Nobody authorizes a cable to my equipment but my own contact, whose address is confirmed

spec fn has_same_letter(was: CrossConnect, new: CrossConnect) -> Bool {
  new.z_port_id == was.z_port_id
    and new.letter_email == was.letter_email
    and new.issued_at == was.issued_at
}

pub spec fn only_confirmed_contact_authorizes(was: CrossConnect, new: CrossConnect) -> Bool {
  if new.status is :approved or not has_same_letter(was, new) {
    was.status is :requested
      and last ledger.find_caller returned issuer
      and issuer.id == was.z_contact_id
      and issuer.tenant_id == was.z_tenant_id
      and issuer.is_confirmed
      and last ledger.find_own_port returned port
      and port.tenant_id == issuer.tenant_id
      and any database.now(_) returned now { new.issued_at == some(now) }
      and new == CrossConnect {
        ..was,
        status: :approved,
        z_port_id: port.id,
        letter_email: issuer.email,
        issued_at: new.issued_at,
      }
  }
}

pub spec fn confirms_only_by_code(was: Contact, new: Contact) -> Bool {
  if new.is_confirmed {
    new == Contact { ..was, is_confirmed: true }
      and any email_codes.use_up(_, email, _, _) returned _ { email == was.email }
  }
}
