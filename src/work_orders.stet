// Technicians download the approved work orders, and mark each one done.
import csv
import error
import sql
import server/db { Tx }
import server/http
import server/sheets
import server/verbs { Verbs }
import ./access { CrossConnects, Session, Staff, Technician }
import ./database
import ./details { Details }
import ./ledger
import ./rules { CrossConnect, InstallRefusal, Installation }

pub fn add_routes(edit router: http.Router<Session>) {
  router.with(http.Options { cpu: 5s }, group => group.query("GET /work-orders.csv", download))
  router.change("POST /work-orders/:id/done", mark_done)
  router.change("POST /cross-connects/:id/remove", mark_removed)
}

// The letters that expire soonest come first.
fn installable(edit tx: Tx, rows: sql.Rows<CrossConnects>) -> List<Details> {
  tx.all<Details>("""
    select * from {details.of(rows.where("status = 'approved'"))} shown
    where status = 'approved' and issued_at <= now() order by expires_at, id
    """)
}

fn download(technician: Technician, edit tx: Tx) -> http.Response {
  orders = installable(edit tx, access.cross_connects_for_technician(technician).read_only())

  // Ports are codes, or a spreadsheet would show one such as 1/2/3 or DEC1 as a date.
  var sheet = csv.Writer.for_people(',', [:general, :words, :codes, :words, :codes, :words])
  sheet.write_row([
    "work_order", "a_tenant", "a_port", "z_tenant", "z_port", "authorized_by", "expires_at",
  ])
  for order in orders {
    sheet.write_row([
      "{order.id}",
      order.a_tenant,
      order.a_port,
      order.z_tenant,
      order.z_port else panic("a work order has a letter"),
      order.z_contact,
      "{order.expires_at else panic("a work order has a letter")}",
    ])
  }

  sheets.download("work-orders.csv", sheet)
}

fn mark_done(technician: Technician, edit tx: Tx, id: Int) -> Details {
  rows = access.cross_connects_for_technician(technician)
  cross_connect = ledger.find(edit tx, rows, id)
  contacts = access.contacts_for_technician(technician)
  issuer = ledger.find_contact(edit tx, contacts, cross_connect.z_contact_id)
  now = database.now(edit tx)
  permit = rules.install(cross_connect, issuer, now) catch refusal { fail explain(refusal) }

  save(edit tx, technician, permit)
  details.get(edit tx, rows.read_only(), id)
}

// It's inline so that the proofs of main.stet's claims look inside it.
inline fn save(edit tx: Tx, technician: Technician, permit: Installation) {
  rows = access.cross_connects_for_technician(technician)
  ledger.save(edit tx, rows, permit.cross_connect, CrossConnect {
    ..permit.cross_connect,
    status: :installed,
    installed_at: permit.at,
    installed_by: technician.id,
  })
}

fn explain(refusal: InstallRefusal) -> error.Error {
  match refusal {
    :no_letter => error.conflict("it has no letter yet", code: "no_letter")
    :letter_lapsed => error.conflict("its letter has lapsed", code: "letter_lapsed")
    :letter_not_valid => error.conflict("its letter isn't valid", code: "letter_not_valid")
    :already_installed => error.conflict("it's already installed", code: "already_installed")
    :ended => error.conflict("it has been canceled or removed", code: "ended")
  }
}

// Records that an installed cable has been taken out, which frees its ports.
fn mark_removed(staff: Staff, edit tx: Tx, id: Int) -> Details {
  rows = access.cross_connects_for_staff(staff)
  cable = ledger.find(edit tx, rows, id)
  if cable.status is not :installed {
    fail error.conflict("it isn't installed", code: "not_installed")
  }

  now = database.now(edit tx)
  ledger.save(edit tx, rows, cable, CrossConnect { ..cable, status: :removed, ended_at: now })
  details.get(edit tx, rows.read_only(), id)
}
