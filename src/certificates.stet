// An administrator issues a certificate to a professional, which opens its first cycle.
import error
import json { Json }
import sql { Row }
import time { Date }
import server/db { Page, Tx }
import server/http { Created, MaybeStaff }
import server/row
import server/row_ids { Id }
import server/verbs { Verbs }
import ./access { Administrator, Certificates, Role }
import ./calendar
import ./cycles { Opening }
import ./inputs { OnlyKnown, Paging }
import ./numbers { Number }
import ./programs { Program }

pub fn add_routes(edit router: http.Router<Text>) {
  router.read("GET /certificates", list_certificates)
  router.read("GET /certificates/:id", show_certificate)
  router.change("POST /certificates", issue)
}

// The last three fields are about its open cycle, of which it always has one.
data Certificate is Json, Row {
  id: Id<Certificates>,
  number: Text,
  holder_id: Int,
  program_id: Int,
  cycle_id: Int,
  deadline: Date,
  is_expired: Bool,
}

fn with_open_cycle(
  certificates: sql.Rows<Certificates>,
  all_cycles: sql.Rows<access.Cycles>,
) -> sql.Rows<Certificate> {
  """
    select certificate.id, certificate.number, certificate.holder_id, certificate.program_id,
      cycle.id as cycle_id, {cycles.deadline_column} as deadline,
      {cycles.deadline_column} < {calendar.today()} as is_expired
    from {certificates} join {all_cycles} on cycle.certificate_id = certificate.id
    where cycle.renewed_on is null
    """
}

fn visible(user: MaybeStaff<Text>) -> sql.Rows<Certificate> {
  with_open_cycle(access.visible_certificates(user), access.visible_cycles(user))
}

data Filter is http.Query { holder_id: Int? = none }

fn list_certificates(
  user: MaybeStaff<Text>,
  _: OnlyKnown<Filter>,
  filter: Filter,
  paging: Paging,
) -> Page<Certificate> {
  var rows = visible(user)
  if filter.holder_id is some(id) { rows = rows.where("holder_id = {id}") }
  db.page<Certificate>(rows, "id", paging.page())
}

fn show_certificate(user: MaybeStaff<Text>, id: Int) -> Certificate {
  error.found(db.find<Certificate>(visible(user), id))
}

data NewCertificate is Json { number: Number, holder_id: Int, program_id: Int, starts_on: Date }

fn issue(admin: Administrator, edit tx: Tx, new: NewCertificate) -> Created<Certificate> {
  claim before cycles.open(_, _, _, opening) {
    opening.number == 1 and opening.starts_on == new.starts_on and opening.carried_in == 0
  }

  program = error.check_field(
    "program_id",
    tx.find<Program>(access.programs(), new.program_id),
    "isn't a program",
  )

  // Staff hold no certificates, so nobody reviews their own hours or sets their own rules.
  holder_id = error.check_field(
    "holder_id",
    tx.one<Int>(
      "select id from {admin.accounts()} where id = {new.holder_id} and role = {Role.professional}"
    ),
    "isn't a professional",
  )

  id = numbers.add_certificate(edit tx, admin, new.number, holder_id, new.program_id)
  first = Opening {
    certificate_id: id,
    holder_id,
    number: 1,
    starts_on: new.starts_on,
    carried_in: 0,
  }

  _ = cycles.open(edit tx, admin.cycles(), program, first)
  issued = with_open_cycle(admin.certificates().read_only(), admin.cycles().read_only())
  Created(row.required(tx.find<Certificate>(issued, id)))
}
