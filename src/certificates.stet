// An administrator issues a certificate to a professional, which opens its first cycle.
import error
import json { Json }
import sql { Row }
import time { Date }
import unicode
import server/db { Page, Tx }
import server/http { Created, MaybeStaff }
import server/row
import server/row_ids { Id }
import server/verbs { Verbs }
import ./access { Administrator, Certificates, Role }
import ./calendar
import ./cycles { Opening }
import ./inputs { Name, OnlyKnown, Paging }
import ./programs { Program }

pub fn add_routes(edit router: http.Router<Text>) {
  router.read("GET /certificates", list_certificates)
  router.read("GET /certificates/:id", show_certificate)
  router.change("POST /certificates", issue)
}

// The last three fields are about its open cycle, of which it always has one.
data Certificate is Json, Row {
  id: Id<Certificates>,
  number: Text,
  holder_id: Int,
  program_id: Int,
  cycle_id: Int,
  deadline: Date,
  is_expired: Bool,
}

fn with_open_cycle(
  certificates: sql.Rows<Certificates>,
  all_cycles: sql.Rows<access.Cycles>,
) -> sql.Rows<Certificate> {
  """
    select certificate.id, certificate.number, certificate.holder_id, certificate.program_id,
      cycle.id as cycle_id, {cycles.deadline_column} as deadline,
      {cycles.deadline_column} < {calendar.today()} as is_expired
    from {certificates} join {all_cycles} on cycle.certificate_id = certificate.id
    where cycle.renewed_on is null
    """
}

fn visible(user: MaybeStaff<Text>) -> sql.Rows<Certificate> {
  with_open_cycle(access.visible_certificates(user), access.visible_cycles(user))
}

data Filter is http.Query { holder_id: Int? = none }

fn list_certificates(
  user: MaybeStaff<Text>,
  _: OnlyKnown<Filter>,
  filter: Filter,
  paging: Paging,
) -> Page<Certificate> {
  var rows = visible(user)
  if filter.holder_id is some(id) { rows = rows.where("holder_id = {id}") }
  db.page<Certificate>(rows, "id", paging.page())
}

fn show_certificate(user: MaybeStaff<Text>, id: Int) -> Certificate {
  error.found(db.find<Certificate>(visible(user), id))
}

// A stray character would make a number that's taken look free.
type Number = Name
  where is_plainly_written(it),
    "may have only visible letters, their accents, digits and printable ASCII"

fn is_plainly_written(number: Str) -> Bool {
  var is_on_letter = false
  for c in number.chars {
    if is_invisible(c) { return false }
    if is_on_letter and unicode.category(c) is :nonspacing_mark | :spacing_mark { continue }
    is_on_letter = unicode.is_letter(c)

    // Unicode counts the Chinese digits as letters, apart from their zero.
    if not (is_on_letter or unicode.is_digit(c) or c is '〇' | ' '..='~') { return false }
  }

  true
}

// The last three are blanks in Egyptian and Khitan, which Unicode counts as letters and a mark.
fn is_invisible(c: Char) -> Bool {
  unicode.is_default_ignorable(c) or c is '\u{13441}' | '\u{13442}' | '\u{16fe4}'
}

data NewCertificate is Json { number: Number, holder_id: Int, program_id: Int, starts_on: Date }

fn issue(admin: Administrator, edit tx: Tx, new: NewCertificate) -> Created<Certificate> {
  claim before cycles.open(_, _, _, opening) {
    opening.number == 1 and opening.starts_on == new.starts_on and opening.carried_in == 0
  }

  program = error.check_field(
    "program_id",
    tx.find<Program>(access.programs(), new.program_id),
    "isn't a program",
  )

  // Staff hold no certificates, so nobody reviews their own hours or sets their own rules.
  holder_id = error.check_field(
    "holder_id",
    tx.one<Int>(
      "select id from {admin.accounts()} where id = {new.holder_id} and role = {Role.professional}"
    ),
    "isn't a professional",
  )

  // The conflict is with any spelling of the number, by the index `number_is_issued_once`.
  id = tx.execute_one<Int>("""
    insert into {admin.certificates()} (number, holder_id, program_id)
    values ({new.number}, {holder_id}, {new.program_id})
    on conflict do nothing returning id
    """)
    else fail error.conflict("Another certificate has that number.", code: "number_taken")

  first = Opening {
    certificate_id: id,
    holder_id,
    number: 1,
    starts_on: new.starts_on,
    carried_in: 0,
  }

  _ = cycles.open(edit tx, admin.cycles(), program, first)
  issued = with_open_cycle(admin.certificates().read_only(), admin.cycles().read_only())
  Created(row.required(tx.find<Certificate>(issued, id)))
}
