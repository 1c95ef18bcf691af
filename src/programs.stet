// A program is a kind of certificate, with the rules for renewing it. Administrators set those.
import error
import json { Json }
import sql { Row }
import server/db { Page, Tx }
import server/http { Created, SignedIn }
import server/row_ids { Id }
import server/verbs { Verbs }
import ./access { Administrator, Programs }
import ./calendar { CycleMonths }
import ./hours { Amount }
import ./inputs { Name, NoFilter, OnlyKnown, Paging }
import ./timeouts

pub fn add_routes(edit router: http.Router<Text>) {
  router.read("GET /programs", list_programs)
  router.read("GET /programs/:id", show_program)
  router.change("POST /programs", add_program)
  router.with(
    timeouts.for_changing_rules,
    group => group.change("PUT /programs/:id", change_program),
  )
}

// A category has one spelling, so that another can't be used to get around its cap.
pub type Category = Text
  where 1 <= it.size <= 40 and it.bytes.all(b => b is 'a'..='z' | '0'..='9' | '_'),
    "must have 1 to 40 lower-case letters, digits and underscores"

// Every category that's accepted, with its cap, or none if it has no cap.
pub type CategoryCaps = Map<Category, Amount?>
  where 1 <= it.size <= 100, "must list 1 to 100 categories"

pub data Rules is Json, Row {
  required_hours: Amount,
  carryover_limit: Amount,
  category_caps: json.AsText<CategoryCaps>,
}

pub data Program is Json, Row {
  id: Id<Programs>,
  name: Text,
  cycle_months: CycleMonths,
  rules: Rules,
}

Program is row_ids.Searchable { skip rules }

fn list_programs(_: SignedIn<Text>, _: OnlyKnown<NoFilter>, paging: Paging) -> Page<Program> {
  db.page<Program>(access.programs(), "id", paging.page())
}

fn show_program(_: SignedIn<Text>, id: Int) -> Program {
  error.found(db.find<Program>(access.programs(), id))
}

data NewProgram is Json { name: Name, cycle_months: CycleMonths, rules: Rules }

fn add_program(admin: Administrator, edit tx: Tx, new: NewProgram) -> Created<Program> {
  Created(
    tx.execute_one<Program>("""
      insert into {admin.programs()} (name, cycle_months, required_hours, carryover_limit, category_caps)
      values ({new.name}, {new.cycle_months}, {new.rules.required_hours}, {new.rules.carryover_limit},
        {new.rules.category_caps})
      on conflict (name) do nothing returning *
      """)
      else fail error.conflict("Another program has that name.", code: "name_taken")
  )
}

// New rules are for the cycles that open later, unless the administrator asks for more.
data ProgramChange is Json {
  cycle_months: CycleMonths,
  rules: Rules,
  apply_to_current_cycles: Bool = false,
}

fn change_program(admin: Administrator, edit tx: Tx, id: Int, change: ProgramChange) -> Program {
  rules = change.rules
  program = error.found(tx.execute_one<Program>("""
    update {admin.programs()}
    set cycle_months = {change.cycle_months}, required_hours = {rules.required_hours},
      carryover_limit = {rules.carryover_limit}, category_caps = {rules.category_caps}
    where id = {id} returning *
    """))

  if change.apply_to_current_cycles { apply_to_current_cycles(admin, edit tx, id, rules) }
  program
}

// A cycle whose `ends_on` has passed is left alone, since its holder can take no more courses for
// it, or is catching up under an extension.
fn apply_to_current_cycles(admin: Administrator, edit tx: Tx, program_id: Int, rules: Rules) {
  current = admin.cycles().where("""
    renewed_on is null and ends_on >= {calendar.today()}
    and certificate_id in (
      select certificate.id from {admin.certificates()} where certificate.program_id = {program_id})
    """)

  stranded = tx.one<Int>("""
    select submission.id from {admin.submissions()} join {current} on cycle.id = submission.cycle_id
    where status <> 'rejected' and category <> all({rules.category_caps.value.keys()}::text[])
    limit 1
    """)

  if stranded is some(id) {
    fail error.conflict(
      "Submission {id} is in a category that the new rules leave out.",
      code: "category_in_use",
    )
  }

  tx.execute("""
    update {current}
    set required_hours = {rules.required_hours}, carryover_limit = {rules.carryover_limit},
      category_caps = {rules.category_caps}
    """)
}
