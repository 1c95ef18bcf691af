// A certificate's renewal cycles. Each has its own copy of the program's rules.
import error
import format { Flat }
import json { Json }
import sql { Row }
import time { Date }
import server/db { Page, Tx }
import server/http { MaybeStaff }
import server/row
import server/row_ids { Id }
import server/verbs { Verbs }
import ./access { Cycles }
import ./calendar
import ./hours { Amount, ExtraHours }
import ./inputs { OnlyKnown, Paging }
import ./programs { Program, Rules }
import ./timeouts

pub fn add_routes(edit router: http.Router<Text>) {
  router.with(timeouts.for_listing_notes, group => group.read("GET /cycles", list_cycles))
  router.read("GET /cycles/:id", show_cycle)
}

pub data Cycle is Row {
  id: Id<Cycles>,
  certificate_id: Int,
  holder_id: Int,
  number: Int,  // A certificate's first cycle is 1.
  starts_on: Date,
  ends_on: Date,
  rules: Rules,
  carried_in: Amount,
  renewed_on: Date?,
  carried_out: Amount?,
  extensions: json.AsText<List<Extension>>,  // The oldest is first.
}

pub Cycle is Json { writes_null = true }
pub Cycle is row_ids.Searchable { skip rules, extensions }

// An administrator's grant of more time. The latest takes the place of those before it.
pub data Extension is Json {
  until: Date,
  extra_hours: ExtraHours,
  administrator_id: Int,
  granted_at: Moment,
  note: Text,
}

pub fn Cycle.deadline(self) -> Date {
  spec granted = @extensions.value
  claim result == if granted.size == 0 { @ends_on } else { granted[granted.size - 1].until }

  @extensions.value.last()?.until else @ends_on
}

// The same, for a statement that calls its row `cycle`. It's what `open_cycle_by_extended_deadline`
// indexes.
pub const deadline_column: Sql = "coalesce(cycle.extended_until, cycle.ends_on)"

pub fn Cycle.extra_hours(self) -> ExtraHours {
  spec granted = @extensions.value
  claim result.units
    == if granted.size == 0 { 0 } else { granted[granted.size - 1].extra_hours.units }

  @extensions.value.last()?.extra_hours else 0
}

// Returns none if the category has no cap.
pub fn Cycle.cap(self, category: Str) -> Amount? {
  claim @rules.category_caps.value.get(category) == some(result)

  @rules.category_caps.value.get(category)
    else panic("a submission is in one of its cycle's categories")
}

pub data CycleView is Json { cycle: Flat<Cycle>, deadline: Date }

pub fn Cycle.view(self) -> CycleView { CycleView { cycle: Flat(self), deadline: @deadline() } }

pub fn Cycle.check_open(self) {
  if @renewed_on is not none {
    fail error.conflict("That cycle has been renewed.", code: "already_renewed")
  }
}

data Filter is http.Query { certificate_id: Int? = none }

fn list_cycles(
  user: MaybeStaff<Text>,
  _: OnlyKnown<Filter>,
  filter: Filter,
  paging: Paging,
) -> Page<CycleView> {
  var rows = access.visible_cycles(user)
  if filter.certificate_id is some(id) { rows = rows.where("certificate_id = {id}") }
  page = db.page<Cycle>(rows, "id", paging.page())
  Page { items: page.items.map(cycle => cycle.view()), next: page.next }
}

fn show_cycle(user: MaybeStaff<Text>, id: Int) -> CycleView {
  error.found(db.find<Cycle>(access.visible_cycles(user), id)).view()
}

pub data Opening {
  certificate_id: Int,
  holder_id: Int,
  number: Int,
  starts_on: Date,
  carried_in: Amount,
}

// Adds a cycle, under the program's rules as they are now.
pub fn open(
  edit tx: Tx,
  rows: sql.Writable<Cycles, sql.Everyone>,
  program: Program,
  new: Opening,
) -> Cycle {
  claim before insert(_, _, opening, last_day, rules) {
    opening == new
      and identical(rules, program.rules)
      and some(last_day) == calendar.last_day(new.starts_on, program.cycle_months)
  }

  claim if succeeds { insert returned _ }

  ends_on = calendar.last_day(new.starts_on, program.cycle_months)
    else fail error.bad_request("The cycle would end after the year 9999.")

  insert(edit tx, rows, new, ends_on, program.rules)
}

fn insert(
  edit tx: Tx,
  rows: sql.Writable<Cycles, sql.Everyone>,
  new: Opening,
  ends_on: Date,
  rules: Rules,
) -> Cycle {
  row.required(tx.execute_one<Cycle>("""
    insert into {rows} (certificate_id, holder_id, number, starts_on, ends_on, carried_in,
      required_hours, carryover_limit, category_caps)
    values ({new.certificate_id}, {new.holder_id}, {new.number}, {new.starts_on}, {ends_on},
      {new.carried_in}, {rules.required_hours}, {rules.carryover_limit}, {rules.category_caps})
    returning *
    """))
}
