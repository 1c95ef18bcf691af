// Staff ask who is nearing a deadline. Each such cycle is either short, or only has to be renewed.
import format { Flat }
import json { Json }
import sql { Row }
import time { Date }
import server/db { Page, Tx }
import server/http { Staff }
import server/verbs { Verbs }
import ./access
import ./calendar
import ./cycles { Cycle }
import ./hours { Hours }
import ./inputs { OnlyKnown, Paging }
import ./standings
import ./timeouts

pub fn add_routes(edit router: http.Router<Text>) {
  router.with(timeouts.for_listing_notes, group => {
    group.query("GET /shortfalls", list_shortfalls)
    group.query("GET /unrenewed", list_unrenewed)
  })
}

// As long as the longest cycle.
type Days = Int where 0 <= it <= 36_600

data Window is http.Query { within_days: Days = 90 }
data ShortfallFilter is http.Query { window: Flat<Window>, include_overdue: Bool = false }

type Listing = short | not_short

data DueCycle is Row { cycle: Cycle, deadline: Date, holder_name: Text, certificate_number: Text }

data Entry is Json {
  holder_id: Int,
  holder_name: Text,
  certificate_id: Int,
  certificate_number: Text,
  cycle_id: Int,
  deadline: Date,
  days_left: Int,  // Negative if it's overdue.
  short_by: Hours,
  pending: Hours,
}

fn list_shortfalls(
  staff: Staff<Text>,
  edit tx: Tx,
  _: OnlyKnown<ShortfallFilter>,
  filter: ShortfallFilter,
  paging: Paging,
) -> Page<Entry> {
  today = calendar.today()
  var rows = due_cycles(staff, :short, filter.window.value, today)
  if not filter.include_overdue { rows = rows.where("deadline >= {today}") }
  page_of(staff, edit tx, rows, today, paging)
}

fn list_unrenewed(
  staff: Staff<Text>,
  edit tx: Tx,
  _: OnlyKnown<Window>,
  window: Window,
  paging: Paging,
) -> Page<Entry> {
  today = calendar.today()
  page_of(staff, edit tx, due_cycles(staff, :not_short, window, today), today, paging)
}

// The database picks out a list's cycles, so that a page is full however few of them there are. The
// two lists differ only in the comparison, so each cycle is on exactly one. That has to agree with
// `Ledger.standing`, which gives the numbers that are shown.
fn due_cycles(
  staff: Staff<Text>,
  listing: Listing,
  window: Window,
  today: Date,
) -> sql.Rows<DueCycle> {
  comparison: sql.Fragment<Listing> = if listing == :short { ">" } else { "<=" }
  """
    select cycle.*, {cycles.deadline_column} as deadline,
      account.name as holder_name, certificate.number as certificate_number
    from {access.all_cycles(staff)}
    join {access.all_certificates(staff)} on certificate.id = cycle.certificate_id
    join {access.all_accounts(staff)} on account.id = cycle.holder_id
    where cycle.renewed_on is null
      and {cycles.deadline_column} <= {today}::date + {window.within_days}::int
      and cycle.required_hours + cycle.extra_hours {comparison} cycle.carried_in + (
        select coalesce(sum(by_category.counted), 0) from (
          select least(sum(credited_hours), (cycle.category_caps ->> category)::numeric) as counted
          from {access.all_submissions(staff)}
          where cycle_id = cycle.id and status = 'credited'
          group by category) as by_category)
    """
}

// The nearest deadline comes first.
fn page_of(
  staff: Staff<Text>,
  edit tx: Tx,
  rows: sql.Rows<DueCycle>,
  today: Date,
  paging: Paging,
) -> Page<Entry> {
  page = tx.page<DueCycle>(rows, "deadline, id", paging.page())
  progress = standings.progress_of_each(
    edit tx,
    access.all_submissions(staff),
    page.items.map(due => due.cycle),
  )

  var items = List<Entry>()
  for index, due in page.items {
    items.push(Entry {
      holder_id: due.cycle.holder_id,
      holder_name: due.holder_name,
      certificate_id: due.cycle.certificate_id,
      certificate_number: due.certificate_number,
      cycle_id: due.cycle.id.value,
      deadline: due.deadline,
      days_left: time.days_between(today, due.deadline),
      short_by: progress[index].ledger.standing().short_by,
      pending: progress[index].pending,
    })
  }

  Page { items, next: page.next }
}
