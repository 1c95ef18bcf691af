// Staff ask who is nearing a deadline and still short, and by how much.
import json { Json }
import sql { Row }
import time { Date }
import server/db { Page, Tx }
import server/http { Staff }
import server/verbs { Verbs }
import ./access
import ./calendar
import ./cycles { Cycle }
import ./hours { Hours }
import ./inputs { Paging }
import ./standings

pub fn add_routes(edit router: http.Router<Text>) {
  router.query("GET /shortfalls", list_shortfalls)
}

// As long as the longest cycle.
type Days = Int where 0 <= it <= 36_600

data Window is http.Query { within_days: Days = 90, include_overdue: Bool = false }

data ShortCycle is Row { cycle: Cycle, holder_name: Text, certificate_number: Text }

data Shortfall is Json {
  holder_id: Int,
  holder_name: Text,
  certificate_id: Int,
  certificate_number: Text,
  cycle_id: Int,
  deadline: Date,
  days_left: Int,  // Negative if it's overdue.
  short_by: Hours,
  pending: Hours,
}

// The database picks out the cycles that are short, so that a page is full however few of them
// there are. Its test has to agree with `Ledger.standing`, which gives the numbers that are shown.
fn short_cycles(staff: Staff<Text>, window: Window, today: Date) -> sql.Rows<ShortCycle> {
  rows: sql.Rows<ShortCycle> = """
    select cycle.*, account.name as holder_name, certificate.number as certificate_number
    from {access.all_cycles(staff)}
    join {access.all_certificates(staff)} on certificate.id = cycle.certificate_id
    join {access.all_accounts(staff)} on account.id = cycle.holder_id
    where cycle.renewed_on is null
      and cycle.ends_on <= {today}::date + {window.within_days}::int
      and cycle.required_hours > cycle.carried_in + (
        select coalesce(sum(by_category.counted), 0) from (
          select least(sum(credited_hours), (cycle.category_caps ->> category)::numeric) as counted
          from {access.all_submissions(staff)}
          where cycle_id = cycle.id and status = 'credited'
          group by category) as by_category)
    """

  if window.include_overdue { rows } else { rows.where("ends_on >= {today}") }
}

// The nearest deadline comes first.
fn list_shortfalls(
  staff: Staff<Text>,
  edit tx: Tx,
  window: Window,
  paging: Paging,
) -> Page<Shortfall> {
  today = calendar.today()
  page = tx.page<ShortCycle>(short_cycles(staff, window, today), "ends_on, id", paging.page())
  progress = standings.progress_of_each(
    edit tx,
    access.all_submissions(staff),
    page.items.map(short => short.cycle),
  )

  var items = List<Shortfall>()
  for index, short in page.items {
    items.push(Shortfall {
      holder_id: short.cycle.holder_id,
      holder_name: short.holder_name,
      certificate_id: short.cycle.certificate_id,
      certificate_number: short.certificate_number,
      cycle_id: short.cycle.id,
      deadline: short.cycle.ends_on,
      days_left: time.days_between(today, short.cycle.ends_on),
      short_by: progress[index].ledger.standing().short_by,
      pending: progress[index].pending,
    })
  }

  Page { items, next: page.next }
}
