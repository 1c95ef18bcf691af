// Where a cycle stands, worked out from its submissions each time that it's asked for.
import error
import format { Flat }
import json { Json }
import sql { Row }
import server/db { Tx }
import server/http { MaybeStaff }
import server/verbs { Verbs }
import ./access { Submissions }
import ./cycles { Cycle }
import ./hours { Amount, CategoryHours, Hours, Ledger, Standing, Total }

pub fn add_routes(edit router: http.Router<Text>) {
  router.query("GET /cycles/:id/standing", show_standing)
}

// A cycle's credited hours, and those that are still waiting for review.
pub data Progress { ledger: Ledger, pending: Hours }

data Tally is Row { cycle_id: Int, category: Text, approved: Total, pending: Total }

// Returns the progress of each of the cycles, in order.
pub fn progress_of_each(
  edit tx: Tx,
  submissions: sql.Rows<Submissions>,
  wanted: [Cycle],
) -> List<Progress> {
  tallies = tx.all<Tally>("""
    select cycle_id, category, coalesce(sum(credited_hours), 0) as approved,
      coalesce(sum(hours) filter (where status = 'pending'), 0) as pending
    from {submissions}
    where cycle_id = any({wanted.map(cycle => cycle.id)}) and status <> 'rejected'
    group by cycle_id, category order by category
    """)

  wanted.map(cycle => progress_from(cycle, tallies.filter(tally => tally.cycle_id == cycle.id)))
}

pub fn progress(edit tx: Tx, submissions: sql.Rows<Submissions>, cycle: Cycle) -> Progress {
  progress_of_each(edit tx, submissions, [cycle])[0]
}

fn progress_from(cycle: Cycle, tallies: [Tally]) -> Progress {
  categories = tallies.map(tally => CategoryHours {
    category: tally.category,
    approved: tally.approved,
    cap: cycle.rules.category_caps.value.get(tally.category)
      else panic("a submission is in one of its cycle's categories"),
  })

  Progress {
    ledger: Ledger {
      required: cycle.rules.required_hours,
      carryover_limit: cycle.rules.carryover_limit,
      carried_in: cycle.carried_in,
      categories,
    },
    pending: tallies.sum(tally => tally.pending),
  }
}

data CategoryView { category: Text, approved: Hours, cap: Amount?, counted: Hours }
CategoryView is Json { writes_null = true }

data StandingView is Json {
  required: Amount,
  carried_in: Amount,
  standing: Flat<Standing>,
  pending: Hours,
  categories: List<CategoryView>,
}

fn show_standing(user: MaybeStaff<Text>, edit tx: Tx, id: Int) -> StandingView {
  cycle = error.found(tx.find<Cycle>(access.visible_cycles(user), id))
  Progress { ledger, pending } = progress(edit tx, access.visible_submissions(user), cycle)

  StandingView {
    required: ledger.required,
    carried_in: ledger.carried_in,
    standing: Flat(ledger.standing()),
    pending,
    categories: ledger.categories.map(each => CategoryView {
      category: each.category,
      approved: each.approved,
      cap: each.cap,
      counted: each.counted(),
    }),
  }
}
