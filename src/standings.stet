// Where a cycle stands, worked out from its submissions each time that it's asked for.
import error
import format { Flat }
import json { Json }
import sql { Row }
import server/db { Tx }
import server/http { MaybeStaff }
import server/verbs { Verbs }
import ./access { Submissions }
import ./cycles { Cycle }
import ./hours { Amount, CategoryHours, Hours, Ledger, Standing, Total }

pub fn add_routes(edit router: http.Router<Text>) {
  router.query("GET /cycles/:id/standing", show_standing)
}

// A cycle, with its credited hours and those that are still waiting for review.
pub type Progress {
  pub readonly cycle: Cycle,
  pub readonly ledger: Ledger,
  pub readonly pending: Hours,
}
  // Hours are only ever judged by their own cycle's rules, extra hours and carried hours.
  claim @ledger.required == @cycle.rules.required_hours + @cycle.extra_hours()
  claim @ledger.carryover_limit == @cycle.rules.carryover_limit
  claim @ledger.carried_in == @cycle.carried_in
  claim every each in @ledger.categories {
    @cycle.rules.category_caps.value.get(each.category) == some(each.cap)
  }

data Tally is Row { cycle_id: Int, category: Text, approved: Total, make_up: Total, pending: Total }

// Returns the progress of each of the cycles, in order.
pub fn progress_of_each(
  edit tx: Tx,
  submissions: sql.Rows<Submissions>,
  wanted: [Cycle],
) -> List<Progress> {
  claim if succeeds {
    result.size == wanted.size
      and every index, cycle in wanted { identical(result[index].cycle, cycle) }
  }

  tallies = tx.all<Tally>("""
    select cycle_id, category, coalesce(sum(credited_hours), 0) as approved,
      coalesce(sum(credited_hours) filter (where is_make_up), 0) as make_up,
      coalesce(sum(hours) filter (where status = 'pending'), 0) as pending
    from {submissions}
    where cycle_id = any({wanted.map(cycle => cycle.id)}) and status <> 'rejected'
    group by cycle_id, category order by category
    """)

  wanted.map(cycle => progress_from(cycle, tallies))
}

pub fn progress(edit tx: Tx, submissions: sql.Rows<Submissions>, cycle: Cycle) -> Progress {
  claim if succeeds { identical(result.cycle, cycle) }

  progress_of_each(edit tx, submissions, [cycle])[0]
}

// A make-up that adds no hours would be used up for nothing, when it could count in the next cycle.
pub fn Progress.check_make_up(self, category: Str) {
  spec caps = @cycle.rules.category_caps.value
  spec tallied = @ledger.categories.filter(each => each.category == category)
  claim succeeds
    == (hours.within_caps(@ledger) + @cycle.carried_in.units
        < @cycle.rules.required_hours.units + @cycle.extra_hours().units
      and not (caps.get(category) is some(some(most))
        and tallied.sum(each => each.approved) >= most))

  // Even the shortest make-up that passes adds to the hours that count.
  claim if succeeds {
    caps.get(category) != some(some(0)) and every each in tallied {
      CategoryHours { ..each, approved: each.approved + 0.01 }.counted() > each.counted()
    }
  }

  if @ledger.standing().short_by == 0 {
    fail error.conflict("That cycle isn't short, so it takes no make-up.", code: "not_short")
  }

  credited: Hours =
    @ledger.categories.filter(each => each.category == category).sum(each => each.approved)
  if @cycle.cap(category) is some(cap) and credited >= cap {
    fail error.conflict(
      "That category is at its cap, so it takes no make-up.",
      code: "category_full",
    )
  }
}

fn progress_from(cycle: Cycle, tallies: [Tally]) -> Progress {
  // Each of the cycle's own tallies counts once, in its category, and no other cycle's does.
  spec its_own = tallies.filter(tally => tally.cycle_id == cycle.id.value)
  claim identical(result.cycle, cycle)
  claim result.pending == its_own.sum(tally => tally.pending)
  claim result.ledger.categories.size == its_own.size
  claim every index, each in result.ledger.categories {
    each.category == its_own[index].category
      and each.approved == its_own[index].approved
      and each.make_up == its_own[index].make_up
  }

  own = tallies.filter(tally => tally.cycle_id == cycle.id.value)
  categories = own.map(tally => CategoryHours {
    category: tally.category,
    approved: tally.approved,
    make_up: tally.make_up,
    cap: cycle.cap(tally.category),
  })

  Progress {
    cycle,
    ledger: Ledger {
      required: cycle.rules.required_hours + cycle.extra_hours(),
      carryover_limit: cycle.rules.carryover_limit,
      carried_in: cycle.carried_in,
      categories,
    },
    pending: own.sum(tally => tally.pending),
  }
}

data CategoryView { category: Text, approved: Hours, cap: Amount?, counted: Hours }
CategoryView is Json { writes_null = true }

data StandingView is Json {
  required: Total,
  carried_in: Amount,
  standing: Flat<Standing>,
  pending: Hours,
  categories: List<CategoryView>,
}

fn show_standing(user: MaybeStaff<Text>, edit tx: Tx, id: Int) -> StandingView {
  claim if succeeds {
    any progress(_, _, _) returned found { identical(result, found.view()) }
  }

  cycle = error.found(tx.find<Cycle>(access.visible_cycles(user), id))
  progress(edit tx, access.visible_submissions(user), cycle).view()
}

fn Progress.view(self) -> StandingView {
  claim result.required == @cycle.rules.required_hours + @cycle.extra_hours()
  claim result.carried_in == @cycle.carried_in
  claim result.standing.value == @ledger.standing() and result.pending == @pending
  claim result.categories.size == @ledger.categories.size
  claim every index, shown in result.categories {
    each = @ledger.categories[index]
    (shown.category, shown.approved, shown.cap, shown.counted)
      == (each.category, each.approved, each.cap, each.counted())
  }

  StandingView {
    required: @ledger.required,
    carried_in: @ledger.carried_in,
    standing: Flat(@ledger.standing()),
    pending: @pending,
    categories: @ledger.categories.map(each => CategoryView {
      category: each.category,
      approved: each.approved,
      cap: each.cap,
      counted: each.counted(),
    }),
  }
}
