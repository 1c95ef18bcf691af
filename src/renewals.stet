// A renewal closes a cycle, and opens the next with the hours that carry over.
import error
import json { Json }
import time { Date }
import server/db { Tx }
import server/http { Created }
import server/row
import server/verbs { Verbs }
import ./access { Renewer }
import ./calendar
import ./courses
import ./cycles { Cycle, CycleView, Opening }
import ./hours { Amount }
import ./programs { Program }
import ./standings { Progress }
import ./timeouts

pub fn add_routes(edit router: http.Router<Text>) {
  // This names the cycle and not the certificate, so a request that's sent twice can't renew twice.
  router.with(
    timeouts.for_comparing_courses,
    group => group.change("POST /cycles/:id/renew", renew),
  )
}

// Returns the hours that carry over, or fails if the cycle can't be renewed today.
fn approve(progress: Progress, today: Date) -> Amount {
  spec judged = progress.cycle
  spec ledger = progress.ledger
  claim succeeds
    == (judged.renewed_on is none
      and judged.starts_on <= today
      and progress.pending == 0
      and hours.within_caps(ledger) + judged.carried_in.units
        >= judged.rules.required_hours.units + judged.extra_hours().units)
  claim if succeeds { result == ledger.standing().carryover }
  claim if succeeds {
    result.units <= hours.on_time_within_caps(ledger) and result <= judged.rules.carryover_limit
  }

  progress.cycle.check_open()

  // Otherwise someone who renewed early could renew again at once, on carried hours alone.
  if today < progress.cycle.starts_on {
    fail error.conflict("That cycle hasn't begun.", code: "not_begun")
  }

  // Their hours would be stranded in a closed cycle.
  if progress.pending != 0 {
    fail error.conflict("Some submissions are waiting for review.", code: "review_pending")
  }

  standing = progress.ledger.standing()
  if standing.short_by > 0 {
    fail error.conflict("The cycle is {standing.short_by} hours short.", code: "hours_short")
  }

  standing.carryover
}

data Renewal is Json { renewed: CycleView, next: CycleView }

fn renew(renewer: Renewer, edit tx: Tx, id: Int) -> Created<Renewal> {
  // The cycle that's closed is the one that was approved today, with the approved carryover.
  claim before close(_, _, closed, day, carried_out) {
    calendar.today returned day and any approve(judged, on) returned approved {
      identical(judged.cycle, closed) and on == day and carried_out == approved
    }
  }

  claim before close(_, _, closed, _, _) {
    courses.check_credited_once(closed.id.value, _) returned _
  }

  // The next is the same certificate's, and no day is in both or in neither.
  claim before cycles.open(_, _, _, opening) {
    any close(_, _, closed, _, carried_out) returned _ {
      opening.carried_in == carried_out
        and opening.certificate_id == closed.certificate_id
        and opening.holder_id == closed.holder_id
        and opening.number == closed.number + 1
        and time.days_between(closed.ends_on, opening.starts_on) == 1
    }
  }

  claim if succeeds { cycles.open returned _ }

  rows = renewer.cycles()
  cycle = error.found(tx.find<Cycle>(rows, id))
  today = calendar.today()
  visible = access.visible_submissions(renewer.user)
  carryover = approve(standings.progress(edit tx, visible, cycle), today)
  courses.check_renewing(edit tx, visible, cycle)
  renewed = close(edit tx, renewer, cycle, today, carryover)

  program = row.required(tx.one<Program>("""
    select program.* from {access.programs()}
    join {access.visible_certificates(renewer.user)} on certificate.program_id = program.id
    where certificate.id = {cycle.certificate_id}
    """))

  next = cycles.open(edit tx, rows, program, Opening {
    certificate_id: cycle.certificate_id,
    holder_id: cycle.holder_id,
    number: cycle.number + 1,
    starts_on: cycle.ends_on.plus_days(1)
      else panic("a cycle that has begun ends before the year 9999 does"),
    carried_in: carryover,
  })

  Created(Renewal { renewed: renewed.view(), next: next.view() })
}

fn close(edit tx: Tx, renewer: Renewer, cycle: Cycle, today: Date, carryover: Amount) -> Cycle {
  row.required(tx.execute_one<Cycle>("""
    update {renewer.cycles()} set renewed_on = {today}, carried_out = {carryover}
    where id = {cycle.id} returning *
    """))
}
