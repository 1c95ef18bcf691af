// An administrator gives an open cycle more time. Its `ends_on` stays, so later cycles keep their
// dates.
import error
import json { Json }
import time { Date }
import server/db { Tx }
import server/http
import server/row
import server/verbs { Verbs }
import ./access { Administrator }
import ./cycles { Cycle, CycleView }
import ./hours { ExtraHours }
import ./inputs { Note }

pub fn add_routes(edit router: http.Router<Text>) {
  router.change("POST /cycles/:id/extend", extend)
}

const max_days = 365
const max_extensions = 20

// If `extra_hours` is left out, they stay as they were.
data NewExtension is Json { until: Date, extra_hours: ExtraHours? = none, note: Note }

fn check_extendable(cycle: Cycle, until: Date) {
  claim succeeds
    == (cycle.renewed_on is none
      and cycle.ends_on < until
      and cycle.deadline() <= until
      and time.days_between(cycle.ends_on, until) <= 365
      and cycle.extensions.value.size < 20)

  cycle.check_open()

  // The same deadline may be given again, to put its extra hours right.
  if until <= cycle.ends_on or until < cycle.deadline() {
    fail error.bad_request(
      "That has to be after the cycle's last day, and not before its deadline.",
      code: "not_later",
    )
  }

  if time.days_between(cycle.ends_on, until) > max_days {
    fail error.bad_request(
      "A cycle can be extended up to {max_days} days past its last day.",
      code: "too_long",
    )
  }

  if cycle.extensions.value.size >= max_extensions {
    fail error.conflict(
      "A cycle can have {max_extensions} extensions.",
      code: "too_many_extensions",
    )
  }
}

// This and a renewal both read and write the cycle's row. So if they overlap, one is run again.
fn extend(admin: Administrator, edit tx: Tx, id: Int, given: NewExtension) -> CycleView {
  // Whatever is saved, no renewed cycle is changed, and nobody loses a day.
  claim before save_extension(_, _, extended, until, _, _) {
    extended.renewed_on is none and until >= extended.deadline() and until == given.until
  }

  // Nobody is given extra hours, or let off them, unless the administrator asked for that.
  claim before save_extension(_, _, extended, _, extra_hours, _) {
    given.extra_hours == some(extra_hours)
      or (given.extra_hours is none and extra_hours == extended.extra_hours())
  }

  cycle = error.found(tx.find<Cycle>(admin.cycles(), id))
  check_extendable(cycle, given.until)
  extra = given.extra_hours else cycle.extra_hours()
  save_extension(edit tx, admin, cycle, given.until, extra, given.note).view()
}

fn save_extension(
  edit tx: Tx,
  admin: Administrator,
  cycle: Cycle,
  until: Date,
  extra_hours: ExtraHours,
  note: Note,
) -> Cycle {
  row.required(tx.execute_one<Cycle>("""
    update {admin.cycles()}
    set extended_until = {until}, extra_hours = {extra_hours}, extender_id = {admin.id()},
      extensions = extensions || jsonb_build_object(
        'until', {until}::date, 'extra_hours', {extra_hours}::numeric,
        'administrator_id', {admin.id()}::bigint, 'granted_at', now(), 'note', {note}::text)
    where id = {cycle.id} returning *
    """))
}
