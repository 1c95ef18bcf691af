// Reviewers credit or reject submissions. A decision is final, except that a credit can be
// corrected until its cycle is renewed.
import error
import json { Json }
import server/db { Tx }
import server/http
import server/row
import server/verbs { Verbs }
import ./access { Reviewer }
import ./courses
import ./cycles { Cycle }
import ./hours { Amount }
import ./inputs { Note }
import ./standings
import ./submissions { CourseHours, Status, Submission }
import ./timeouts

pub fn add_routes(edit router: http.Router<Text>) {
  router.with(timeouts.for_comparing_courses, group => {
    group.change("POST /submissions/:id/credit", credit)
    group.change("POST /submissions/:id/correct", correct)
  })

  router.change("POST /submissions/:id/reject", reject)
}

const max_corrections = 20

// If `hours` is left out, all that were submitted are credited.
data Credit is Json { hours: CourseHours? = none, note: Note? = none }
data Rejection is Json { note: Note }

// With 0 hours, this cancels the credit.
data NewCorrection is Json { hours: Amount, note: Note }

fn credit(reviewer: Reviewer, edit tx: Tx, id: Int, given: Credit) -> Submission {
  submission = find_pending(edit tx, reviewer, id)
  credited = given.hours else submission.hours
  check_was_submitted(submission, credited)
  courses.check_crediting(edit tx, reviewer, submission)

  if submission.is_make_up {
    cycle = row.required(tx.find<Cycle>(reviewer.cycles(), submission.cycle_id))
    standings.progress(edit tx, reviewer.submissions().read_only(), cycle)
      .check_make_up(submission.category)
  }

  decide(edit tx, reviewer, id, :credited, credited, given.note)
}

fn check_was_submitted(submission: Submission, credited: Amount) {
  if credited > submission.hours {
    fail error.bad_request("That's more hours than were submitted.", code: "more_than_submitted")
  }
}

fn reject(reviewer: Reviewer, edit tx: Tx, id: Int, given: Rejection) -> Submission {
  _ = find_pending(edit tx, reviewer, id)
  decide(edit tx, reviewer, id, :rejected, none, given.note)
}

fn find_pending(edit tx: Tx, reviewer: Reviewer, id: Int) -> Submission {
  submission = error.found(tx.find<Submission>(reviewer.submissions(), id))
  submission.check_pending()
  submission
}

fn decide(
  edit tx: Tx,
  reviewer: Reviewer,
  id: Int,
  status: Status,
  credited: Amount?,
  note: Note?,
) -> Submission {
  row.required(tx.execute_one<Submission>("""
    update {reviewer.submissions()}
    set status = {status}, credited_hours = {credited}, note = {note},
      reviewer_id = {reviewer.id()}, decided_at = now()
    where id = {id} returning *
    """))
}

// Returns the hours that the submission has now, or fails if they can't be corrected to `wanted`.
fn check_correctable(submission: Submission, cycle: Cycle, wanted: Amount) -> Amount {
  claim succeeds
    == (submission.credited_hours is some(had)
      and cycle.renewed_on is none
      and wanted <= submission.hours
      and wanted != had
      and submission.corrections.value.size < 20)
  claim if succeeds { submission.credited_hours == some(result) }

  credited = submission.credited_hours
    else fail error.conflict("That submission isn't credited.", code: "not_credited")
  cycle.check_open()
  check_was_submitted(submission, wanted)

  if wanted == credited {
    fail error.conflict("That submission already has those hours.", code: "unchanged")
  }

  if submission.corrections.value.size >= max_corrections {
    fail error.conflict(
      "A submission can have {max_corrections} corrections.",
      code: "too_many_corrections",
    )
  }

  credited
}

// This reads the cycle, and a renewal reads its submissions. So if they overlap, one is run again.
fn correct(reviewer: Reviewer, edit tx: Tx, id: Int, given: NewCorrection) -> Submission {
  // Whatever is saved, no renewed cycle loses or gains an hour, and nobody gets more than they
  // sent.
  claim before save_correction(_, _, _, saved) {
    any check_correctable(found, its_cycle, _) returned _ {
      its_cycle.renewed_on is none and saved.hours <= found.hours and saved.hours == given.hours
    }
  }

  submission = error.found(tx.find<Submission>(reviewer.submissions(), id))
  cycle = row.required(tx.find<Cycle>(reviewer.cycles(), submission.cycle_id))
  credited = check_correctable(submission, cycle, given.hours)

  if given.hours > credited { courses.check_crediting(edit tx, reviewer, submission) }
  save_correction(edit tx, reviewer, id, given)
}

fn save_correction(edit tx: Tx, reviewer: Reviewer, id: Int, given: NewCorrection) -> Submission {
  status: Status = if given.hours == 0 { :rejected } else { :credited }
  row.required(tx.execute_one<Submission>("""
    update {reviewer.submissions()}
    set status = {status}, credited_hours = nullif({given.hours}::numeric, 0),
      corrector_id = {reviewer.id()},
      corrections = corrections || jsonb_build_object(
        'from', submission.credited_hours, 'to', {given.hours}::numeric,
        'reviewer_id', {reviewer.id()}::bigint, 'corrected_at', now(), 'note', {given.note}::text)
    where id = {id} returning *
    """))
}
