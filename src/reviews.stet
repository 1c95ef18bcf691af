// Reviewers credit or reject submissions. A decision is final.
import error
import json { Json }
import server/db { Tx }
import server/http
import server/row
import server/verbs { Verbs }
import ./access { Reviewer }
import ./courses
import ./hours { Amount }
import ./submissions { CourseHours, Status, Submission }

pub fn add_routes(edit router: http.Router<Text>) {
  router.with(
    submissions.compares_courses,
    group => group.change("POST /submissions/:id/credit", credit),
  )
  router.change("POST /submissions/:id/reject", reject)
}

type Note = Text where 1 <= it.char_count() <= 2000

// If `hours` is left out, all that were submitted are credited.
data Credit is Json { hours: CourseHours? = none, note: Note? = none }
data Rejection is Json { note: Note }

fn credit(reviewer: Reviewer, edit tx: Tx, id: Int, given: Credit) -> Submission {
  submission = find_pending(edit tx, reviewer, id)
  credited = given.hours else submission.hours
  if credited > submission.hours {
    fail error.bad_request("That's more hours than were submitted.", code: "more_than_submitted")
  }

  refuse_if_already_credited(edit tx, reviewer, submission)
  decide(edit tx, reviewer, id, :credited, credited, given.note)
}

// An older version of the key may have let a second spelling of a course be submitted.
fn refuse_if_already_credited(edit tx: Tx, reviewer: Reviewer, submission: Submission) {
  credited = reviewer.submissions()
    .read_only()
    .where("holder_id = {submission.holder_id} and status = 'credited'")
  course_key = courses.key(submission.provider, submission.course_code)
  if submissions.has_course(edit tx, credited, course_key) {
    fail error.conflict("That course is already credited.", code: "duplicate_course")
  }
}

fn reject(reviewer: Reviewer, edit tx: Tx, id: Int, given: Rejection) -> Submission {
  _ = find_pending(edit tx, reviewer, id)
  decide(edit tx, reviewer, id, :rejected, none, given.note)
}

fn find_pending(edit tx: Tx, reviewer: Reviewer, id: Int) -> Submission {
  submission = error.found(tx.find<Submission>(reviewer.submissions(), id))
  submission.check_pending()
  submission
}

fn decide(
  edit tx: Tx,
  reviewer: Reviewer,
  id: Int,
  status: Status,
  credited: Amount?,
  note: Note?,
) -> Submission {
  row.required(tx.execute_one<Submission>("""
    update {reviewer.submissions()}
    set status = {status}, credited_hours = {credited}, note = {note},
      reviewer_id = {reviewer.id()}, decided_at = now()
    where id = {id} returning *
    """))
}
