// Reviewers credit or reject submissions. A decision is final.
import error
import json { Json }
import server/db { Tx }
import server/http
import server/row
import server/verbs { Verbs }
import ./access { Reviewer }
import ./hours { Amount }
import ./submissions { CourseHours, Status, Submission }

pub fn add_routes(edit router: http.Router<Text>) {
  router.change("POST /submissions/:id/credit", credit)
  router.change("POST /submissions/:id/reject", reject)
}

type Note = Text where 1 <= it.char_count() <= 2000

// If `hours` is left out, all that were submitted are credited.
data Credit is Json { hours: CourseHours? = none, note: Note? = none }
data Rejection is Json { note: Note }

fn credit(reviewer: Reviewer, edit tx: Tx, id: Int, given: Credit) -> Submission {
  submitted = find_pending(edit tx, reviewer, id).hours
  credited = given.hours else submitted
  if credited > submitted {
    fail error.bad_request("That's more hours than were submitted.", code: "more_than_submitted")
  }

  decide(edit tx, reviewer, id, :credited, credited, given.note)
}

fn reject(reviewer: Reviewer, edit tx: Tx, id: Int, given: Rejection) -> Submission {
  _ = find_pending(edit tx, reviewer, id)
  decide(edit tx, reviewer, id, :rejected, none, given.note)
}

fn find_pending(edit tx: Tx, reviewer: Reviewer, id: Int) -> Submission {
  submission = error.found(tx.find<Submission>(reviewer.submissions(), id))
  submission.check_pending()
  submission
}

fn decide(
  edit tx: Tx,
  reviewer: Reviewer,
  id: Int,
  status: Status,
  credited: Amount?,
  note: Note?,
) -> Submission {
  row.required(tx.execute_one<Submission>("""
    update {reviewer.submissions()}
    set status = {status}, credited_hours = {credited}, note = {note},
      reviewer_id = {reviewer.id()}, decided_at = now()
    where id = {id} returning *
    """))
}
