// Professionals submit their courses' hours, and may withdraw one until it's decided.
import error
import json { Json }
import sql { Row }
import time { Date }
import server/db { Page, Tx }
import server/http { Created, MaybeStaff, SignedIn }
import server/row
import server/row_ids { Id }
import server/verbs { Verbs }
import ./access { Submissions }
import ./calendar
import ./courses
import ./cycles { Cycle }
import ./hours { Amount, Hours }
import ./inputs { Name, OnlyKnown, Paging }
import ./programs { Category }
import ./standings
import ./timeouts

pub fn add_routes(edit router: http.Router<Text>) {
  router.with(timeouts.for_listing_notes, group => group.read("GET /submissions", list_submissions))
  router.read("GET /submissions/:id", show_submission)
  router.with(
    timeouts.for_comparing_courses,
    group => group.change("POST /cycles/:id/submissions", submit),
  )
  router.change("DELETE /submissions/:id", withdraw)
}

const max_per_cycle = 1000

pub type Status = pending | credited | rejected
pub Status is Json
pub Status is Row

pub data Submission is Row {
  id: Id<Submissions>,
  cycle_id: Int,
  holder_id: Int,
  provider: Text,
  course_code: Text,
  category: Text,
  hours: Amount,
  completed_on: Date,
  is_make_up: Bool,  // It was completed after its cycle's `ends_on`, under an extension.
  submitted_at: Moment,
  status: Status,

  // These are set by the reviewer's decision.
  credited_hours: Amount?,
  reviewer_id: Int?,
  decided_at: Moment?,
  note: Text?,

  corrections: json.AsText<List<Correction>>,  // The oldest is first.
}

pub Submission is Json { writes_null = true }
pub Submission is row_ids.Searchable { skip corrections }

// A reviewer's change to the credited hours.
pub data Correction is Json {
  from: Amount,
  to: Amount,
  reviewer_id: Int,
  corrected_at: Moment,
  note: Text,
}

data Filter is http.Query { cycle_id: Int? = none, status: Status? = none }

fn list_submissions(
  user: MaybeStaff<Text>,
  _: OnlyKnown<Filter>,
  filter: Filter,
  paging: Paging,
) -> Page<Submission> {
  var rows = access.visible_submissions(user)
  if filter.cycle_id is some(id) { rows = rows.where("cycle_id = {id}") }
  if filter.status is some(status) { rows = rows.where("status = {status}") }
  db.page<Submission>(rows, "id", paging.page())
}

fn show_submission(user: MaybeStaff<Text>, id: Int) -> Submission {
  error.found(db.find<Submission>(access.visible_submissions(user), id))
}

pub type CourseHours = Hours where 0.01 <= it <= 10_000

data NewSubmission is Json {
  provider: Name,
  course_code: Name,
  category: Category,
  hours: CourseHours,
  completed_on: Date,
}

// A course has to be completed between its cycle's start and its deadline. The paperwork may come
// later.
fn check_fits(new: NewSubmission, cycle: Cycle, today: Date) {
  claim succeeds
    == (cycle.renewed_on is none
      and cycle.rules.category_caps.value.has(new.category)
      and cycle.starts_on <= new.completed_on <= cycle.deadline()
      and new.completed_on <= today)

  cycle.check_open()

  if not cycle.rules.category_caps.value.has(new.category) {
    fail error.bad_request("The cycle's rules have no such category.", code: "unknown_category")
  }

  if new.completed_on > today {
    fail error.bad_request("The course hasn't been completed yet.", code: "not_completed")
  }

  if new.completed_on < cycle.starts_on or new.completed_on > cycle.deadline() {
    fail error.bad_request("The course wasn't completed during that cycle.", code: "outside_cycle")
  }
}

fn submit(caller: SignedIn<Text>, edit tx: Tx, id: Int, new: NewSubmission) -> Created<Submission> {
  cycle = error.found(tx.find<Cycle>(access.own_cycles(caller), id))
  check_fits(new, cycle, calendar.today())

  own = access.own_submissions(caller)
  if row.required(tx.one<Int>("select count(*) from {own} where cycle_id = {id}"))
      >= max_per_cycle {
    fail error.conflict(
      "A cycle can have {max_per_cycle} submissions.",
      code: "too_many_submissions",
    )
  }

  course_key = courses.key(new.provider, new.course_code)
  courses.check_submitting(edit tx, own.read_only(), course_key)

  is_make_up = new.completed_on > cycle.ends_on
  if is_make_up {
    standings.progress(edit tx, own.read_only(), cycle).check_make_up(new.category)
  }

  // The conflict is with a request that's submitting the same course at this moment.
  Created(
    tx.execute_one<Submission>("""
      insert into {own} (cycle_id, provider, course_code, course_key, key_version, category, hours,
        completed_on, is_make_up)
      values ({id}, {new.provider}, {new.course_code}, {course_key}, {courses.key_version},
        {new.category}, {new.hours}, {new.completed_on}, {is_make_up})
      on conflict (holder_id, course_key) where status <> 'rejected' do nothing returning *
      """)
      else fail courses.already_submitted()
  )
}

fn withdraw(caller: SignedIn<Text>, edit tx: Tx, id: Int) {
  own = access.own_submissions(caller)
  error.found(tx.find<Submission>(own, id)).check_pending()
  tx.must_change("delete from {own} where id = {id}")
}

pub fn Submission.check_pending(self) {
  if @status != :pending {
    fail error.conflict("That submission has been decided.", code: "already_decided")
  }
}
