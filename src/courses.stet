// A course counts once for each professional, across all of their cycles and certificates. Two
// submissions are for the same course if they have the same key, as keys are made today.
//
// A stored key is never replaced, since a decided submission can't be changed. Older versions took
// more spellings for different courses, so a holder may already have one course pending or credited
// twice. That's why each step toward a renewal has a check:
//
//   Step        Check              Looks for             Among the holder's
//   submitting  check_submitting   the new course        pending and credited submissions
//   crediting   check_crediting    that course           other credits
//   raising     check_crediting    that course           other credits
//   renewing    check_renewing     the cycle's credits   other credits, in any cycle
//
// Lowering or canceling a credit has no check, since that's how a repeat is put right.
//
// The unique index `course_counts_once` covers a holder's pending and credited submissions too, but
// by their stored keys. So it stops a repeat among those that this version stored, even in a race,
// and can't compare one of those with an older one. Only the checks here do that.
//
// Add a route that calls one of them under `timeouts.for_comparing_courses`.
import error
import sha256
import sql { Row }
import server/db { Tx }
import ./access { Reviewer, Submissions }
import ./cycles { Cycle }
import ./spellings { plain_spelling }
import ./submissions { Submission }

// ## Keys

// Each stored key has the version that made it. Raise this with any change to how keys are made.
pub const key_version = 4

// Returns a key that's the same for one provider's course, however it's typed.
pub fn key(provider: Str, code: Str) -> List<u8> {
  // Neither part has a space left in it, so no two pairs join into the same text. The version keeps
  // a key from matching one that an older version stored for what is now another course.
  copy sha256.sha256("{key_version} {plain_spelling(provider)} {plain_spelling(code)}")[..]
}

// ## The checks

// `own` are all of the holder's submissions.
pub fn check_submitting(edit tx: Tx, own: sql.Rows<Submissions>, course_key: List<u8>) {
  if has_course(edit tx, own.where("status <> 'rejected'"), course_key) { fail already_submitted() }
}

pub fn already_submitted() -> error.Error {
  error.conflict(
    "That course is already credited, or waiting for review.",
    code: "duplicate_course",
  )
}

// This is for crediting a pending submission, and for raising a credit.
pub fn check_crediting(edit tx: Tx, reviewer: Reviewer, submission: Submission) {
  others = reviewer.submissions()
    .read_only()
    .where("holder_id = {submission.holder_id} and status = 'credited' and id <> {submission.id}")
  if has_course(edit tx, others, key(submission.provider, submission.course_code)) {
    fail error.conflict("That course is already credited.", code: "duplicate_course")
  }
}

// `visible` has to include all of the holder's submissions.
pub fn check_renewing(edit tx: Tx, visible: sql.Rows<Submissions>, cycle: Cycle) {
  credits = visible.where("holder_id = {cycle.holder_id} and status = 'credited'")
  check_credited_once(cycle.id.value, with_current_keys(edit tx, credits))
}

pub fn check_credited_once(cycle_id: Int, credits: [Keyed]) {
  claim fails == any one in credits {
    one.cycle_id == cycle_id
      and any other in credits { other.id != one.id and other.key == one.key }
  }

  var in_cycle = Map<List<u8>, Int>()
  for at, credit in credits {
    invariant every done in credits[..at] { done.cycle_id != cycle_id or in_cycle.has(done.key) }
    invariant every key, id in in_cycle { credits.has(Keyed { id, cycle_id, key }) }

    if credit.cycle_id == cycle_id { in_cycle[credit.key] = credit.id }
  }

  for other in credits {
    if in_cycle.get(other.key) is some(id) and id != other.id {
      fail error.conflict(
        "Submissions {other.id} and {id} credit the same course, so a reviewer has to cancel one.",
        code: "duplicate_course",
      )
    }
  }
}

// ## Reading stored keys

// Returns true if one of the submissions is for the course that has this key.
fn has_course(edit tx: Tx, among: sql.Rows<Submissions>, course_key: List<u8>) -> Bool {
  candidates = among.where("course_key = {course_key} or key_version <> {key_version}")
  with_current_keys(edit tx, candidates).any(stored => stored.key == course_key)
}

// A submission, with its course's key as it's made today.
pub data Keyed { id: Int, cycle_id: Int, key: List<u8> }

data Spelling is Row {
  id: Int,
  cycle_id: Int,
  provider: Text,
  course_code: Text,
  course_key: List<u8>,
  key_version: Int,
}

// A key that another version made is worked out again.
fn Spelling.current_key(self) -> List<u8> {
  if @key_version == key_version { @course_key } else { key(@provider, @course_code) }
}

fn with_current_keys(edit tx: Tx, rows: sql.Rows<Submissions>) -> List<Keyed> {
  spellings: sql.Rows<Spelling> =
    "select id, cycle_id, provider, course_code, course_key, key_version from {rows}"

  // A page at a time, so that no stretch is long, and other requests get their turns.
  var keyed = List<Keyed>(), wanted = db.PageRequest { limit: 100 }
  loop {
    page = tx.page<Spelling>(spellings, "id", wanted)
    for stored in page.items {
      keyed.push(Keyed { id: stored.id, cycle_id: stored.cycle_id, key: stored.current_key() })
    }

    if page.next is none { return keyed }
    wanted.after = page.next
  }
}
