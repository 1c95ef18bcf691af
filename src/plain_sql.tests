// Helpers for the tests that go around the server, and use its scene's database directly.
import sql
import server/db
import server/row
import server/test_db
import ./hours { Hours }
import ./office { Person }

// Returns the rows of all our tables as text, apart from any submission that's left out.
pub fn all_rows(except_submission: Int? = none) -> List<List<Text?>> {
  others: Sql = if except_submission is some(id) { "id <> {id}" } else { "true" }
  test_db.rows("""
    select account::text from account union all select program::text from program
    union all select certificate::text from certificate union all select cycle::text from cycle
    union all select submission::text from submission where {others} order by 1
    """)
}

pub const unique_violation: Str = "23505"
pub const foreign_key_violation: Str = "23503"
pub const check_violation: Str = "23514"

// Sends writes straight to the scene's database in one transaction, as another program could.
// Returns the name of the rule that refused them, or else Postgres's error code, so that a test
// can't pass by a mistake in its SQL. It's none if they were saved.
pub fn refused_by(writes: [Sql]) -> Text? {
  with db.Pool = db.new_pool(), db.Db = test_db.of_scene() {
    db.transaction(tx => {
      for write in writes { tx.execute(db.unchecked(write)) }
    }) catch e {
      return "{e}".strip_prefix("it broke the rule ") else e.code
    }
  }

  none
}

// Sends writes in the same way, and expects them to be saved.
pub fn store(writes: [Sql]) { expect refused_by(writes) == none }

// Stores a pending submission whose key an older version made, and returns its id.
pub fn store_with_older_key(cycle_id: Int, code: Str, amount: Hours = 5) -> Int {
  with db.Pool = db.new_pool(), db.Db = test_db.of_scene() {
    row.required(db.execute_one<Int>("""
      insert into submission (cycle_id, holder_id, provider, course_code, course_key, key_version,
        category, hours, completed_on)
      select id, holder_id, 'Acme', {code}, convert_to({code}, 'utf8'), 0, 'live', {amount}, starts_on
      from cycle where id = {cycle_id} returning id
      """))
  }
}

// Stores a credit as an older version could have, whatever else is credited, and returns its id.
pub fn earn_with_older_key(reviewer: Person, cycle_id: Int, code: Str, amount: Hours) -> Int {
  id = store_with_older_key(cycle_id, code, amount)
  store([credit_by(reviewer.id, id)])
  id
}

pub fn credit_by(reviewer_id: Int, submission_id: Int = 1) -> Sql {
  """
    update submission
    set status = 'credited', credited_hours = hours, reviewer_id = {reviewer_id}, decided_at = now()
    where id = {submission_id}
    """
}
