// Helpers for the tests that go around the server, and use its scene's database directly.
import sql
import server/db
import server/row
import server/test_db
import ./hours { Hours }
import ./office { Person }

// Returns the rows of all our tables as text, apart from any submission that's left out.
pub fn all_rows(except_submission: Int? = none) -> List<List<Text?>> {
  others: Sql = if except_submission is some(id) { "id <> {id}" } else { "true" }
  test_db.rows("""
    select account::text from account union all select program::text from program
    union all select certificate::text from certificate union all select cycle::text from cycle
    union all select submission::text from submission where {others} order by 1
    """)
}

pub const unique_violation: Str = "23505"
pub const foreign_key_violation: Str = "23503"
pub const check_violation: Str = "23514"

// Sends writes straight to the scene's database in one transaction, as another program could.
// Returns the name of the rule that refused them, or else Postgres's error code, so that a test
// can't pass by a mistake in its SQL. It's none if they were saved.
pub fn refused_by(writes: [Sql]) -> Text? {
  with db.Pool = db.new_pool(), db.Db = test_db.of_scene() {
    db.transaction(tx => {
      for write in writes { tx.execute(db.unchecked(write)) }
    }) catch e {
      return "{e}".strip_prefix("it broke the rule ") else e.code
    }
  }

  none
}

// Sends writes in the same way, and expects them to be saved.
pub fn store(writes: [Sql]) { expect refused_by(writes) == none }

// ## Statements
// An insert names only the columns that the first release had, so it also suits an older database.
// `also` has any others, each with its value.

fn listed(also: [(Sql, Sql)]) -> (Sql, Sql) {
  var columns: Sql = "", values: Sql = ""
  for (column, value) in also {
    columns.add(", {column}")
    values.add(", {value}")
  }

  (columns, values)
}

// The cycle lasts a year, and is for the certificate that `source` gives.
fn insert_cycle(
  source: Sql,
  number: Int,
  starts_on: Str,
  required: Int,
  carried_in: Int,
  also: [(Sql, Sql)] = [],
) -> Sql {
  (columns, values) = listed(also)
  """
    insert into cycle (certificate_id, holder_id, number, starts_on, ends_on, required_hours,
      carryover_limit, category_caps, carried_in {columns})
    select id, holder_id, {number}, {starts_on}::date, {starts_on}::date + interval '1 year -1 day',
      {required}, 10, '\{"live": null}', {carried_in} {values}
    from {source}
    """
}

// The certificate is in the first program, and comes with a cycle for the year 2027.
pub fn insert_certificate(
  number: Str,
  holder_id: Int,
  required: Int = 30,
  also: [(Sql, Sql)] = [],
) -> Sql {
  """
    with issued as (
      insert into certificate (number, holder_id, program_id) values ({number}, {holder_id}, 1)
      returning *)
    {insert_cycle("issued", 1, "2027-01-01", required, 0, also)}
    """
}

pub fn insert_next_cycle(
  carried_in: Int,
  starts_on: Str = "2028-01-01",
  number: Int = 2,
  certificate_id: Int = 1,
) -> Sql {
  insert_cycle("certificate where id = {certificate_id}", number, starts_on, 30, carried_in)
}

// These are live courses from Acme, completed on the cycle's first day unless another is given.
// Their keys are older ones. `key` makes each from its `code`, or from its `place` in the list.
pub fn insert_submissions(
  cycle_id: Int,
  codes: [Text],
  amount: Hours = 5,
  completed_on: Str? = none,
  key: Sql = "sha256(convert_to('acme ' || code, 'utf8'))",
  also: [(Sql, Sql)] = [],
) -> Sql {
  (columns, values) = listed(also)
  """
    insert into submission (cycle_id, holder_id, provider, course_code, course_key, category, hours,
      completed_on {columns})
    select id, holder_id, 'Acme', code, {key}, 'live', {amount},
      coalesce({completed_on}::date, starts_on) {values}
    from cycle, unnest({codes}::text[]) with ordinality as typed (code, place)
    where id = {cycle_id} order by place
    """
}

pub fn credit_by(reviewer_id: Int, submission_id: Int = 1) -> Sql {
  """
    update submission
    set status = 'credited', credited_hours = hours, reviewer_id = {reviewer_id}, decided_at = now()
    where id = {submission_id}
    """
}

// ## What older releases stored

// Stores a pending submission whose key an older version made, and returns its id.
pub fn store_with_older_key(cycle_id: Int, code: Str, amount: Hours = 5) -> Int {
  insert = insert_submissions(cycle_id, [code], amount)
  with db.Pool = db.new_pool(), db.Db = test_db.of_scene() {
    row.required(db.execute_one<Int>(db.unchecked("{insert} returning id")))
  }
}

// Stores a credit as an older version could have, whatever else is credited, and returns its id.
pub fn earn_with_older_key(reviewer: Person, cycle_id: Int, code: Str, amount: Hours) -> Int {
  id = store_with_older_key(cycle_id, code, amount)
  store([credit_by(reviewer.id, id)])
  id
}
