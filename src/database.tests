import keys
import sql
import tasks
import server/scenarios
import server/test_db
import ./main
import ./office
import ./plain_sql { credit_by, insert_certificate }

with scenarios
with Keys, keys.KeyChecks = office.test_keys()

// ## What a reader is shown

const shown_tables: Sql = embed "tables.sql"
const shown_rules: Str = embed "database.stet"

fn texts(query: Sql) -> List<Text> {
  test_db.rows(query).map(found => found[0] else panic("the query gives no nulls"))
}

// Returns a line for each column, constraint and index of our tables. It leaves out whether a
// constraint was tried on the rows that were stored before it.
fn layout() -> List<Text> {
  lines = texts("""
    with ours as (
      select oid, relname from pg_class
      where relnamespace = current_schema::regnamespace and relkind = 'r' and relname !~ '^(st_|acted_once$)')
    select concat_ws(' ', relname, attname, format_type(atttypid, atttypmod), attnotnull,
        pg_get_expr(adbin, adrelid))
      from ours join pg_attribute on attrelid = ours.oid and attnum > 0 and not attisdropped
      left join pg_attrdef on (adrelid, adnum) = (attrelid, attnum)
    union all select relname || ' ' || pg_get_constraintdef(pg_constraint.oid)
      from ours join pg_constraint on conrelid = ours.oid and contype <> 't'
    union all select pg_get_indexdef(indexrelid) from ours join pg_index on indrelid = ours.oid
    """)

  lines.map(line => line.replace(" NOT VALID", "")).sorted()
}

test "tables.sql shows the tables that the migrations make" {
  var shown = List<Text>()
  test_db.run(main.main, [], autostart: false, existing: [shown_tables], () => { shown = layout() })
  office.with_server(() => { expect not shown.is_empty() and shown == layout() })
}

test "database.stet shows just the rules that are in force" {
  office.with_server(() => {
    constants = shown_rules.lines().filter_map(line => line.strip_prefix("pub const "))
    shown = constants.map(constant => copy constant.cut(' ').0)

    // The library makes each rule out of triggers with names like st_rule_role_is_final_0.
    in_force = texts("""
      select distinct substring(tgname from '^st_rule_(.*)_[0-9]+$') from pg_trigger
      where not tgisinternal
      """)
    expect not in_force.is_empty() and shown.sorted() == in_force.sorted()
  })
}

// ## Upgrades

const nursing: Sql = """
  insert into program (name, cycle_months, required_hours, carryover_limit, category_caps)
  values ('Nursing', 12, 8, 10, '\{"live": null}')
  """

// Runs a scene on a database that the first release wrote. It credited Ann's course twice, and has
// it pending again.
fn with_doubled_course(scene: fn()) {
  stored: [Sql] = [
    "insert into account (name, role) values ('ann', 'professional'), ('rex', 'reviewer')",
    nursing,
    insert_certificate("N-1", 2, required: 8),
    plain_sql.insert_submissions(1, ["mary's", "mary\u{2019}s", "mary\u{2018}s"]),
    credit_by(3, submission_id: 1),
    credit_by(3, submission_id: 2),
  ]

  test_db.run(main.main, migrations.first_release, inserts: stored, scene)
}

test "an upgrade keeps the credits that were given, and gives no more for the same course" {
  with_doubled_course(() => {
    (ann, rex) = (office.sign_in("ann", 2), office.sign_in("rex", 3))
    expect office.submit(ann, 1, "Marys").text_at("code") == "duplicate_course"
    expect office.credit(rex, 3).text_at("code") == "duplicate_course"
    expect office.reject(rex, 3).status() == 200
    expect ann.client.get("/submissions/1").json_at("corrections") == "[]"
    expect ann.client.get("/cycles/1/standing").json_at("counted") == "10.00"
    expect office.renew(ann.client, 1).text_at("code") == "duplicate_course"

    expect office.correct(rex, 2, 0).status() == 200
    office.earn(ann, rex, 1, "B", 5)
    expect office.renew(ann.client, 1).json_at("next.carried_in") == "2.00"
  })
}

test "a course that was credited twice is only corrected down, until one credit is canceled" {
  with_doubled_course(() => {
    rex = office.sign_in("rex", 3)
    for id in [1, 2] {
      expect office.correct(rex, id, 1).status() == 200
      expect office.correct(rex, id, 1.01).text_at("code") == "duplicate_course"
    }

    expect office.correct(rex, 1, 0).status() == 200
    expect office.correct(rex, 2, 5).status() == 200
    expect office.credit(rex, 3).text_at("code") == "duplicate_course"
  })
}

test "an upgrade gives a stored cycle no extensions or make-ups, and keeps its deadline" {
  with_doubled_course(() => {
    ann = office.sign_in("ann", 2).client
    stored = ann.get("/cycles/1")
    expect stored.text_at("deadline") == "2027-12-31" and stored.json_at("extensions") == "[]"
    expect ann.get("/submissions/1").json_at("is_make_up") == "false"
    expect ann.get("/cycles/1/standing").json_at("make_up") == "0.00"
  })
}

// Runs a scene on a database from before the release of corrections. Ann and Bo were issued three
// spellings of one number, and Ann has another number too.
fn with_twin_numbers(scene: fn()) {
  var stored: List<Sql> = [
    "insert into account (name, role) values ('ann', 'professional'), ('bo', 'professional')",
    nursing,
  ]
  for (number, holder_id) in [("rn-1", 2), ("RN-1", 3), (" RN-1", 3), ("RN-2", 2)] {
    stored.push(insert_certificate(number, holder_id, required: 0))
  }

  test_db.run(
    main.main,
    migrations.first_release + migrations.stricter_release,
    inserts: stored,
    scene,
  )
}

test "an upgrade keeps the spellings of a number that were issued, and issues no more" {
  with_twin_numbers(() => {
    (admin, bo) = (office.admin(), office.sign_in("bo", 3))
    for index, number in ["rn-1", "RN-1", " RN-1", "RN-2"] {
      stored = admin.get("/certificates/{index + 1}")
      expect stored.text_at("number") == number
      expect office.renew(admin, stored.int_at("cycle_id")).status() == 201
    }

    for number in ["rn-1", "RN-1", "Rn-1 ", "rn-2"] {
      expect office.issue(bo, 1, number).text_at("code") == "number_taken"
    }
  })
}

test "a number stays taken until the last of its spellings is deleted" {
  order = each([1, 2, 3], [1, 3, 2], [2, 1, 3], [3, 2, 1])
  with_twin_numbers(() => {
    bo = office.sign_in("bo", 3)
    expect office.delete_certificate(4).status() == 204  // This has the other number.
    shown = order.map(id => office.admin().get("/certificates/{id}").body)

    for index, id in order {
      expect office.issue(bo, 1, "Rn-1").text_at("code") == "number_taken"
      expect office.admin().get("/certificates/{id}").body == shown[index]
      expect office.delete_certificate(id).status() == 204
    }

    expect office.issue(bo, 1, "Rn-1").status() == 201
  })
}

test "a number stays taken while two of its three spellings are deleted at once" {
  with_twin_numbers(() => {
    bo = office.sign_in("bo", 3)
    statuses = simulate(only: [], () => tasks.map_index(3, i => match i {
      0 => office.issue(bo, 1, "Rn-1").status()
      else => office.delete_certificate(i).status()
    }))

    expect statuses == [409, 204, 204]
    expect office.issue(bo, 1, "Rn-1").text_at("code") == "number_taken"
  })
}
