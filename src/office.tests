// Helpers for the tests that run the real server beside an empty database, on a simulated network
// and clock. Each such test begins on 2027-03-01.
import json
import keys { FakeKeys }
import tasks
import server/db { Schema }
import server/scenarios { Reply, TestClient, as_user }
import server/test_db
import ./database
import ./hours { Hours }
import ./main

const admin_token: Str = "the administrator's token for tests"

// The test database accepts any client, so its password is empty.
pub fn test_keys() -> FakeKeys {
  FakeKeys.with_keys([("DATABASE_URL", "".bytes), ("ADMIN_TOKEN", admin_token.bytes)])
}

pub fn with_server(scene: fn()) { test_db.run(main.main, database.Migrations.steps, scene) }

pub fn with_token(name: Str, token: Str) -> TestClient {
  as_user(name).with_header("authorization", "Bearer {token}")
}

pub fn admin() -> TestClient { with_token("admin", admin_token) }

pub data Person { id: Int, client: TestClient }

pub fn add_person(name: Str, role: Str = "professional") -> Person {
  id = admin()
    .post("/accounts", json.object().put("name", name).put("role", role).finish())
    .int_at("id")
  sign_in(name, id)
}

// Gives an account a new token.
pub fn sign_in(name: Str, id: Int) -> Person {
  Person { id, client: with_token(name, admin().post("/accounts/{id}/token", "").text_at("token")) }
}

// Returns a program's rules as JSON. Live courses have no cap.
pub fn rules(required: Int = 30, carryover_limit: Int = 10, self_study_cap: Int = 8) -> Text {
  caps = "\{\"live\":null,\"self_study\":{self_study_cap}}"
  "\{\"required_hours\":{required},\"carryover_limit\":{carryover_limit},\"category_caps\":{caps}}"
}

pub fn add_program(name: Str = "Nursing", with_rules: Str = rules(), months: Int = 12) -> Int {
  body = json.object().put("name", name).put("cycle_months", months).raw("rules", with_rules)
  admin().post("/programs", body.finish()).int_at("id")
}

pub fn change_program(
  client: TestClient,
  id: Int,
  new_rules: Str,
  applies_now: Bool = false,
) -> Reply {
  var body = json.object().put("cycle_months", 12).raw("rules", new_rules)
  if applies_now { body = body.put("apply_to_current_cycles", true) }
  client.put("/programs/{id}", body.finish())
}

pub fn issue(holder: Person, program_id: Int, number: Str, starts_on: Str = "2027-01-01") -> Reply {
  body = json.object()
    .put("number", number)
    .put("holder_id", holder.id)
    .put("program_id", program_id)
    .put("starts_on", starts_on)
  admin().post("/certificates", body.finish())
}

// Issues a certificate, and returns the id of its first cycle.
pub fn first_cycle(holder: Person, program_id: Int, starts_on: Str = "2027-01-01") -> Int {
  issue(holder, program_id, "{holder.id}/{program_id}/{starts_on}", starts_on).int_at("cycle_id")
}

pub fn submit(
  holder: Person,
  cycle_id: Int,
  code: Str,
  amount: Hours = 5,
  category: Str = "live",
  completed_on: Str = "2027-02-01",
) -> Reply {
  body = json.object()
    .put("provider", "Acme")
    .put("course_code", code)
    .put("category", category)
    .put("hours", amount)
    .put("completed_on", completed_on)
  holder.client.post("/cycles/{cycle_id}/submissions", body.finish())
}

pub fn credit(reviewer: Person, id: Int, body: Str = `{}`) -> Reply {
  reviewer.client.post("/submissions/{id}/credit", body)
}

pub fn reject(reviewer: Person, id: Int) -> Reply {
  reviewer.client.post("/submissions/{id}/reject", `{"note":"No proof of attendance."}`)
}

pub fn correct(reviewer: Person, id: Int, amount: Hours, note: Str = "Recounted.") -> Reply {
  body = json.object().put("hours", amount).put("note", note)
  reviewer.client.post("/submissions/{id}/correct", body.finish())
}

// Submits a course, has it credited in full, and returns its id.
pub fn earn(
  holder: Person,
  reviewer: Person,
  cycle_id: Int,
  code: Str,
  amount: Hours,
  category: Str = "live",
  completed_on: Str = "2027-02-01",
) -> ignorable Int {
  id = submit(holder, cycle_id, code, amount, category, completed_on).int_at("id")
  expect credit(reviewer, id).status() == 200
  id
}

pub fn renew(client: TestClient, cycle_id: Int) -> Reply {
  client.post("/cycles/{cycle_id}/renew", "")
}

pub fn extend(
  cycle_id: Int,
  until: Str,
  extra_hours: Hours? = none,
  by: TestClient = admin(),
) -> Reply {
  var body = json.object().put("until", until).put("note", "Was ill.")
  if extra_hours is some(extra) { body = body.put("extra_hours", extra) }
  by.post("/cycles/{cycle_id}/extend", body.finish())
}

pub fn delete_certificate(id: Int, by: TestClient = admin()) -> Reply {
  by.delete("/certificates/{id}")
}

// Makes two calls at once, and returns their replies. Each wins if it starts far enough ahead, so
// the test is run again with each one delayed by each amount.
pub fn race(one: concurrent fn() -> Reply, other: concurrent fn() -> Reply) -> (Reply, Reply) {
  (delayed, delay) = (each(0, 1), each(0ms, 10ms, 60ms))
  replies = simulate(only: [], () => tasks.map_index(2, i => {
    if i == delayed and delay > 0ms { _ = tasks.sleep(delay) }
    if i == 0 { one() } else { other() }
  }))

  (replies[0], replies[1])
}
