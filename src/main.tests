// Tests of the whole server, which find each route by themselves.
import json
import keys
import server/access_test { Customer }
import server/request_search
import server/scenarios
import server/test_db
import ./office { add_person, add_program, admin, first_cycle, rules, with_server }

with scenarios
with Keys, keys.KeyChecks = office.test_keys()

fn set_up_professional(name: Str) -> Customer {
  (holder, reviewer) = (add_person(name), add_person("reviewer", "reviewer"))
  program = add_program("Program {holder.id}", rules(required: 5))

  // A leak is known by the holder's name, and a category is the only text in a standing.
  with_own_category = rules(required: 4).replace("self_study", name)
  _ = office.change_program(admin(), program, with_own_category, applies_now: true)

  renewed = first_cycle(holder, program, "2026-01-01")
  office.earn(holder, reviewer, renewed, "{name} 1", 6, name, completed_on: "2026-06-01")
  current = office.renew(holder.client, renewed).int_at("next.id")
  _ = office.reject(reviewer, office.submit(holder, current, "{name} 2").int_at("id"))
  _ = office.submit(holder, current, "{name} 3", category: name)
  _ = holder.client.delete("/submissions/{office.submit(holder, current, "{name} 4").int_at("id")}")

  ready = first_cycle(holder, program, "2026-04-01")
  mistaken = office.earn(holder, reviewer, ready, "{name} 5", 5)
  _ = office.correct(reviewer, mistaken, 4, "{name} left early.")
  extension = json.object().put("until", "2027-04-30").put("note", "{name} was ill.")
  _ = admin().post("/cycles/{ready}/extend", extension.finish())

  // One mistake is deleted, and the other is left for the test to delete.
  _ = office.delete_certificate(office.issue(holder, program, "{name} 6").int_at("id"))
  _ = office.submit(
    holder,
    office.issue(holder, program, "{name} 7").int_at("cycle_id"),
    "{name} 7",
  )

  for path in ["/certificates", "/cycles", "/submissions"] {
    _ = holder.client.get("{path}?after={holder.client.get("{path}?limit=1").text_at("next")}")
  }

  Customer {
    people: [holder.client],
    staff: [admin(), reviewer.client],
    staff_only: [
      "/accounts/*",
      "POST PUT /programs/*",
      "POST /certificates",
      "DELETE /certificates/:id",
      "/cycles/:id/extend",
      "/submissions/:id/credit",
      "/submissions/:id/reject",
      "/submissions/:id/correct",
      "/shortfalls",
      "/unrenewed",
    ],
    never_changes: [
      ([holder.client, reviewer.client], "select program::text from program"),
      ([holder.client, reviewer.client], "select account::text from account"),
      (
        [holder.client, admin()],
        "select submission::text from submission where status <> 'pending'",
      ),
      ([reviewer.client], "select cycle::text from cycle"),
      ([holder.client], "select extensions::text from cycle where extensions <> '[]'"),
    ],
  }
}

test "each route keeps professionals apart, and each role to its own work" {
  set_time_limit(5m)
  access_test.run(
    with_server,
    set_up_professional,
    [:shared("GET /programs/*")],
    read_rows: test_db.rows,
  )
}

test "no run of requests breaks one of the database's rules, or gets a 500" (
  seed: request_search.Seed,
) {
  set_time_limit(5m)
  request_search.run(with_server, seed, set_up_professional)
}
