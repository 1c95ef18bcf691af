// Tests of the query parameters that lists take.
import keys
import server/scenarios { anonymous }
import ./office { add_person, add_program, first_cycle, with_server }

with scenarios
with Keys, keys.KeyChecks = office.test_keys()

test "a list refuses a filter that it doesn't know, once the caller is let in" {
  with_server(() => {
    (ann, rex, program) = (add_person("ann"), add_person("rex", "reviewer"), add_program())
    for starts_on in ["2026-01-01", "2026-06-01"] { _ = first_cycle(ann, program, starts_on) }

    for (path, field) in [
      ("/shortfalls?overdue=true", "overdue"),
      ("/unrenewed?within_days=30&days=5", "days"),
      ("/submissions?holder_id=3", "holder_id"),
      ("/cycles?holder_id=3", "holder_id"),
      ("/accounts?role=reviewer", "role"),
    ] {
      refused = rex.client.get(path)
      expect refused.status() == 400
      expect refused.text_at("code") == "unknown_name" and refused.text_at("field") == field
    }

    first = "/shortfalls?include_overdue=true&within_days=365&limit=1"
    next = "{first}&after={rex.client.get(first).text_at("next")}"
    for path in [first, next, "/certificates?holder_id=3", "/healthz?x=1"] {
      expect rex.client.get(path).status() == 200
    }

    expect ann.client.get("/shortfalls?overdue=true").status() == 403
    expect anonymous().get("/shortfalls?overdue=true").status() == 401
  })
}
