// Tests of the query parameters that lists take.
import keys
import server/scenarios { anonymous }
import ./office { add_person, add_program, first_cycle, with_server }

with scenarios
with Keys, keys.KeyChecks = office.test_keys()

test "a list refuses a filter that it doesn't know, once the caller is let in" {
  with_server(() => {
    (ann, rex, program) = (add_person("ann"), add_person("rex", "reviewer"), add_program())
    for starts_on in ["2026-01-01", "2026-06-01"] { _ = first_cycle(ann, program, starts_on) }

    for (path, field) in [
      ("/shortfalls?overdue=true", "overdue"),
      ("/unrenewed?within_days=30&days=5", "days"),
      ("/submissions?holder_id=3", "holder_id"),
      ("/cycles?holder_id=3", "holder_id"),
      ("/accounts?role=reviewer", "role"),
    ] {
      refused = rex.client.get(path)
      expect refused.status() == 400
      expect refused.text_at("code") == "unknown_name" and refused.text_at("field") == field
    }

    first = "/shortfalls?include_overdue=true&within_days=365&limit=1"
    next = "{first}&after={rex.client.get(first).text_at("next")}"
    for path in [first, next, "/certificates?holder_id=3", "/healthz?x=1"] {
      expect rex.client.get(path).status() == 200
    }

    expect ann.client.get("/shortfalls?overdue=true").status() == 403
    expect anonymous().get("/shortfalls?overdue=true").status() == 401
  })
}

// Each list's filters, from README.md. All of them also take `after` and `limit`.
const filters: List<(Text, Text)> = [
  ("/certificates", "holder_id=2"),
  ("/cycles", "certificate_id=1"),
  ("/submissions", "cycle_id=1"),
  ("/submissions", "status=pending"),
  ("/shortfalls", "within_days=30"),
  ("/shortfalls", "include_overdue=true"),
  ("/unrenewed", "within_days=30"),
]

// This finds the routes by itself, so it covers a list that's added later.
test "each list takes just its own parameters, and names the first other, which other reads ignore" {
  with_server(() => {
    (ann, staff) = (add_person("ann"), office.admin())
    _ = office.submit(ann, first_cycle(ann, add_program()), "A")

    for (method, pattern) in scenarios.served_routes() {
      if method != "GET" { continue }
      path = pattern.replace(":id", "1")
      if not staff.get(path).contains(`"items":`) {
        expect (path, staff.get("{path}?x=1").status()) == (path, 200)
        continue
      }

      var cases: List<(Text, Text?)> = [
        ("", none),
        ("&after=&%6cimit=1&", none),
        ("z=1&a=1", "z"),
        ("limit=1&x", "x"),
        ("x=", "x"),
        ("x=1&x=%ff", "x"),
        ("%78+y=1", "x y"),
        ("Limit=1", "Limit"),
        ("?limit=1", "?limit"),
        ("limit=0&x=1", "x"),
        ("after=nonsense&x=1", "x"),
      ]

      for (_, filter) in filters {
        if filters.has((path, filter)) {
          cases.extend([(filter, none), ("{filter}nonsense&x=1", "x")])
        } else {
          cases.push((filter, filter.cut('=').0))
        }
      }

      for (query, unknown) in cases {
        (target, reply) = ("{path}?{query}", staff.get("{path}?{query}"))
        expect (target, reply.status()) == (target, if unknown is none { 200 } else { 400 })
        if unknown is some(name) {
          expect (reply.text_at("code"), reply.text_at("field")) == ("unknown_name", name)
        }
      }
    }
  })
}
