import keys
import server/scenarios { Reply }
import ./office { add_person, add_program, admin, earn, first_cycle, with_server }

with scenarios
with Keys, keys.KeyChecks = office.test_keys()

fn column(reply: Reply, field: Str) -> Text {
  List.filled_by(reply.int_at("items.size"), i => reply.json_at("items.{i}.{field}")).join(" ")
}

test "staff see who is short, and by how much, after caps and carried hours" {
  with_server(() => {
    (rex, program) = (add_person("rex", "reviewer"), add_program())
    (ann, bo, cy, di) = (add_person("ann"), add_person("bo"), add_person("cy"), add_person("di"))

    capped = first_cycle(ann, program, "2026-04-01")
    earn(ann, rex, capped, "A", 40, "self_study")
    _ = office.submit(ann, capped, "B", 25)

    earn(bo, rex, first_cycle(bo, program, "2026-04-01"), "A", 30)

    // Each carries 10 hours in, and only Di earns the other 20.
    for (holder, earned) in [(cy, Hours.units(1999)), (di, Hours.units(2000))] {
      earlier = first_cycle(holder, program, "2025-04-01")
      earn(holder, rex, earlier, "A", 40, completed_on: "2025-06-01")
      earn(holder, rex, office.renew(holder.client, earlier).int_at("next.id"), "B", earned)
    }

    report = rex.client.get("/shortfalls?include_overdue=true")
    expect column(report, "holder_name") == `"ann" "cy"`
    expect column(report, "short_by") == "22.00 0.01" and column(report, "pending") == "25.00 0.00"
    expect ann.client.get("/shortfalls").status() == 403
  })
}

test "the window includes both its ends, and the nearest deadline comes first" {
  with_server(() => {
    (ann, program) = (add_person("ann"), add_program())
    for starts_on in ["2026-06-01", "2026-05-31", "2026-03-01", "2026-03-02", "2026-03-03"] {
      _ = first_cycle(ann, program, starts_on)
    }

    expect column(admin().get("/shortfalls"), "days_left") == "0 1 90"
    expect column(admin().get("/shortfalls?within_days=91"), "days_left") == "0 1 90 91"
    expect column(admin().get("/shortfalls?within_days=0&include_overdue=true"), "days_left")
      == "-1 0"
    expect admin().get("/shortfalls?within_days=-1").status() == 400

    next = admin().get("/shortfalls?limit=2").text_at("next")
    expect column(admin().get("/shortfalls?limit=2&after={next}"), "days_left") == "90"
  })
}

test "someone who has the hours is listed as unrenewed, however late, until they renew" {
  with_server(() => {
    (ann, rex) = (add_person("ann"), add_person("rex", "reviewer"))
    cycle = office.issue(ann, add_program(months: 24), "RN-1", "2023-03-10").int_at("cycle_id")
    earn(ann, rex, cycle, "A", 34, completed_on: "2024-01-01")

    unrenewed = rex.client.get("/unrenewed")
    expect column(unrenewed, "certificate_number") == `"RN-1"`
    expect column(unrenewed, "deadline") == `"2025-03-09"`
    expect column(unrenewed, "days_left") == "-722" and column(unrenewed, "short_by") == "0.00"
    expect rex.client.get("/shortfalls?include_overdue=true").int_at("items.size") == 0

    expect office.renew(ann.client, cycle).status() == 201
    expect rex.client.get("/unrenewed").int_at("items.size") == 0
    short = rex.client.get("/shortfalls")
    expect column(short, "days_left") == "8" and column(short, "short_by") == "26.00"
  })
}

test "pending hours keep nobody off the unrenewed list, which only staff see" {
  with_server(() => {
    (bo, rex) = (add_person("bo"), add_person("rex", "reviewer"))
    cycle = first_cycle(bo, add_program(months: 24), "2025-05-31")
    earn(bo, rex, cycle, "A", 30)
    _ = office.submit(bo, cycle, "B", 2)

    unrenewed = rex.client.get("/unrenewed")
    expect column(unrenewed, "days_left") == "90" and column(unrenewed, "pending") == "2.00"
    expect admin().get("/unrenewed").body == unrenewed.body
    expect rex.client.get("/unrenewed?within_days=89").int_at("items.size") == 0
    expect bo.client.get("/unrenewed").status() == 403
  })
}

test "the unrenewed list has the shortfall list's order, pages and limits" {
  with_server(() => {
    (ann, program) = (add_person("ann"), add_program(with_rules: office.rules(required: 0)))
    for index, starts_on in ["2026-06-01", "2026-03-02", "0001-01-01", "2026-03-02", "2026-05-31"] {
      _ = office.issue(ann, program, "N-{index}", starts_on)
    }

    first = admin().get("/unrenewed?limit=2")
    expect column(first, "cycle_id") == "3 2"
    expect column(admin().get("/unrenewed?after={first.text_at("next")}"), "cycle_id") == "4 5"
    expect column(admin().get("/unrenewed?within_days=36600"), "cycle_id") == "3 2 4 5 1"

    for query in ["within_days=-1", "within_days=36601", "limit=0", "limit=101", "after=x"] {
      expect admin().get("/unrenewed?{query}").status()
        == admin().get("/shortfalls?{query}").status()
    }
  })
}

test "both lists go by extended deadlines, for who is on them, their order and their pages" {
  (list, required) = each(("/shortfalls?include_overdue=true&", 30), ("/unrenewed?", 0))
  with_server(() => {
    (ann, program) = (add_person("ann"), add_program(with_rules: office.rules(required)))
    for (starts_on, until) in [
      ("2026-01-01", "2027-05-31"),
      ("2026-01-02", "2027-05-30"),
      ("2026-01-03", "2027-03-31"),
      ("2026-01-04", "2027-02-28"),
    ] {
      _ = office.extend(first_cycle(ann, program, starts_on), until)
    }

    _ = first_cycle(ann, program, "2026-04-01")
    first = admin().get("{list}limit=2")
    expect column(first, "cycle_id") == "4 3" and column(first, "days_left") == "-1 30"
    rest = admin().get("{list}after={first.text_at("next")}")
    expect column(rest, "cycle_id") == "5 2"
    expect column(rest, "deadline") == `"2027-03-31" "2027-05-30"`
  })
}
