import keys
import tasks
import server/scenarios
import ./office { add_person, admin, first_cycle, rules, with_server }

with scenarios
with Keys, keys.KeyChecks = office.test_keys()

const nursing: Str = `{"name":"Nursing","cycle_months":24,"rules":{"required_hours":30.5,"carryover_limit":10,"category_caps":{"live":null,"self_study":8}}}`

test "an administrator sets the rules, and everyone can read them" {
  with_server(() => {
    (ann, rex) = (add_person("ann").client, add_person("rex", "reviewer").client)
    id = admin().post("/programs", nursing).int_at("id")
    expect ann.get("/programs/{id}").json_at("rules")
      == `{"required_hours":30.50,"carryover_limit":10.00,"category_caps":{"live":null,"self_study":8.00}}`
    expect admin().post("/programs", nursing).text_at("code") == "name_taken"

    for client in [ann, rex] {
      expect client.post("/programs", nursing).status() == 403
      expect office.change_program(client, id, rules(required: 1)).status() == 403
    }

    expect office.change_program(admin(), id, rules(required: 40)).status() == 200
    expect rex.get("/programs").json_at("items.0.rules.required_hours") == "40.00"
    expect office.change_program(admin(), 99, rules()).status() == 404
  })
}

test "rules that make no sense are refused" {
  with_server(() => {
    for (good, bad) in [
      ("30.5", "-1"),
      ("30.5", "30.555"),
      ("30.5", "10000.01"),
      (":24", ":0"),
      (":8", ":-8"),
      ("self_study", "Self Study"),
      (`"live":null`, `"self_study":null`),
      (`"live":null,"self_study":8`, ""),
      (`"carryover_limit":10,`, ""),
    ] {
      expect admin().post("/programs", nursing.replace(good, bad)).status() == 400
    }
  })
}

test "new rules can be applied to a program's current cycles, but not to ended or renewed ones" {
  with_server(() => {
    (ann, rex, program) = (add_person("ann"), add_person("rex", "reviewer"), office.add_program())
    (due_today, ended) =
      (first_cycle(ann, program, "2026-03-02"), first_cycle(ann, program, "2026-03-01"))
    elsewhere = first_cycle(ann, office.add_program("Law"))
    renewed = first_cycle(ann, program)
    office.earn(ann, rex, renewed, "A", 30)
    next = office.renew(ann.client, renewed).int_at("next.id")

    new_rules = rules(required: 40, carryover_limit: 1, self_study_cap: 2)
    changed = office.change_program(admin(), program, new_rules, applies_now: true)
    for cycle in [due_today, next] {
      expect ann.client.get("/cycles/{cycle}").json_at("rules") == changed.json_at("rules")
    }

    for cycle in [ended, elsewhere, renewed] {
      expect ann.client.get("/cycles/{cycle}").json_at("rules.required_hours") == "30.00"
    }
  })
}

test "a category isn't taken from a cycle that has a submission in it, even in a race" {
  with_server(() => {
    (ann, program) = (add_person("ann"), office.add_program())
    cycle = first_cycle(ann, program)
    without_live = rules().replace(`"live":null,`, "")
    statuses = simulate(only: [], () => tasks.map_index(2, i => match i {
      0 => office.submit(ann, cycle, "A", category: "live").status()
      else => office.change_program(admin(), program, without_live, applies_now: true).status()
    }))

    expect statuses == [201, 409] or statuses == [400, 200]
    expect ann.client.get("/programs/{program}").contains("live") == (statuses[0] == 201)
    expect ann.client.get("/cycles/{cycle}/standing").status() == 200
  })
}

// Returns a new program as JSON, with this many categories, whose names have this many characters.
fn program_of_size(name: Str, months: Int, categories: Int, category_size: Int) -> Text {
  var caps = json.object()
  for number in 0..categories { caps = caps.put(number.zero_pad(category_size), 8) }
  terms =
    json.object().put("required_hours", 30).put("carryover_limit", 10).object("category_caps", caps)
  json.object().put("name", name).put("cycle_months", months).object("rules", terms).finish()
}

test "a program can be at all of its limits at once, but not past any" {
  with_server(() => {
    expect admin().post("/programs", program_of_size("é".repeat(200), 1200, 100, 40)).status()
      == 201
    for body in [
      program_of_size("é".repeat(201), 1200, 100, 40),
      program_of_size("Law", 1201, 100, 40),
      program_of_size("Law", 1200, 101, 40),
      program_of_size("Law", 1200, 1, 41),
    ] {
      expect admin().post("/programs", body).status() == 400
    }

    expect admin().get("/programs").int_at("items.size") == 1
  })
}
