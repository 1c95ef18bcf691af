import keys
import server/scenarios
import ./office { add_person, admin, rules, with_server }

with scenarios
with Keys, keys.KeyChecks = office.test_keys()

const nursing: Str = `{"name":"Nursing","cycle_months":24,"rules":{"required_hours":30.5,"carryover_limit":10,"category_caps":{"live":null,"self_study":8}}}`

test "an administrator sets the rules, and everyone can read them" {
  with_server(() => {
    (ann, rex) = (add_person("ann").client, add_person("rex", "reviewer").client)
    id = admin().post("/programs", nursing).int_at("id")
    expect ann.get("/programs/{id}").json_at("rules")
      == `{"required_hours":30.50,"carryover_limit":10.00,"category_caps":{"live":null,"self_study":8.00}}`
    expect admin().post("/programs", nursing).text_at("code") == "name_taken"

    for client in [ann, rex] {
      expect client.post("/programs", nursing).status() == 403
      expect office.change_program(client, id, rules(required: 1)).status() == 403
    }

    expect office.change_program(admin(), id, rules(required: 40)).status() == 200
    expect rex.get("/programs").json_at("items.0.rules.required_hours") == "40.00"
    expect office.change_program(admin(), 99, rules()).status() == 404
  })
}

test "rules that make no sense are refused" {
  with_server(() => {
    for (good, bad) in [
      ("30.5", "-1"),
      ("30.5", "30.555"),
      ("30.5", "10000.01"),
      (":24", ":0"),
      (":8", ":-8"),
      ("self_study", "Self Study"),
      (`"live":null`, `"self_study":null`),
      (`"live":null,"self_study":8`, ""),
      (`"carryover_limit":10,`, ""),
    ] {
      expect admin().post("/programs", nursing.replace(good, bad)).status() == 400
    }
  })
}
