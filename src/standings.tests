import keys
import server/scenarios
import ./office { add_person, add_program, first_cycle, with_server }

with scenarios
with Keys, keys.KeyChecks = office.test_keys()

test "a standing counts only the cycle's credited hours, up to each category's cap" {
  with_server(() => {
    (ann, bo, rex) = (add_person("ann"), add_person("bo"), add_person("rex", "reviewer"))
    program = add_program()
    cycle = first_cycle(ann, program)
    expect ann.client.get("/cycles/{cycle}/standing").json_at("short_by") == "30.00"

    office.earn(ann, rex, cycle, "A", 6, "self_study")
    office.earn(ann, rex, cycle, "B", 6, "self_study")
    _ = office.credit(rex, office.submit(ann, cycle, "C", 20).int_at("id"), `{"hours":12.25}`)
    _ = office.reject(rex, office.submit(ann, cycle, "D", 40).int_at("id"))
    _ = office.submit(ann, cycle, "E", 3)
    office.earn(bo, rex, first_cycle(bo, program), "F", 7)

    standing = ann.client.get("/cycles/{cycle}/standing")
    for (field, expected) in [
      ("approved", "24.25"),
      ("over_cap", "4.00"),
      ("counted", "20.25"),
      ("short_by", "9.75"),
      ("pending", "3.00"),
      ("categories.1", `{"category":"self_study","approved":12.00,"cap":8.00,"counted":8.00}`),
    ] {
      expect standing.json_at(field) == expected
    }

    expect rex.client.get("/cycles/{cycle}/standing").body == standing.body
    expect bo.client.get("/cycles/{cycle}/standing").status() == 404
  })
}
