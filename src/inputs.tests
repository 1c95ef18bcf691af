import json
import keys
import server/scenarios
import ./office { add_person, add_program, admin, first_cycle, with_server }

with scenarios
with Keys, keys.KeyChecks = office.test_keys()

test "a credit isn't canceled with one space as its reason" {
  with_server(() => {
    (ann, rex) = (add_person("ann"), add_person("rex", "reviewer"))
    office.earn(ann, rex, first_cycle(ann, add_program()), "A", 5)
    refused = office.correct(rex, 1, 0, " ")
    expect refused.status() == 400 and refused.text_at("field") == "note"
  })
}
