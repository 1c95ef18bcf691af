// Tests of deleting a certificate.
import keys
import sql
import server/scenarios
import ./office { add_person, add_program, admin, first_cycle, refused_by, with_server }

with scenarios
with Keys, keys.KeyChecks = office.test_keys()

// ## The database's own rules

const delete_all: [Sql] = ["delete from submission", "delete from cycle", "delete from certificate"]

test "the database lets a certificate be deleted whole, but not in part" {
  with_server(() => {
    (ann, rex) = (add_person("ann"), add_person("rex", "reviewer"))
    _ = office.reject(rex, office.submit(ann, first_cycle(ann, add_program()), "A").int_at("id"))

    expect refused_by(delete_all[..1]) == "decision_stays_with_its_cycle"
    expect refused_by(delete_all[..2]) == "certificate_has_an_open_cycle"
    for skipped in [1, 2] {
      expect refused_by(delete_all[skipped..]) == office.foreign_key_violation
    }

    expect refused_by(delete_all) is none
  })
}

test "the database keeps a credit or a renewal, even if its whole certificate is deleted" {
  with_server(() => {
    (ann, rex) = (add_person("ann"), add_person("rex", "reviewer"))
    cycle = first_cycle(ann, add_program(with_rules: office.rules(required: 0)))
    office.earn(ann, rex, cycle, "A", 5)
    expect refused_by(delete_all) == "decision_stays_with_its_cycle"

    expect office.correct(rex, 1, 0).status() == 200
    expect office.renew(admin(), cycle).status() == 201
    expect refused_by(delete_all) == "cycle_stays_with_its_certificate"
  })
}
