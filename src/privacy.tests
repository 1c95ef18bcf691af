// Plays a scene in two worlds where Ann's records differ, and expects Bo to be sent the same bytes
// in both, by every route. Bo has the same program and courses, so any mix-up would show.
import keys
import server/scenarios { Reply, anonymous }
import server/two_worlds
import ./hours { Hours }
import ./office { Person, add_person, add_program, earn, first_cycle, rules, with_server }

with scenarios
with Keys, keys.KeyChecks = office.test_keys()

data Cast { ann: Person, bo: Person, rex: Person, program: Int, anns_cycle: Int, bos_cycle: Int }

const anns_certificate = 1

// Bo has enough hours to renew.
fn set_up() -> Cast {
  (ann, bo, rex) = (add_person("ann"), add_person("bo"), add_person("rex", "reviewer"))
  program = add_program(with_rules: rules(required: 5))
  (anns_cycle, bos_cycle) = (first_cycle(ann, program), first_cycle(bo, program))
  earn(bo, rex, bos_cycle, "A", 6, "self_study")
  Cast { ann, bo, rex, program, anns_cycle, bos_cycle }
}

// The test makes up requests too, but not the ones whose inputs have to fit together.
fn Cast.have_bo_try_everything(self, anns_submission: Int) {
  _ = office.submit(@bo, @anns_cycle, "B")
  _ = office.submit(@bo, @anns_cycle, "B", category: "unknown")
  _ = office.renew(@bo.client, @anns_cycle)
  _ = office.extend(@anns_cycle, "2028-01-15", by: @bo.client)
  _ = office.delete_certificate(anns_certificate, by: @bo.client)
  _ = @bo.client.delete("/submissions/{anns_submission}")
  _ = office.credit(@bo, anns_submission, `{"hours":6}`)
  _ = office.reject(@bo, anns_submission)
  _ = office.correct(@bo, anns_submission, 1)

  earn(keyed(@bo), @rex, @bos_cycle, "B", 1)
  _ = @bo.client.get("/cycles/{@bos_cycle}/standing")
  expect office.renew(@bo.client, @bos_cycle).status() == 201
}

// Two people may choose the same idempotency key.
fn keyed(person: Person) -> Person {
  Person { ..person, client: person.client.with_header("idempotency-key", "k") }
}

const filters: List<Text> = [
  "/certificates?limit=1",
  "/cycles?limit=1",
  "/submissions?limit=1",
  "/submissions?status=pending",
  "/submissions?status=credited",
  "/submissions?status=rejected",
]

test "Bo can't tell which course Ann submitted, or for how many hours" {
  set_time_limit(5m)
  two_worlds.run(with_server, worlds => {
    cast = set_up()
    submitted = worlds.secretly_either(
      owner: cast.ann.client,
      outsiders: [cast.bo.client, anonymous()],
      () => office.submit(keyed(cast.ann), cast.anns_cycle, "B", 7, "self_study"),
      () => office.submit(cast.ann, cast.anns_cycle, "Z", 1, completed_on: "2027-01-15"),
    )
    cast.have_bo_try_everything(submitted.int_at("id"))
    worlds.also_get(filters)
  })
}

type Ending = credited | rejected | withdrawn

test "Bo can't tell whether Ann's submission is still pending" {
  set_time_limit(5m)
  ending = each(Ending.all)
  two_worlds.run(with_server, worlds => {
    cast = set_up()
    id = office.submit(cast.ann, cast.anns_cycle, "B", 7, "self_study").int_at("id")
    _ = worlds.secretly(
      owner: cast.ann.client,
      outsiders: [cast.bo.client, anonymous()],
      () => match ending {
        :credited => office.credit(cast.rex, id)
        :rejected => office.reject(cast.rex, id)
        :withdrawn => cast.ann.client.delete("/submissions/{id}")
      },
    )
    cast.have_bo_try_everything(id)
    worlds.also_get(filters)
  })
}

test "Bo can't tell whether Ann's credit was corrected" {
  set_time_limit(5m)
  amount = each(Hours.units(0), Hours.units(300))
  two_worlds.run(with_server, worlds => {
    cast = set_up()
    id = earn(cast.ann, cast.rex, cast.anns_cycle, "B", 7, "self_study")
    _ = worlds.secretly(
      owner: cast.ann.client,
      outsiders: [cast.bo.client, anonymous()],
      () => office.correct(cast.rex, id, amount),
    )
    cast.have_bo_try_everything(id)
    worlds.also_get(filters)
  })
}

test "Bo can't tell whether Ann's deadline was extended" {
  set_time_limit(5m)
  two_worlds.run(with_server, worlds => {
    cast = set_up()
    id = office.submit(cast.ann, cast.anns_cycle, "B", 7).int_at("id")
    _ = worlds.secretly(
      owner: cast.ann.client,
      outsiders: [cast.bo.client, anonymous()],
      () => office.extend(cast.anns_cycle, "2028-01-31", 3),
    )
    cast.have_bo_try_everything(id)
    worlds.also_get(filters)
  })
}

test "Bo can't tell whether Ann's certificate was deleted" {
  set_time_limit(5m)
  two_worlds.run(with_server, worlds => {
    cast = set_up()
    id = office.submit(cast.ann, cast.anns_cycle, "B", 7).int_at("id")
    _ = worlds.secretly(
      owner: cast.ann.client,
      outsiders: [cast.bo.client, anonymous()],
      () => office.delete_certificate(anns_certificate),
    )
    cast.have_bo_try_everything(id)
    worlds.also_get(filters)
  })
}

// Ids come from counters that everyone shares, so each world adds one cycle (see README.md).
test "Bo can't tell whether Ann renewed, or was issued another certificate" {
  set_time_limit(5m)
  two_worlds.run(with_server, worlds => {
    cast = set_up()
    id = earn(cast.ann, cast.rex, cast.anns_cycle, "B", 7)
    _ = worlds.secretly_either(
      owner: cast.ann.client,
      outsiders: [cast.bo.client, anonymous()],
      () => office.renew(cast.ann.client, cast.anns_cycle),
      () => office.issue(cast.ann, cast.program, "N-2", "2025-01-01"),
    )
    cast.have_bo_try_everything(id)
    worlds.also_get(filters)
  })
}
