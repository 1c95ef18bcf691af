// Tests of courses that are completed after a cycle's end, under an extension.
import keys
import sql
import tasks
import server/scenarios
import ./office { Person, add_person, add_program, earn, extend, first_cycle, submit, with_server }
import ./plain_sql { refused_by, store }

with scenarios
with Keys, keys.KeyChecks = office.test_keys()

const ends_on: Str = "2027-01-31"

// Returns a holder, a reviewer, and a cycle that ended on `ends_on`.
fn set_up(name: Str) -> (Person, Person, Int) {
  holder = add_person(name)
  (
    holder,
    add_person("rex", "reviewer"),
    first_cycle(holder, add_program(months: 24), "2025-02-01"),
  )
}

fn expect_standing(holder: Person, cycle_id: Int, expected: [(Str, Int)]) {
  standing = holder.client.get("/cycles/{cycle_id}/standing")
  for (field, amount) in expected {
    expect (field, standing.json_at(field)) == (field, "{amount}.00")
  }
}

test "a make-up course earns a renewal, carries nothing, and doesn't count in the next cycle" {
  with_server(() => {
    (ann, rex, cycle) = set_up("ann")
    earn(ann, rex, cycle, "A-1", 28, completed_on: ends_on)
    expect submit(ann, cycle, "A-2", completed_on: "2027-02-10").text_at("code") == "outside_cycle"

    _ = extend(cycle, "2027-04-30")
    expect submit(ann, cycle, "A-2", completed_on: "2027-03-02").text_at("code") == "not_completed"
    earn(ann, rex, cycle, "A-2", 5, completed_on: "2027-02-10")
    listed = ann.client.get("/submissions")
    expect listed.json_at("items.0.is_make_up") == "false"
    expect listed.json_at("items.1.is_make_up") == "true"
    expect_standing(ann, cycle, [
      ("counted", 33),
      ("make_up", 5),
      ("short_by", 0),
      ("carryover", 0),
    ])
    expect rex.client.get("/unrenewed").int_at("items.0.cycle_id") == cycle
    expect rex.client.get("/shortfalls?include_overdue=true").int_at("items.size") == 0
    refused = submit(ann, cycle, "A-3", completed_on: "2027-02-20")
    expect refused.status() == 409 and refused.text_at("code") == "not_short"

    renewal = office.renew(ann.client, cycle)
    expect renewal.text_at("next.starts_on") == "2027-02-01"
    expect renewal.text_at("next.ends_on") == "2029-01-31"
    expect renewal.json_at("next.carried_in") == "0.00"
    expect renewal.json_at("next.extensions") == "[]"
    expect extend(cycle, "2027-05-31").text_at("code") == "already_renewed"

    next = renewal.int_at("next.id")
    unused = submit(ann, next, "A-3", completed_on: "2027-02-20")
    expect unused.status() == 201 and unused.json_at("is_make_up") == "false"
    expect submit(ann, next, "A-2", completed_on: "2027-02-10").text_at("code")
      == "duplicate_course"
  })
}

test "a make-up is completed by the deadline, even one that has passed, and shares the caps" {
  with_server(() => {
    (bo, rex, cycle) = set_up("bo")
    earn(bo, rex, cycle, "A", 20, completed_on: ends_on)
    earn(bo, rex, cycle, "B", 6, "self_study", completed_on: ends_on)
    _ = extend(cycle, "2027-02-15", 3)
    expect_standing(bo, cycle, [("required", 33), ("short_by", 7)])
    expect bo.client.get("/certificates/1").json_at("is_expired") == "true"
    expect rex.client.get("/shortfalls?include_overdue=true").int_at("items.0.days_left") == -14

    expect submit(bo, cycle, "C", completed_on: "2027-02-16").text_at("code") == "outside_cycle"
    earn(bo, rex, cycle, "C", 5, "self_study", completed_on: "2027-02-15")
    expect_standing(bo, cycle, [("counted", 28), ("over_cap", 3), ("make_up", 2), ("short_by", 5)])
    expect_standing(bo, cycle, [("approved", 31), ("categories.1.approved", 11)])

    expect extend(cycle, "2027-02-15", 0).int_at("extensions.size") == 2
    expect_standing(bo, cycle, [("short_by", 2)])
  })
}

test "a make-up fills what carried hours leave of the requirement and its extra hours" {
  with_server(() => {
    (di, rex) = (add_person("di"), add_person("rex", "reviewer"))
    first = first_cycle(di, add_program(months: 24), "2023-02-01")
    earn(di, rex, first, "A", 36, completed_on: "2025-01-31")
    second = office.renew(di.client, first).int_at("next.id")
    earn(di, rex, second, "B", 20, completed_on: ends_on)
    _ = extend(second, "2027-03-31", 1)
    expect office.renew(di.client, second).text_at("code") == "hours_short"
    expect_standing(di, second, [("carried_in", 6), ("short_by", 5)])

    earn(di, rex, second, "C", 12, completed_on: "2027-02-01")
    third = office.renew(di.client, second).int_at("next.id")
    expect_standing(di, third, [("carried_in", 0), ("required", 30)])
  })
}

test "a make-up isn't credited once the shortfall is filled, and a correction can still carry over" {
  with_server(() => {
    (cy, rex, cycle) = set_up("cy")
    on_time = submit(cy, cycle, "A", 36, completed_on: ends_on).int_at("id")
    _ = office.credit(rex, on_time, `{"hours":27}`)
    _ = extend(cycle, "2027-03-31")
    (four, six) = (submit(cy, cycle, "B", 4).int_at("id"), submit(cy, cycle, "C", 6).int_at("id"))
    expect office.credit(rex, four).status() == 200
    refused = office.credit(rex, six)
    expect refused.status() == 409 and refused.text_at("code") == "not_short"
    expect cy.client.delete("/submissions/{six}").status() == 204

    expect office.correct(rex, on_time, 36).status() == 200
    expect_standing(cy, cycle, [("counted", 40), ("make_up", 4)])
    next = office.renew(cy.client, cycle).int_at("next.id")
    expect_standing(cy, next, [("carried_in", 6)])
    expect submit(cy, next, "C", 6).status() == 201
  })
}

test "not_short follows the refusals of any course, and only stops a make-up's submission or credit" {
  with_server(() => {
    (ann, rex, cycle) = set_up("ann")
    _ = extend(cycle, "2027-03-31")
    (needed, spare) =
      (submit(ann, cycle, "A", 40).int_at("id"), submit(ann, cycle, "B").int_at("id"))
    _ = office.credit(rex, needed, `{"hours":30}`)

    expect submit(ann, cycle, "C", category: "other").text_at("code") == "unknown_category"
    expect submit(ann, cycle, "C", completed_on: "2027-03-02").text_at("code") == "not_completed"
    expect submit(ann, cycle, "B").text_at("code") == "duplicate_course"
    expect submit(ann, cycle, "C").text_at("code") == "not_short"
    expect office.credit(rex, needed).text_at("code") == "already_decided"
    expect office.credit(rex, spare, `{"hours":6}`).text_at("code") == "more_than_submitted"
    expect office.credit(rex, spare).text_at("code") == "not_short"

    expect office.reject(rex, spare).status() == 200
    expect office.correct(rex, needed, 40).status() == 200
    earn(ann, rex, cycle, "C", 1, completed_on: ends_on)
    expect_standing(ann, cycle, [("counted", 41), ("make_up", 40), ("carryover", 0)])

    _ = extend(cycle, "2027-03-31", 11.01)
    earn(ann, rex, cycle, "B", 5)
  })
}

test "when two make-ups that would each be enough are credited at once, one is saved from waste" {
  with_server(() => {
    (ann, rex, cycle) = set_up("ann")
    _ = extend(cycle, "2027-03-31")
    ids = ["A", "B"].map(code => submit(ann, cycle, code, 30).int_at("id"))
    replies = simulate(only: [], () => tasks.map_index(2, i => office.credit(rex, ids[i])))
    expect replies.count(reply => reply.status() == 200) == 1
    expect replies.all(reply => reply.status() == 200 or reply.text_at("code") == "not_short")
    expect_standing(ann, cycle, [("counted", 30), ("pending", 30)])
  })
}

test "a make-up in a category that's at its cap is refused, and so is left for the next cycle" {
  with_server(() => {
    (di, rex) = (add_person("di"), add_person("rex", "reviewer"))
    cycle = first_cycle(di, add_program(), "2026-02-01")
    _ = extend(cycle, "2027-03-31")
    earn(di, rex, cycle, "L-1", 16, completed_on: "2026-02-01")
    earn(di, rex, cycle, "S-1", 6, "self_study", "2026-02-01")
    first = submit(di, cycle, "M-1", 4, "self_study", "2027-02-15").int_at("id")
    second = submit(di, cycle, "M-2", 3, "self_study", "2027-02-15").int_at("id")
    expect office.credit(rex, first).status() == 200
    expect_standing(di, cycle, [("counted", 24), ("make_up", 2), ("short_by", 6)])

    for refused in [
      office.credit(rex, second),
      submit(di, cycle, "M-3", 3, "self_study", "2027-02-15"),
    ] {
      expect refused.status() == 409 and refused.text_at("code") == "category_full"
    }

    expect di.client.get("/submissions/{second}").text_at("status") == "pending"
    expect office.credit(rex, second, `{"hours":4}`).text_at("code") == "more_than_submitted"
    expect submit(di, cycle, "M-1", 4, "self_study").text_at("code") == "duplicate_course"
    on_time = submit(di, cycle, "S-2", 3, "self_study", ends_on).int_at("id")
    for id in [second, on_time] { expect di.client.delete("/submissions/{id}").status() == 204 }

    earn(di, rex, cycle, "L-2", 6)
    expect submit(di, cycle, "M-3", 3, "self_study", "2027-02-15").text_at("code") == "not_short"
    renewal = office.renew(di.client, cycle)
    expect renewal.status() == 201 and renewal.json_at("next.carried_in") == "0.00"
    for code in ["M-2", "M-3"] {
      expect submit(di, renewal.int_at("next.id"), code, 3, "self_study", "2027-02-15").status()
        == 201
    }
  })
}

test "a category with a cap of 0 takes no make-up, though nothing is credited in it" {
  with_server(() => {
    ann = add_person("ann")
    program = add_program(with_rules: office.rules(self_study_cap: 0))
    cycle = first_cycle(ann, program, "2026-02-01")
    _ = extend(cycle, "2027-03-31")
    expect submit(ann, cycle, "A", 6, "self_study").text_at("code") == "category_full"
  })
}

test "when two make-ups that would each fill a category are credited at once, one is refused" {
  with_server(() => {
    (ann, rex, cycle) = set_up("ann")
    _ = extend(cycle, "2027-03-31")
    ids = ["A", "B"].map(code => submit(ann, cycle, code, 8, "self_study").int_at("id"))
    replies = simulate(only: [], () => tasks.map_index(2, i => office.credit(rex, ids[i])))
    expect replies.count(reply => reply.status() == 200) == 1
    expect replies.all(reply => reply.status() == 200 or reply.text_at("code") == "category_full")
    expect_standing(ann, cycle, [("approved", 8), ("pending", 8)])
  })
}

fn insertion(completed_on: Str, is_make_up: Bool) -> Sql {
  plain_sql.insert_submissions(1, ["A"], completed_on: completed_on, also: [
    ("is_make_up", "{is_make_up}"),
  ])
}

test "the database takes a make-up only up to the deadline, and marked as one for good" {
  with_server(() => {
    (_, _, cycle) = set_up("ann")
    expect refused_by([insertion("2027-02-01", true)]) == "submission_fits_its_deadline"

    _ = extend(cycle, "2027-02-15")
    for write in [
      insertion("2025-01-31", false),
      insertion(ends_on, true),
      insertion("2027-02-01", false),
      insertion("2027-02-16", true),
    ] {
      expect refused_by([write]) == "submission_fits_its_deadline"
    }

    store([insertion("2027-02-15", true)])
    expect refused_by(["update submission set is_make_up = false"]) == "make_up_stays_as_sent"
  })
}
