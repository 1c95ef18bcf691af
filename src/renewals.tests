import keys
import sql
import tasks
import server/scenarios
import ./hours { Hours }
import ./office { add_person, add_program, admin, earn, first_cycle, rules, with_server }
import ./plain_sql { insert_next_cycle, refused_by, store }

with scenarios
with Keys, keys.KeyChecks = office.test_keys()

test "a certificate renews once its hours are credited and within their caps, and only once" {
  with_server(() => {
    (ann, rex) = (add_person("ann"), add_person("rex", "reviewer"))
    cycle = first_cycle(ann, add_program())
    earn(ann, rex, cycle, "A", 50, "self_study")
    earn(ann, rex, cycle, "B", 21.99)
    expect office.renew(ann.client, cycle).text_at("error") == "The cycle is 0.01 hours short."

    last = office.submit(ann, cycle, "C", 0.01).int_at("id")
    expect office.renew(ann.client, cycle).text_at("code") == "review_pending"
    _ = office.credit(rex, last)
    renewal = office.renew(ann.client, cycle)
    expect renewal.status() == 201 and renewal.json_at("next.carried_in") == "0.00"
    expect renewal.text_at("next.starts_on") == "2028-01-01"
    expect ann.client.get("/certificates").text_at("items.0.deadline") == "2028-12-31"

    expect office.renew(ann.client, cycle).text_at("code") == "already_renewed"
    expect office.submit(ann, cycle, "D").text_at("code") == "already_renewed"
    expect office.renew(ann.client, renewal.int_at("next.id")).text_at("code") == "not_begun"
  })
}

test "carried hours are good for the next cycle only, and a course isn't credited there again" {
  with_server(() => {
    (ann, rex) = (add_person("ann"), add_person("rex", "reviewer"))
    program = add_program(with_rules: rules(required: 10, carryover_limit: 25))
    first = first_cycle(ann, program, "2025-01-01")
    earn(ann, rex, first, "A", 100, completed_on: "2025-06-01")
    second = office.renew(ann.client, first).int_at("next.id")
    expect ann.client.get("/cycles/{second}/standing").json_at("carried_expiring") == "15.00"
    expect office.submit(ann, second, "A", completed_on: "2026-06-01").text_at("code")
      == "duplicate_course"

    third = office.renew(ann.client, second).int_at("next.id")
    expect ann.client.get("/cycles/{third}").json_at("carried_in") == "0.00"
    expect office.renew(ann.client, third).text_at("code") == "hours_short"
  })
}

test "after an early renewal, a course from the rest of the cycle's dates fits in neither cycle" {
  with_server(() => {
    (cy, rex) = (add_person("cy"), add_person("rex", "reviewer"))
    cycle = first_cycle(cy, add_program(), "2026-06-01")
    earn(cy, rex, cycle, "A", 30, completed_on: "2026-06-01")
    next = office.renew(cy.client, cycle).int_at("next.id")

    for (target, status, code) in [(cycle, 409, "already_renewed"), (next, 400, "outside_cycle")] {
      refused = office.submit(cy, target, "B", completed_on: "2027-03-01")
      expect refused.status() == status and refused.text_at("code") == code
    }
  })
}

test "the closing cycle's limit applies, and the next has the program's new rules" {
  with_server(() => {
    (ann, rex, program) = (add_person("ann"), add_person("rex", "reviewer"), add_program())
    cycle = first_cycle(ann, program)
    earn(ann, rex, cycle, "A", 45)
    _ = office.change_program(admin(), program, rules(required: 50, carryover_limit: 2))
    renewal = office.renew(ann.client, cycle)
    expect renewal.json_at("renewed.carried_out") == "10.00"
      and renewal.json_at("next.carried_in") == "10.00"
    expect renewal.json_at("next.rules.required_hours") == "50.00"
  })
}

test "a cycle doesn't renew on a course that's credited twice, until one credit is canceled" {
  with_server(() => {
    (ann, rex) = (add_person("ann"), add_person("rex", "reviewer"))
    cycle = first_cycle(ann, add_program(), "2026-06-01")
    ids = ["Part A", "Part 🅰"].map(code => plain_sql.earn_with_older_key(rex, cycle, code, 15))
    standing = ann.client.get("/cycles/{cycle}/standing")
    expect standing.json_at("counted") == "30.00" and standing.json_at("short_by") == "0.00"
    expect rex.client.get("/unrenewed?within_days=365").int_at("items.0.cycle_id") == cycle

    for client in [ann.client, admin()] {
      refused = office.renew(client, cycle)
      expect refused.status() == 409 and refused.text_at("code") == "duplicate_course"
      expect refused.text_at("error").starts_with("Submissions {ids[0]} and {ids[1]} ")
    }

    _ = office.correct(rex, ids[1], 0)
    expect office.renew(ann.client, cycle).text_at("code") == "hours_short"
    earn(ann, rex, cycle, "B-1", 17)
    renewal = office.renew(ann.client, cycle)
    expect renewal.status() == 201 and renewal.json_at("next.carried_in") == "2.00"
  })
}

// Renews a first cycle that ends on 2026-05-31 as an older version did, with no hours to spare, and
// returns the next one's id.
fn renew_without_comparing(cycle_id: Int) -> Int {
  certificate_id = admin().get("/cycles/{cycle_id}").int_at("certificate_id")
  store([
    "update cycle set renewed_on = ends_on, carried_out = 0 where id = {cycle_id}",
    insert_next_cycle(0, "2026-06-01", certificate_id: certificate_id),
  ])

  admin().get("/certificates/{certificate_id}").int_at("cycle_id")
}

test "a repeat of an earlier cycle's credit stops a renewal, and a pair in earlier cycles doesn't" {
  with_server(() => {
    (bo, cy, rex) = (add_person("bo"), add_person("cy"), add_person("rex", "reviewer"))
    program = add_program()
    bos_first = first_cycle(bo, program, "2025-06-01")
    _ = plain_sql.earn_with_older_key(rex, bos_first, "Part A", 30)
    bos_second = renew_without_comparing(bos_first)
    repeat = plain_sql.earn_with_older_key(rex, bos_second, "Part 🅰", 5)
    _ = plain_sql.earn_with_older_key(rex, bos_second, "B-1", 30)

    cys_first = first_cycle(cy, program, "2025-06-01")
    for code in ["Part A", "Part 🅰"] { _ = plain_sql.earn_with_older_key(rex, cys_first, code, 15) }
    cys_second = renew_without_comparing(cys_first)
    _ = plain_sql.earn_with_older_key(rex, cys_second, "B-1", 30)

    expect office.renew(bo.client, bos_second).text_at("code") == "duplicate_course"
    _ = office.correct(rex, repeat, 0)
    expect office.renew(bo.client, bos_second).json_at("next.carried_in") == "0.00"

    // An administrator can see Bo's B-1 too.
    expect office.renew(admin(), cys_first).text_at("code") == "already_renewed"
    expect office.renew(admin(), cys_second).status() == 201
  })
}

test "a repeat with 20 corrections can't be canceled, though that keeps its cycle from renewing" {
  with_server(() => {
    (ed, rex) = (add_person("ed"), add_person("rex", "reviewer"))
    first = first_cycle(ed, add_program(), "2025-06-01")
    original = earn(ed, rex, first, "Part A", 30, completed_on: "2025-06-01")
    second = office.renew(ed.client, first).int_at("next.id")
    earn(ed, rex, second, "B-1", 30, completed_on: "2026-06-01")
    repeat = plain_sql.earn_with_older_key(rex, second, "Part 🅰", 5)
    for n in 1..=20 {
      expect office.correct(rex, repeat, Hours.units(500 - n)).status() == 200
    }

    for (refused, code) in [
      (office.correct(rex, repeat, 0), "too_many_corrections"),
      (office.correct(rex, original, 0), "already_renewed"),
      (office.renew(ed.client, second), "duplicate_course"),
    ] {
      expect refused.status() == 409 and refused.text_at("code") == code
    }
  })
}

test "only the holder or an administrator renews" {
  with_server(() => {
    (ann, bo, rex) = (add_person("ann"), add_person("bo"), add_person("rex", "reviewer"))
    cycle = first_cycle(ann, add_program(with_rules: rules(required: 0)))
    expect office.renew(bo.client, cycle).status() == 404
    expect office.renew(rex.client, cycle).status() == 403
    expect office.renew(admin(), cycle).int_at("next.holder_id") == ann.id
  })
}

test "when two renewals and a submission race, one wins, and no hours are stranded" {
  with_server(() => {
    (ann, rex) = (add_person("ann"), add_person("rex", "reviewer"))
    cycle = first_cycle(ann, add_program())
    earn(ann, rex, cycle, "A", 35)
    statuses = simulate(only: [], () => tasks.map_index(3, i => match i {
      0 => office.submit(ann, cycle, "B").status()
      1 => office.renew(ann.client, cycle).status()
      else => office.renew(admin(), cycle).status()
    }))

    expect statuses.sorted() == [201, 409, 409]
    expect admin().get("/cycles").int_at("items.size") == if statuses[0] == 201 { 1 } else { 2 }
  })
}

test "when a renewal races a higher requirement, one set of rules judges it" {
  with_server(() => {
    (ann, rex, program) = (add_person("ann"), add_person("rex", "reviewer"), add_program())
    cycle = first_cycle(ann, program)
    earn(ann, rex, cycle, "A", 35)
    statuses = simulate(only: [], () => tasks.map_index(2, i => match i {
      0 => office.renew(ann.client, cycle).status()
      else => office.change_program(admin(), program, rules(required: 40), true).status()
    }))

    all = ann.client.get("/cycles")
    required =
      List.filled_by(all.int_at("items.size"), i => all.json_at("items.{i}.rules.required_hours"))
    if statuses == [201, 200] {
      expect required == ["30.00", "40.00"]
    } else {
      expect statuses == [409, 200] and required == ["40.00"]
    }
  })
}

test "a renewal is saved whole or not at all, whatever fails" {
  with_server(() => {
    (ann, rex) = (add_person("ann"), add_person("rex", "reviewer"))
    cycle = first_cycle(ann, add_program())
    earn(ann, rex, cycle, "A", 35)
    first_try = simulate(() => office.renew(ann.client, cycle))
    retry = office.renew(ann.client, cycle)
    expect retry.status() == 201 or retry.text_at("code") == "already_renewed"
    if first_try.end is :status(201) { expect retry.status() == 409 }

    all = ann.client.get("/cycles")
    expect all.int_at("items.size") == 2 and all.json_at("items.1.carried_in") == "5.00"
  })
}

// This is about the scene's first cycle.
fn close_first(carried_out: Int, on: Str = "2027-03-01") -> Sql {
  "update cycle set renewed_on = {on}::date, carried_out = {carried_out} where id = 1"
}

test "the database refuses a renewal or carried hours that weren't earned" {
  with_server(() => {
    (ann, rex) = (add_person("ann"), add_person("rex", "reviewer"))
    cycle = first_cycle(ann, add_program())
    earn(ann, rex, cycle, "A", 50, "self_study")
    expect refused_by([close_first(0), insert_next_cycle(0)]) == "renewal_is_fully_earned"
    expect refused_by(["update cycle set carried_in = 30"]) == "renewal_is_final"
    earn(ann, rex, cycle, "B", 25)
    expect refused_by([close_first(4), insert_next_cycle(4)]) == "renewal_is_fully_earned"
    expect refused_by([close_first(3), insert_next_cycle(4)]) == "carried_from_the_last_cycle"
    store([close_first(3), insert_next_cycle(3)])

    // This breaks two rules. The older is named, unless the submission is gone by the commit.
    late = plain_sql.insert_submissions(cycle, ["C"])
    expect refused_by([late]) == "renewed_with_none_pending"
    expect refused_by([late, "delete from submission where status = 'pending'"])
      == "submission_fits_its_deadline"
  })
}

test "the database refuses a renewal or a carryover that leaves out the extra hours" {
  with_server(() => {
    (ann, rex) = (add_person("ann"), add_person("rex", "reviewer"))
    cycle = first_cycle(ann, add_program())
    earn(ann, rex, cycle, "A", 33)
    _ = office.extend(cycle, "2028-01-31", 3.01)
    expect refused_by([close_first(0), insert_next_cycle(0)]) == "renewal_is_fully_earned"
    _ = office.extend(cycle, "2028-01-31", 2)
    expect refused_by([close_first(3), insert_next_cycle(3)]) == "renewal_is_fully_earned"
    expect refused_by([close_first(1), insert_next_cycle(1, starts_on: "2028-02-01")])
      == "cycle_follows_the_last"
    store([close_first(1), insert_next_cycle(1)])
  })
}

test "the database lets make-up hours meet a requirement, but not carry over" {
  with_server(() => {
    (ann, rex) = (add_person("ann"), add_person("rex", "reviewer"))
    cycle = first_cycle(ann, add_program(), "2026-01-01")
    earn(ann, rex, cycle, "A", 28, completed_on: "2026-12-31")
    _ = office.extend(cycle, "2027-01-31")
    earn(ann, rex, cycle, "B", 5, "self_study", completed_on: "2027-01-01")
    expect refused_by([close_first(3), insert_next_cycle(3, "2027-01-01")])
      == "renewal_is_fully_earned"
    store([close_first(0), insert_next_cycle(0, "2027-01-01")])
  })
}

test "the database refuses a renewal that's early, strands a submission or leaves a gap" {
  with_server(() => {
    ann = add_person("ann")
    cycle = first_cycle(ann, add_program(with_rules: rules(required: 0)))
    pending = office.submit(ann, cycle, "A").int_at("id")
    expect refused_by([close_first(0), insert_next_cycle(0)]) == "renewed_with_none_pending"
    _ = ann.client.delete("/submissions/{pending}")

    expect refused_by([close_first(0)]) == "certificate_has_an_open_cycle"
    expect refused_by([insert_next_cycle(0)]) == plain_sql.unique_violation
    expect refused_by([close_first(0, on: "2026-12-31"), insert_next_cycle(0)])
      == "renewed_once_begun"
    expect refused_by([close_first(0), insert_next_cycle(0, starts_on: "2027-12-31")])
      == "cycle_follows_the_last"
    expect refused_by([close_first(0), insert_next_cycle(0, starts_on: "2028-01-02")])
      == "cycle_follows_the_last"
    expect refused_by([close_first(0), insert_next_cycle(0, number: 3)])
      == "carried_from_the_last_cycle"
    store([close_first(0, on: "2027-01-01"), insert_next_cycle(0)])
  })
}

test "the database keeps a certificate's cycles together, with their dates, and a renewal as it was" {
  with_server(() => {
    ann = add_person("ann")
    _ = office.renew(ann.client, first_cycle(ann, add_program(with_rules: rules(required: 0))))
    cases: [(Sql, Str)] = [
      ("delete from cycle where id = 1", "cycle_stays_with_its_certificate"),
      ("delete from cycle where id = 2", "certificate_has_an_open_cycle"),
      ("update cycle set carryover_limit = 5 where id = 1", "renewal_is_final"),
      ("update cycle set starts_on = starts_on - 1 where id = 2", "cycle_keeps_its_place"),
      ("update cycle set ends_on = ends_on + 1 where id = 2", "cycle_keeps_its_place"),
      ("update cycle set number = 3 where id = 2", "cycle_keeps_its_place"),
      (
        "insert into certificate (number, holder_id, program_id) values ('N-2', 2, 1)",
        "certificate_has_an_open_cycle",
      ),
    ]

    for (write, rule) in cases { expect refused_by([write]) == rule }
    expect refused_by(["delete from cycle where id = 2", insert_next_cycle(0)])
      == "cycle_stays_with_its_certificate"
    store(["update cycle set carryover_limit = 5 where id = 2"])
    expect refused_by(["update cycle set renewed_on = null, carried_out = null"])
      == plain_sql.unique_violation
  })
}
