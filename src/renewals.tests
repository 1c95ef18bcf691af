import keys
import sql
import tasks
import server/scenarios
import ./office {
  add_person, add_program, admin, database_refuses, earn, first_cycle, rules, with_server,
}

with scenarios
with Keys, keys.KeyChecks = office.test_keys()

test "a certificate renews once its hours are credited and within their caps, and only once" {
  with_server(() => {
    (ann, rex) = (add_person("ann"), add_person("rex", "reviewer"))
    cycle = first_cycle(ann, add_program())
    earn(ann, rex, cycle, "A", 50, "self_study")
    earn(ann, rex, cycle, "B", 21.99)
    expect office.renew(ann.client, cycle).text_at("error") == "The cycle is 0.01 hours short."

    last = office.submit(ann, cycle, "C", 0.01).int_at("id")
    expect office.renew(ann.client, cycle).text_at("code") == "review_pending"
    _ = office.credit(rex, last)
    renewal = office.renew(ann.client, cycle)
    expect renewal.status() == 201 and renewal.json_at("next.carried_in") == "0.00"
    expect renewal.text_at("next.starts_on") == "2028-01-01"
    expect ann.client.get("/certificates").text_at("items.0.deadline") == "2028-12-31"

    expect office.renew(ann.client, cycle).text_at("code") == "already_renewed"
    expect office.submit(ann, cycle, "D").text_at("code") == "already_renewed"
    expect office.renew(ann.client, renewal.int_at("next.id")).text_at("code") == "not_begun"
  })
}

test "carried hours are good for the next cycle only, and a course isn't credited there again" {
  with_server(() => {
    (ann, rex) = (add_person("ann"), add_person("rex", "reviewer"))
    program = add_program(with_rules: rules(required: 10, carryover_limit: 25))
    first = first_cycle(ann, program, "2025-01-01")
    earn(ann, rex, first, "A", 100, completed_on: "2025-06-01")
    second = office.renew(ann.client, first).int_at("next.id")
    expect ann.client.get("/cycles/{second}/standing").json_at("carried_expiring") == "15.00"
    expect office.submit(ann, second, "A", completed_on: "2026-06-01").text_at("code")
      == "duplicate_course"

    third = office.renew(ann.client, second).int_at("next.id")
    expect ann.client.get("/cycles/{third}").json_at("carried_in") == "0.00"
    expect office.renew(ann.client, third).text_at("code") == "hours_short"
  })
}

test "the closing cycle's limit applies, and the next has the program's new rules" {
  with_server(() => {
    (ann, rex, program) = (add_person("ann"), add_person("rex", "reviewer"), add_program())
    cycle = first_cycle(ann, program)
    earn(ann, rex, cycle, "A", 45)
    _ = office.change_program(admin(), program, rules(required: 50, carryover_limit: 2))
    renewal = office.renew(ann.client, cycle)
    expect renewal.json_at("renewed.carried_out") == "10.00"
      and renewal.json_at("next.carried_in") == "10.00"
    expect renewal.json_at("next.rules.required_hours") == "50.00"
  })
}

test "only the holder or an administrator renews" {
  with_server(() => {
    (ann, bo, rex) = (add_person("ann"), add_person("bo"), add_person("rex", "reviewer"))
    cycle = first_cycle(ann, add_program(with_rules: rules(required: 0)))
    expect office.renew(bo.client, cycle).status() == 404
    expect office.renew(rex.client, cycle).status() == 403
    expect office.renew(admin(), cycle).int_at("next.holder_id") == ann.id
  })
}

test "when two renewals and a submission race, one wins, and no hours are stranded" {
  with_server(() => {
    (ann, rex) = (add_person("ann"), add_person("rex", "reviewer"))
    cycle = first_cycle(ann, add_program())
    earn(ann, rex, cycle, "A", 35)
    statuses = simulate(only: [], () => tasks.map_index(3, i => match i {
      0 => office.submit(ann, cycle, "B").status()
      1 => office.renew(ann.client, cycle).status()
      else => office.renew(admin(), cycle).status()
    }))

    expect statuses.sorted() == [201, 409, 409]
    expect admin().get("/cycles").int_at("items.size") == if statuses[0] == 201 { 1 } else { 2 }
  })
}

test "a renewal is saved whole or not at all, whatever fails" {
  with_server(() => {
    (ann, rex) = (add_person("ann"), add_person("rex", "reviewer"))
    cycle = first_cycle(ann, add_program())
    earn(ann, rex, cycle, "A", 35)
    first_try = simulate(() => office.renew(ann.client, cycle))
    retry = office.renew(ann.client, cycle)
    expect retry.status() == 201 or retry.text_at("code") == "already_renewed"
    if first_try.end is :status(201) { expect retry.status() == 409 }

    all = ann.client.get("/cycles")
    expect all.int_at("items.size") == 2 and all.json_at("items.1.carried_in") == "5.00"
  })
}

test "the database refuses a renewal or carried hours that weren't earned" {
  with_server(() => {
    (ann, rex) = (add_person("ann"), add_person("rex", "reviewer"))
    cycle = first_cycle(ann, add_program())
    earn(ann, rex, cycle, "A", 50, "self_study")
    expect database_refuses("update cycle set renewed_on = '2027-03-01', carried_out = 0")
    expect database_refuses("update cycle set carried_in = 30")
    earn(ann, rex, cycle, "B", 25)
    expect database_refuses("update cycle set renewed_on = '2027-03-01', carried_out = 4")
    expect not database_refuses("update cycle set renewed_on = '2027-03-01', carried_out = 3")
    expect database_refuses("update cycle set renewed_on = null, carried_out = null")

    expect database_refuses("""
      insert into submission (cycle_id, holder_id, provider, course_code, course_key, category, hours, completed_on)
      values (1, 2, 'Acme', 'C', 'c', 'live', 1, '2027-02-01')
      """)
    expect database_refuses("{add_second_cycle} 4)")
    expect not database_refuses("{add_second_cycle} 3)")
  })
}

// It lacks only the value of `carried_in`.
const add_second_cycle: Sql = """
  insert into cycle (certificate_id, holder_id, number, starts_on, ends_on, required_hours,
    carryover_limit, category_caps, carried_in)
  values (1, 2, 2, '2028-01-01', '2028-12-31', 30, 10, '\{}',
  """
