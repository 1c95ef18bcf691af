// Tests of extending a deadline.
import json
import keys
import sql
import tasks
import server/scenarios { anonymous }
import ./access { first_administrator_id }
import ./hours { Hours }
import ./office { add_person, add_program, admin, first_cycle, with_server }
import ./plain_sql { all_rows, insert_certificate, refused_by, store }

with scenarios
with Keys, keys.KeyChecks = office.test_keys()

test "a cycle with no extension has its last day as its deadline, wherever it's shown" {
  with_server(() => {
    ann = add_person("ann")
    cycle = first_cycle(ann, add_program(with_rules: office.rules(required: 0)))
    shown = ann.client.get("/cycles/{cycle}")
    expect shown.text_at("deadline") == "2027-12-31" and shown.json_at("extensions") == "[]"
    expect shown.json_at("renewed_on") == "null"
    expect ann.client.get("/cycles").json_at("items.0") == shown.body

    renewal = office.renew(ann.client, cycle)
    expect renewal.json_at("renewed") == ann.client.get("/cycles/{cycle}").body
    expect renewal.text_at("next.deadline") == "2028-12-31"
  })
}

test "an extension moves the deadline but not the cycle's end, and its holder sees who gave it" {
  with_server(() => {
    (ann, rex, ada) =
      (add_person("ann"), add_person("rex", "reviewer"), add_person("ada", "administrator"))
    cycle = first_cycle(ann, add_program(months: 24), "2025-02-01")
    office.earn(ann, rex, cycle, "A-1", 28, completed_on: "2027-01-31")
    expect ann.client.get("/certificates/1").json_at("is_expired") == "true"
    expect rex.client.get("/shortfalls").int_at("items.size") == 0

    reply = office.extend(cycle, "2027-04-30", by: ada.client)
    seen = ann.client.get("/cycles/{cycle}")
    expect reply.status() == 200 and reply.body == seen.body
    expect seen.text_at("ends_on") == "2027-01-31" and seen.text_at("deadline") == "2027-04-30"
    expect seen.int_at("extensions.size") == 1
    expect seen.text_at("extensions.0.until") == "2027-04-30"
    expect seen.json_at("extensions.0.extra_hours") == "0.00"
    expect seen.int_at("extensions.0.administrator_id") == ada.id
    expect seen.text_at("extensions.0.granted_at").starts_with("2027-03-01T09:00")
    expect seen.text_at("extensions.0.note") == "Was ill."

    certificate = ann.client.get("/certificates/1")
    expect certificate.text_at("deadline") == "2027-04-30"
    expect certificate.json_at("is_expired") == "false"
    short = rex.client.get("/shortfalls")
    expect short.int_at("items.0.days_left") == 60 and short.json_at("items.0.short_by") == "2.00"
  })
}

test "only an administrator extends, to a later day within a year, and a refusal changes nothing" {
  with_server(() => {
    (gus, rex) = (add_person("gus"), add_person("rex", "reviewer"))
    program = add_program(with_rules: office.rules(required: 0), months: 24)
    (cycle, renewed) = (first_cycle(gus, program, "2025-02-01"), first_cycle(gus, program))
    _ = office.renew(gus.client, renewed)

    before = all_rows()
    for (client, status) in [(gus.client, 403), (rex.client, 403), (anonymous(), 401)] {
      expect office.extend(cycle, "2027-04-30", by: client).status() == status
    }

    for body in [
      `{"until":"2027-04-30"}`,
      `{"until":"2027-04-30","note":""}`,
      `{"until":"2027-04-30","note":"n"}`.replace(`"n"`, json.quote("n".repeat(2001))),
      `{"until":"2027-04-30","note":"\u0000"}`,
      `{"until":"2027-04-31","note":"Was ill."}`,
      `{"note":"Was ill."}`,
      `{"until":"2027-04-30","extra_hours":-0.01,"note":"Was ill."}`,
      `{"until":"2027-04-30","extra_hours":100.01,"note":"Was ill."}`,
      `{"until":"2027-04-30","extra_hours":1.001,"note":"Was ill."}`,
    ] {
      expect admin().post("/cycles/{cycle}/extend", body).status() == 400
    }

    for (target, until, status, code) in [
      (renewed, "2029-01-01", 409, "already_renewed"),
      (renewed, "2020-01-01", 409, "already_renewed"),
      (cycle, "2027-01-31", 400, "not_later"),
      (cycle, "2028-02-01", 400, "too_long"),
      (cycle, "9999-12-31", 400, "too_long"),
    ] {
      reply = office.extend(target, until)
      expect reply.status() == status and reply.text_at("code") == code
    }

    expect office.extend(99, "2027-04-30").status() == 404
    expect all_rows() == before

    expect office.extend(cycle, "2028-01-31").status() == 200
    expect office.extend(cycle, "2027-12-31").text_at("code") == "not_later"
  })
}

test "a cycle takes 20 extensions, and shows the oldest first" {
  with_server(() => {
    ann = add_person("ann")
    cycle = first_cycle(ann, add_program())
    for day in 1..=20 {
      expect office.extend(cycle, "2028-01-{day.zero_pad(2)}").status() == 200
    }

    before = all_rows()
    expect office.extend(cycle, "2028-01-19").text_at("code") == "not_later"
    expect office.extend(cycle, "2028-12-31").text_at("code") == "too_long"
    reply = office.extend(cycle, "2028-01-21")
    expect reply.status() == 409 and reply.text_at("code") == "too_many_extensions"
    expect all_rows() == before

    seen = ann.client.get("/cycles/{cycle}")
    for day in 1..=20 {
      expect seen.text_at("extensions.{day - 1}.until") == "2028-01-{day.zero_pad(2)}"
    }
  })
}

test "a cycle at either end of the calendar can be extended" {
  (starts_on, until) = each(("0001-01-01", "0001-06-30"), ("9999-11-01", "9999-12-31"))
  with_server(() => {
    cycle = first_cycle(add_person("ann"), add_program(months: 1), starts_on)
    expect office.extend(cycle, until).text_at("deadline") == until
    expect admin().get("/certificates/1").text_at("deadline") == until
  })
}

test "renewing a cycle that's extended past the next one's end makes its certificate expire" {
  with_server(() => {
    (di, rex) = (add_person("di"), add_person("rex", "reviewer"))
    cycle = first_cycle(di, add_program(months: 3), "2026-04-01")
    expect office.extend(cycle, "2027-03-31").status() == 200
    office.earn(di, rex, cycle, "A", 30, completed_on: "2026-04-01")
    expect di.client.get("/certificates/1").json_at("is_expired") == "false"

    renewal = office.renew(di.client, cycle)
    expect renewal.status() == 201 and renewal.text_at("next.starts_on") == "2026-07-01"
    expect renewal.text_at("next.deadline") == "2026-09-30"
    expect di.client.get("/certificates/1").json_at("is_expired") == "true"

    overdue = rex.client.get("/shortfalls?include_overdue=true")
    expect overdue.int_at("items.0.holder_id") == di.id
    expect overdue.int_at("items.0.days_left") == -152
    expect overdue.json_at("items.0.short_by") == "30.00"
  })
}

// ## Extra hours

test "extra hours count for the lists, the renewal and the carryover, in that cycle alone" {
  with_server(() => {
    (ann, rex) = (add_person("ann"), add_person("rex", "reviewer"))
    cycle = first_cycle(ann, add_program(), "2026-04-01")
    office.earn(ann, rex, cycle, "A", 35)
    expect office.extend(cycle, "2027-04-30", 5.01).json_at("rules.required_hours") == "30.00"
    expect ann.client.get("/cycles/{cycle}/standing").json_at("required") == "35.01"
    expect rex.client.get("/shortfalls").json_at("items.0.short_by") == "0.01"
    expect rex.client.get("/unrenewed").int_at("items.size") == 0
    expect office.renew(ann.client, cycle).text_at("code") == "hours_short"

    _ = office.extend(cycle, "2027-04-30", 5)
    expect rex.client.get("/shortfalls").int_at("items.size") == 0
    expect rex.client.get("/unrenewed").int_at("items.0.cycle_id") == cycle

    _ = office.extend(cycle, "2027-04-30", 1.5)
    renewal = office.renew(ann.client, cycle)
    expect renewal.json_at("renewed.extensions.0.extra_hours") == "5.01"
    expect renewal.json_at("next.carried_in") == "3.50"
    expect renewal.text_at("next.starts_on") == "2027-04-01"
    next = renewal.int_at("next.id")
    expect ann.client.get("/cycles/{next}/standing").json_at("required") == "30.00"
  })
}

test "extra hours that are sent as null stay as they were" {
  with_server(() => {
    bo = add_person("bo")
    cycle = first_cycle(bo, add_program(), "2026-06-01")
    expect office.extend(cycle, "2027-06-30", 4).status() == 200

    body = `{"until":"2027-07-31","extra_hours":null,"note":"Still ill."}`
    expect admin().post("/cycles/{cycle}/extend", body).json_at("extensions.1.extra_hours")
      == "4.00"
    expect bo.client.get("/cycles/{cycle}/standing").json_at("required") == "34.00"
  })
}

test "carried hours can meet extra hours" {
  with_server(() => {
    (ann, rex) = (add_person("ann"), add_person("rex", "reviewer"))
    first = first_cycle(ann, add_program(with_rules: office.rules(required: 4)), "2026-01-01")
    office.earn(ann, rex, first, "A", 14, completed_on: "2026-06-01")
    second = office.renew(ann.client, first).int_at("next.id")
    _ = office.extend(second, "2028-01-31", 5)

    standing = ann.client.get("/cycles/{second}/standing")
    expect standing.json_at("carried_spent") == "9.00"
    expect standing.json_at("carried_expiring") == "1.00"
    expect office.renew(ann.client, second).json_at("next.carried_in") == "0.00"
  })
}

test "the most extra hours can be added to the largest requirement" {
  with_server(() => {
    cycle = first_cycle(add_person("ann"), add_program(with_rules: office.rules(required: 10_000)))
    _ = office.extend(cycle, "2028-01-31", 100)
    expect admin().get("/cycles/{cycle}/standing").json_at("required") == "10100.00"
    expect admin().get("/shortfalls?within_days=999").json_at("items.0.short_by") == "10100.00"
  })
}

test "new rules keep a cycle's extra hours, and don't reach one that's past its end" {
  with_server(() => {
    program = add_program(months: 24)
    eds = first_cycle(add_person("ed"), program, "2025-04-01")
    _ = office.extend(eds, "2027-06-30", 2)
    expect admin().get("/shortfalls?within_days=121").int_at("items.0.cycle_id") == eds
    expect admin().get("/shortfalls?within_days=120").int_at("items.size") == 0

    fays = first_cycle(add_person("fay"), program, "2025-02-01")
    _ = office.extend(fays, "2027-06-30")
    _ = office.change_program(admin(), program, office.rules(required: 40), applies_now: true)
    expect admin().get("/cycles/{eds}/standing").json_at("required") == "42.00"
    expect admin().get("/cycles/{fays}/standing").json_at("required") == "30.00"

    expect office.extend(eds, "2027-07-31").json_at("extensions.1.extra_hours") == "2.00"
    expect admin().get("/cycles/{eds}/standing").json_at("required") == "42.00"
  })
}

// ## Races and retries

test "when an extension and a renewal race, the renewal covers the extra hours or comes first" {
  extra = each(2, 6)
  with_server(() => {
    (ann, rex) = (add_person("ann"), add_person("rex", "reviewer"))
    cycle = first_cycle(ann, add_program())
    office.earn(ann, rex, cycle, "A", 35)
    (extension, renewal) = office.race(
      () => office.extend(cycle, "2028-01-31", Hours.units(extra * 100)),
      () => office.renew(ann.client, cycle),
    )

    granted = ann.client.get("/cycles/{cycle}").int_at("extensions.size")
    if extension.status() != 200 {
      expect extension.text_at("code") == "already_renewed"
      expect granted == 0 and renewal.json_at("next.carried_in") == "5.00"
    } else if extra == 2 {
      expect granted == 1 and renewal.json_at("next.carried_in") == "3.00"
    } else {
      expect granted == 1 and renewal.text_at("code") == "hours_short"
    }
  })
}

test "when two extensions race, the later date stands, and extra hours that were given aren't lost" {
  with_server(() => {
    cycle = first_cycle(add_person("ann"), add_program())
    replies = simulate(only: [], () => tasks.map_index(2, i => match i {
      0 => office.extend(cycle, "2028-01-31", 3)
      else => office.extend(cycle, "2028-02-29")
    }))

    seen = admin().get("/cycles/{cycle}")
    expect replies[1].body == seen.body and seen.text_at("deadline") == "2028-02-29"
    if replies[0].status() == 200 {
      expect seen.json_at("extensions.1.extra_hours") == "3.00"
    } else {
      expect replies[0].text_at("code") == "not_later" and seen.int_at("extensions.size") == 1
    }
  })
}

test "an extension is saved once, whatever fails, and a late retry doesn't undo the next" {
  with_server(() => {
    cycle = first_cycle(add_person("ann"), add_program())
    retrying = admin().with_header("idempotency-key", "k")
    _ = simulate(() => office.extend(cycle, "2028-01-31", 5, by: retrying))
    expect office.extend(cycle, "2028-01-31", 5, by: retrying).int_at("extensions.size") == 1

    expect office.extend(cycle, "2028-01-31", 0).status() == 200
    expect office.extend(cycle, "2028-01-31", 5, by: retrying).status() == 200
    expect admin().get("/cycles/{cycle}").int_at("extensions.size") == 2
    expect admin().get("/cycles/{cycle}/standing").json_at("required") == "30.00"
  })
}

// ## The database's own rules

// Returns an update of the first cycle that adds an extension, and also sets `more`.
fn extension_by(account_id: Int, until: Str, extra_hours: Int = 0, more: Sql = "") -> Sql {
  """
    update cycle set extended_until = {until}::text::date, extra_hours = {extra_hours},
      extender_id = {account_id}, extensions = extensions || jsonb_build_object(
        'until', {until}::text, 'extra_hours', {extra_hours}::numeric,
        'administrator_id', {account_id}::bigint, 'granted_at', now(), 'note', 'Ill.') {more}
    where id = 1
    """
}

test "the database moves a deadline only with an extension that says so, and keeps each one" {
  with_server(() => {
    ann = add_person("ann")
    cycle = first_cycle(ann, add_program())
    store([extension_by(first_administrator_id, "2028-02-01", 3)])

    changes: [Sql] = [
      "extended_until = '2028-03-01'",
      "extra_hours = 0",
      "extensions = '[]'",
      "extensions = jsonb_set(extensions, '\{0,note}', '\"Changed.\"')",
    ]

    for change in changes {
      expect refused_by(["update cycle set {change}"]) == "extension_is_only_added"
    }

    next = `{"until":"2028-03-01","extra_hours":3,"administrator_id":1,"granted_at":"2027-03-01T10:00:00Z","note":"Again."}`
    histories: [Sql] = [
      "jsonb_build_array({next}::text::jsonb)",
      "extensions || ({next}::text::jsonb || '\{\"until\":\"2028-03-02\"}')",
      "extensions || ({next}::text::jsonb || '\{\"extra_hours\":0}')",
      "extensions || ({next}::text::jsonb || '\{\"administrator_id\":2}')",
      "extensions || ({next}::text::jsonb || '\{\"note\":null}')",
      "extensions || ({next}::text::jsonb - 'granted_at')",
    ]

    move: Sql = "update cycle set extended_until = '2028-03-01'"
    for history in histories {
      expect refused_by(["{move}, extensions = {history}"]) == "extension_is_only_added"
    }

    store(["{move}, extensions = extensions || {next}::text::jsonb"])
    expect refused_by([extension_by(first_administrator_id, "2028-02-29")])
      == "deadline_never_moves_earlier"

    seen = ann.client.get("/cycles/{cycle}")
    expect seen.text_at("deadline") == "2028-03-01" and seen.text_at("ends_on") == "2027-12-31"
    expect seen.int_at("extensions.size") == 2 and seen.text_at("extensions.1.note") == "Again."
  })
}

test "the database takes an extension only from an administrator, within limits, in an open cycle" {
  with_server(() => {
    (ann, rex) = (add_person("ann"), add_person("rex", "reviewer"))
    cycle = first_cycle(ann, add_program(with_rules: office.rules(required: 0)))
    for other in [ann, rex] {
      expect refused_by([extension_by(other.id, "2028-02-01")]) == plain_sql.foreign_key_violation
    }

    for write in [
      extension_by(rex.id, "2028-02-01", more: ", extender_role = 'reviewer'"),
      extension_by(first_administrator_id, "2027-12-31"),
      extension_by(first_administrator_id, "2028-12-31"),
      extension_by(first_administrator_id, "2028-02-01", 101),
      extension_by(first_administrator_id, "2028-02-01", -1),
    ] {
      expect refused_by([write]) == plain_sql.check_violation
    }

    extended: [(Sql, Sql)] = [("extended_until", "'2028-02-01'"), ("extender_id", "1")]
    expect refused_by([insert_certificate("N-2", ann.id, also: extended)])
      == "cycle_begins_unextended"

    _ = office.renew(admin(), cycle)
    expect refused_by([extension_by(first_administrator_id, "2028-02-01")]) == "renewal_is_final"
  })
}
