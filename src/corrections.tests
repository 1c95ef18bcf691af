// Tests of correcting a credit.
import json
import keys
import sql
import tasks
import server/scenarios { anonymous }
import ./access
import ./hours { Hours }
import ./office { Person, add_person, add_program, admin, correct, earn, first_cycle, with_server }
import ./plain_sql { all_rows, refused_by, store }

with scenarios
with Keys, keys.KeyChecks = office.test_keys()

test "a credit that's corrected down no longer earns a renewal, and its holder sees why" {
  with_server(() => {
    (cy, rex, roy) =
      (add_person("cy"), add_person("rex", "reviewer"), add_person("roy", "reviewer"))
    cycle = first_cycle(cy, add_program(months: 24), "2025-04-01")
    id = office.submit(cy, cycle, "A", 40).int_at("id")
    decision = office.credit(rex, id, `{"note":"Seen."}`)
    expect decision.json_at("corrections") == "[]"
    expect rex.client.get("/unrenewed").int_at("items.0.cycle_id") == cycle

    scenarios.move_clock(2h)
    reply = correct(roy, id, 4, "It was \"4\", not 40.")
    expect reply.status() == 200 and reply.json_at("credited_hours") == "4.00"
    expect rex.client.get("/unrenewed").int_at("items.size") == 0
    expect rex.client.get("/shortfalls").json_at("items.0.short_by") == "26.00"
    expect office.renew(cy.client, cycle).text_at("code") == "hours_short"

    seen = cy.client.get("/submissions/{id}")
    expect seen.body == reply.body and cy.client.get("/submissions").json_at("items.0") == seen.body
    expect seen.int_at("corrections.size") == 1
    expect seen.json_at("corrections.0.from") == "40.00"
      and seen.json_at("corrections.0.to") == "4.00"
    expect seen.int_at("corrections.0.reviewer_id") == roy.id
    expect seen.text_at("corrections.0.note") == `It was "4", not 40.`
    expect seen.text_at("corrections.0.corrected_at").starts_with("2027-03-01T11:00")
    for field in ["status", "reviewer_id", "decided_at", "note"] {
      expect seen.json_at(field) == decision.json_at(field)
    }
  })
}

test "a credit can be corrected up to what was submitted, and caps still apply" {
  with_server(() => {
    (di, rex) = (add_person("di"), add_person("rex", "reviewer"))
    cycle = first_cycle(di, add_program(months: 24))
    self_study = earn(di, rex, cycle, "A", 12, "self_study")
    live = office.submit(di, cycle, "B", 20).int_at("id")
    _ = office.credit(rex, live, `{"hours":2}`)
    path = "/cycles/{cycle}/standing"
    expect di.client.get(path).json_at("counted") == "10.00"

    too_many = correct(rex, live, 20.01)
    expect too_many.status() == 400 and too_many.text_at("code") == "more_than_submitted"
    expect correct(rex, live, 20).status() == 200
      and di.client.get(path).json_at("counted") == "28.00"
    expect correct(rex, live, 20).text_at("code") == "unchanged"

    expect correct(rex, self_study, 9).status() == 200
    standing = di.client.get(path)
    expect standing.json_at("counted") == "28.00" and standing.json_at("over_cap") == "1.00"
  })
}

test "a correction to 0 cancels the credit, and the course may be submitted again" {
  with_server(() => {
    (ed, rex) = (add_person("ed"), add_person("rex", "reviewer"))
    cycle = first_cycle(ed, add_program(months: 24))
    id = earn(ed, rex, cycle, "WEB-1", 5)

    canceled = correct(rex, id, 0)
    expect canceled.text_at("status") == "rejected" and canceled.json_at("credited_hours") == "null"
    expect canceled.int_at("corrections.size") == 1
    expect canceled.json_at("corrections.0.from") == "5.00"
      and canceled.json_at("corrections.0.to") == "0.00"
    expect correct(rex, id, 5).text_at("code") == "not_credited"
    expect ed.client.delete("/submissions/{id}").text_at("code") == "already_decided"

    earn(ed, rex, cycle, "WEB-1", 5, "self_study")
    expect ed.client.get("/cycles/{cycle}/standing").json_at("counted") == "5.00"
    expect office.submit(ed, cycle, "WEB-1").text_at("code") == "duplicate_course"
  })
}

test "a credit can be corrected past its deadline, but not once it's renewed" {
  with_server(() => {
    (ann, rex) = (add_person("ann"), add_person("rex", "reviewer"))
    cycle = first_cycle(ann, add_program(months: 24), "2023-03-10")
    id = earn(ann, rex, cycle, "A", 40, completed_on: "2024-01-01")
    expect correct(rex, id, 34).status() == 200

    next = office.renew(ann.client, cycle).int_at("next.id")
    expect correct(rex, id, 30).text_at("code") == "already_renewed"
    expect ann.client.get("/cycles/{next}").json_at("carried_in") == "4.00"
  })
}

test "only a reviewer corrects, and a refusal changes nothing" {
  with_server(() => {
    (ann, cy, rex) = (add_person("ann"), add_person("cy"), add_person("rex", "reviewer"))
    program = add_program(with_rules: office.rules(required: 0))
    (closed, cycle) = (first_cycle(ann, program), first_cycle(cy, program))
    (renewed, id) = (earn(ann, rex, closed, "A", 5), earn(cy, rex, cycle, "A", 5))
    rejected = office.reject(rex, office.submit(ann, closed, "B").int_at("id")).int_at("id")
    pending = office.submit(cy, cycle, "B").int_at("id")
    _ = office.renew(ann.client, closed)

    (before, path) = (all_rows(), "/submissions/{id}/correct")
    for (client, status) in [
      (admin(), 403),
      (cy.client, 403),
      (ann.client, 403),
      (anonymous(), 401),
    ] {
      expect client.post(path, `{"hours":4,"note":"Seen."}`).status() == status
    }

    for body in [
      `{"hours":4}`,
      `{"hours":4,"note":""}`,
      `{"hours":4,"note":"n"}`.replace(`"n"`, json.quote("n".repeat(2001))),
      `{"hours":4,"note":"\u0000"}`,
      `{"note":"Seen."}`,
      `{"hours":-1,"note":"Seen."}`,
      `{"hours":4.001,"note":"Seen."}`,
    ] {
      expect rex.client.post(path, body).status() == 400
    }

    // Where two reasons apply, the first in NOTES.md is given.
    for (target, amount, status, code) in [
      (pending, 4, 409, "not_credited"),
      (rejected, 0, 409, "not_credited"),
      (renewed, 0, 409, "already_renewed"),
      (renewed, 6, 409, "already_renewed"),
      (id, 6, 400, "more_than_submitted"),
      (id, 5, 409, "unchanged"),
    ] {
      reply = correct(rex, target, Hours.units(amount * 100))
      expect reply.status() == status and reply.text_at("code") == code
    }

    expect correct(rex, 99, 4).status() == 404
    expect all_rows() == before
  })
}

test "a submission takes 20 corrections, and shows the oldest first" {
  with_server(() => {
    (ann, rex) = (add_person("ann"), add_person("rex", "reviewer"))
    id = earn(ann, rex, first_cycle(ann, add_program()), "A", 5)
    for n in 1..=20 {
      expect correct(rex, id, Hours.units(n), "Try {n}").status() == 200
    }

    before = all_rows()
    expect correct(rex, id, 0.2).text_at("code") == "unchanged"
    for amount in [Hours.units(0), Hours.units(500)] {
      reply = correct(rex, id, amount)
      expect reply.status() == 409 and reply.text_at("code") == "too_many_corrections"
    }

    expect all_rows() == before
    seen = ann.client.get("/submissions/{id}")
    for n in 1..=20 { expect seen.text_at("corrections.{n - 1}.note") == "Try {n}" }
  })
}

// ## Races and retries

test "when a correction and a renewal race, the renewal has the corrected hours or comes first" {
  amount = each(0, 4, 35)
  with_server(() => {
    (ann, rex) = (add_person("ann"), add_person("rex", "reviewer"))
    cycle = first_cycle(ann, add_program())
    id = earn(ann, rex, cycle, "A", 40)
    (correction, renewal) = office.race(
      () => correct(rex, id, Hours.units(amount * 100)),
      () => office.renew(ann.client, cycle),
    )

    standing = ann.client.get("/cycles/{cycle}/standing")
    if correction.status() != 200 {
      expect correction.text_at("code") == "already_renewed"
      expect standing.json_at("approved") == "40.00"
        and renewal.json_at("next.carried_in") == "10.00"
    } else if amount == 35 {
      expect standing.json_at("approved") == "35.00"
        and renewal.json_at("next.carried_in") == "5.00"
    } else {
      expect standing.json_at("approved") == "{amount}.00"
        and renewal.text_at("code") == "hours_short"
    }
  })
}

test "when three reviewers correct at once, each starts from the last, and the limit holds" {
  with_server(() => {
    ann = add_person("ann")
    reviewers = ["rex", "roy", "rue"].map(name => add_person(name, "reviewer"))
    id = earn(ann, reviewers[0], first_cycle(ann, add_program()), "A", 5)
    for n in 1..=18 { _ = correct(reviewers[0], id, Hours.units(n)) }
    statuses = simulate(only: [], () => tasks.map_index(3, i => {
      correct(reviewers[i], id, Hours.units(100 + i)).status()
    }))

    expect statuses.sorted() == [200, 200, 409]
    seen = ann.client.get("/submissions/{id}")
    expect seen.int_at("corrections.size") == 20
    expect seen.json_at("corrections.19.from") == seen.json_at("corrections.18.to")
    expect seen.json_at("corrections.19.to") == seen.json_at("credited_hours")
  })
}

test "a correction is saved once, whatever fails, and a late retry doesn't undo the next" {
  with_server(() => {
    (ann, rex) = (add_person("ann"), add_person("rex", "reviewer"))
    id = earn(ann, rex, first_cycle(ann, add_program()), "A", 5)
    retrying = Person { ..rex, client: rex.client.with_header("idempotency-key", "k") }
    _ = simulate(() => correct(retrying, id, 4))
    expect correct(retrying, id, 4).int_at("corrections.size") == 1

    expect correct(rex, id, 3).status() == 200 and correct(retrying, id, 4).status() == 200
    seen = ann.client.get("/submissions/{id}")
    expect seen.json_at("credited_hours") == "3.00" and seen.int_at("corrections.size") == 2
  })
}

// ## The database's own rules

// Returns an update of the first submission that adds a correction, and also sets `more`.
fn correction_by(reviewer_id: Int, from: Int, to: Int, more: Sql = "") -> Sql {
  """
    update submission set credited_hours = nullif({to}::numeric, 0),
      status = case when {to}::numeric = 0 then 'rejected' else 'credited' end,
      corrector_id = {reviewer_id}, corrections = corrections || jsonb_build_object(
        'from', {from}::numeric, 'to', {to}::numeric, 'reviewer_id', {reviewer_id}::bigint,
        'corrected_at', now(), 'note', 'Recounted.') {more}
    where id = 1
    """
}

test "the database changes a credit only with a correction that says so, and keeps each one" {
  with_server(() => {
    (ann, rex, roy) =
      (add_person("ann"), add_person("rex", "reviewer"), add_person("roy", "reviewer"))
    earn(ann, rex, first_cycle(ann, add_program()), "A", 5)
    store([correction_by(roy.id, 5, 4)])

    for write in [
      correction_by(roy.id, 5, 3),
      correction_by(roy.id, 4, 4),
      correction_by(roy.id, 4, 3, more: ", reviewer_id = {roy.id}"),
      correction_by(roy.id, 4, 3, more: ", decided_at = '2020-01-01'"),
      correction_by(roy.id, 4, 3, more: ", note = 'Changed.'"),
    ] {
      expect refused_by([write]) == "decision_is_only_corrected"
    }

    next = `{"from":4,"to":3,"reviewer_id":4,"corrected_at":"2027-03-01T10:00:00Z","note":"Again."}`
    histories: [Sql] = [
      "corrections",
      "jsonb_build_array({next}::text::jsonb)",
      "jsonb_set(corrections, '\{0,note}', '\"Changed.\"') || {next}::text::jsonb",
      "corrections || ({next}::text::jsonb || '\{\"to\":2}')",
      "corrections || ({next}::text::jsonb - 'note')",
      "corrections || ({next}::text::jsonb || '\{\"note\":null}')",
      "corrections || ({next}::text::jsonb || '\{\"reviewer_id\":3}')",
    ]

    for history in histories {
      expect refused_by(["update submission set credited_hours = 3, corrections = {history}"])
        == "decision_is_only_corrected"
    }

    store([
      "update submission set credited_hours = 3, corrections = corrections || {next}::text::jsonb",
    ])
    store([correction_by(rex.id, 3, 0)])
    expect refused_by([correction_by(rex.id, 0, 5)]) == "decision_is_only_corrected"

    seen = ann.client.get("/submissions/1")
    expect seen.int_at("corrections.size") == 3 and seen.text_at("corrections.1.note") == "Again."
  })
}

test "the database takes a correction only from a reviewer, of a credit in an open cycle" {
  with_server(() => {
    (ann, rex) = (add_person("ann"), add_person("rex", "reviewer"))
    cycle = first_cycle(ann, add_program(with_rules: office.rules(required: 0)))
    id = office.submit(ann, cycle, "A").int_at("id")
    expect refused_by([
      correction_by(rex.id, 0, 5, more: ", reviewer_id = {rex.id}, decided_at = now()"),
    ]) == "decision_is_only_corrected"

    _ = office.credit(rex, id)
    for other in [ann.id, access.first_administrator_id] {
      expect refused_by([correction_by(other, 5, 4)]) == "corrected_by_a_reviewer"
    }

    _ = office.renew(ann.client, cycle)
    expect refused_by([correction_by(rex.id, 5, 4)]) == "corrected_before_renewal"
  })
}
