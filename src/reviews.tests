import keys
import sql
import tasks
import server/scenarios { anonymous }
import ./access
import ./office { add_person, add_program, admin, first_cycle, with_server }
import ./plain_sql { all_rows, credit_by, refused_by, store }

with scenarios
with Keys, keys.KeyChecks = office.test_keys()

test "a reviewer credits all of a submission's hours or fewer, and never more" {
  with_server(() => {
    (ann, rex) = (add_person("ann"), add_person("rex", "reviewer"))
    cycle = first_cycle(ann, add_program())
    (whole, part) =
      (office.submit(ann, cycle, "A").int_at("id"), office.submit(ann, cycle, "B").int_at("id"))
    expect office.credit(rex, whole).json_at("credited_hours") == "5.00"

    expect office.credit(rex, part, `{"hours":5.01}`).text_at("code") == "more_than_submitted"
    expect office.credit(rex, part, `{"hours":3.5,"note":"Left early."}`).status() == 200
    seen = ann.client.get("/submissions/{part}")
    expect seen.text_at("status") == "credited" and seen.json_at("credited_hours") == "3.50"
    expect seen.int_at("reviewer_id") == rex.id and seen.text_at("note") == "Left early."
  })
}

test "only a reviewer decides" {
  with_server(() => {
    ann = add_person("ann")
    id = office.submit(ann, first_cycle(ann, add_program()), "A").int_at("id")
    for person in [ann, add_person("ada", "administrator")] {
      expect office.credit(person, id).status() == 403 and office.reject(person, id).status() == 403
    }
  })
}

// The access test can't try this, since a decision only works once.
test "a decision changes its own submission alone, and one that's refused changes nothing" {
  decision = each(Status.credited, Status.rejected)
  with_server(() => {
    (ann, bo, rex) = (add_person("ann"), add_person("bo"), add_person("rex", "reviewer"))
    program = add_program()
    cycle = first_cycle(ann, program)
    id = office.submit(ann, cycle, "A").int_at("id")
    _ = office.submit(ann, cycle, "B")
    _ = office.submit(bo, first_cycle(bo, program), "A")
    former = add_person("roy", "reviewer")
    _ = admin().delete("/accounts/{former.id}/token")

    path = "/submissions/{id}/{if decision == :credited { "credit" } else { "reject" }}"
    (others, pending) = (all_rows(except_submission: id), ann.client.get("/submissions/{id}").body)
    for (client, status) in [
      (ann.client, 403),
      (bo.client, 403),
      (admin(), 403),
      (former.client, 401),
      (anonymous(), 401),
    ] {
      expect client.post(path, `{"note":"Seen."}`).status() == status
      expect all_rows(except_submission: id) == others
        and ann.client.get("/submissions/{id}").body == pending
    }

    expect rex.client.post(path, `{"note":"Seen."}`).text_at("status") == decision.name
    expect all_rows(except_submission: id) == others
  })
}

test "a submission is decided once, and a rejection frees its course while a credit doesn't" {
  with_server(() => {
    (ann, rex) = (add_person("ann"), add_person("rex", "reviewer"))
    cycle = first_cycle(ann, add_program())
    rejected = office.submit(ann, cycle, "A").int_at("id")
    expect office.reject(rex, rejected).text_at("status") == "rejected"
    credited = office.submit(ann, cycle, "A").int_at("id")
    expect office.credit(rex, credited).status() == 200
    expect office.submit(ann, cycle, "A").text_at("code") == "duplicate_course"

    for id in [rejected, credited] {
      expect office.credit(rex, id).text_at("code") == "already_decided"
      expect office.reject(rex, id).text_at("code") == "already_decided"
      expect ann.client.delete("/submissions/{id}").text_at("code") == "already_decided"
    }
  })
}

test "when a credit, a rejection and a withdrawal race, one wins" {
  // A credit takes the most statements, so it only wins if it starts first.
  head_start = each(0ms, 10ms, 30ms)
  with_server(() => {
    (ann, rex, roy) =
      (add_person("ann"), add_person("rex", "reviewer"), add_person("roy", "reviewer"))
    id = office.submit(ann, first_cycle(ann, add_program()), "A").int_at("id")
    statuses = simulate(only: [], () => tasks.map_index(3, i => {
      if i > 0 and head_start > 0ms { _ = tasks.sleep(head_start) }
      match i {
        0 => office.credit(rex, id).status()
        1 => office.reject(roy, id).status()
        else => ann.client.delete("/submissions/{id}").status()
      }
    }))

    after = admin().get("/submissions/{id}")
    match statuses[..] {
      [200, 409, 409] => expect after.text_at("status") == "credited"
      [409, 200, 409] => expect after.text_at("status") == "rejected"
      else => expect statuses == [404, 404, 204] and after.status() == 404
    }
  })
}

test "of two spellings that an older key let in, one is credited, even in a race" {
  with_server(() => {
    (ann, bo, rex) = (add_person("ann"), add_person("bo"), add_person("rex", "reviewer"))
    program = add_program()
    office.earn(bo, rex, first_cycle(bo, program), "ETH-101", 5)
    cycle = first_cycle(ann, program)
    ids = ["ETH-101", "eth 101"].map(code => plain_sql.store_with_older_key(cycle, code))

    replies = simulate(only: [], () => tasks.map_index(2, i => office.credit(rex, ids[i])))
    expect replies.map(reply => reply.status()).sorted() == [200, 409]
    refused = if replies[0].status() == 409 { 0 } else { 1 }
    expect replies[refused].text_at("code") == "duplicate_course"
    expect office.reject(rex, ids[refused]).status() == 200
  })
}

test "the database refuses to overwrite or delete a credit, or to hold one course key twice" {
  with_server(() => {
    (ann, rex) = (add_person("ann"), add_person("rex", "reviewer"))
    cycle = first_cycle(ann, add_program())
    _ = office.credit(rex, office.submit(ann, cycle, "A").int_at("id"))
    _ = office.submit(ann, cycle, "B")

    expect refused_by(["update submission set credited_hours = 1 where id = 1"])
      == "decision_is_only_corrected"
    expect refused_by(["delete from submission where id = 1"]) == "decision_stays_with_its_cycle"
    expect refused_by([
      "update submission set course_key = (select course_key from submission where id = 1) where id = 2",
    ]) == plain_sql.unique_violation
    store([credit_by(rex.id, submission_id: 2)])
  })
}

test "the database takes a credit only as a reviewer's decision on a pending submission" {
  with_server(() => {
    (ann, bo, rex) = (add_person("ann"), add_person("bo"), add_person("rex", "reviewer"))
    _ = office.submit(ann, first_cycle(ann, add_program()), "A")

    for reviewer in [ann, rex] {
      decided = plain_sql.insert_submissions(1, ["B"], also: [
        ("status", "'credited'"),
        ("credited_hours", "5"),
        ("reviewer_id", "{reviewer.id}"),
        ("decided_at", "now()"),
      ])
      expect refused_by([decided]) == "submission_begins_pending"
    }

    for id in [ann.id, bo.id, access.first_administrator_id] {
      expect refused_by([credit_by(id)]) == "decided_by_a_reviewer"
    }

    expect refused_by(["update account set role = 'reviewer' where id = {bo.id}", credit_by(bo.id)])
      == "role_is_final"
    store([credit_by(rex.id)])
  })
}

test "the database keeps a pending submission as it was sent" {
  with_server(() => {
    (ann, program) = (add_person("ann"), add_program())
    _ = office.submit(ann, first_cycle(ann, program), "A")
    other_cycle = first_cycle(ann, program, "2026-01-01")
    changes: [Sql] = [
      "cycle_id = {other_cycle}",
      "course_code = 'B'",
      "course_key = 'b'",
      "category = 'self_study'",
      "hours = 50",
      "completed_on = '2020-01-01'",
    ]

    for change in changes {
      expect refused_by(["update submission set {change}"]) == "submission_stays_as_sent"
    }
  })
}
