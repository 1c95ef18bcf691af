// Tests of deleting a certificate.
import keys
import sql
import server/scenarios { Reply, TestClient, anonymous }
import ./hours { Hours }
import ./office { Person, add_person, add_program, admin, first_cycle, with_server }
import ./plain_sql { all_rows, refused_by, store }

with scenarios
with Keys, keys.KeyChecks = office.test_keys()

data Issued { id: Int, cycle: Int }

fn issue(holder: Person, program: Int, number: Str, starts_on: Str = "2026-06-01") -> Issued {
  reply = office.issue(holder, program, number, starts_on)
  Issued { id: reply.int_at("id"), cycle: reply.int_at("cycle_id") }
}

fn Issued.paths(self) -> List<Text> {
  ["/certificates/{@id}", "/cycles/{@cycle}", "/cycles/{@cycle}/standing"]
}

fn submit(holder: Person, under: Issued, code: Str, amount: Hours = 5) -> Reply {
  office.submit(holder, under.cycle, code, amount, completed_on: "2026-09-01")
}

test "a deleted certificate is gone for everyone, and the right one can take its number" {
  with_server(() => {
    (ann, rex, program) =
      (add_person("ann"), add_person("rex", "reviewer"), add_program(months: 24))
    mistake = issue(ann, program, "RN-1", "2024-02-01")
    overdue = "/shortfalls?include_overdue=true"
    expect rex.client.get(overdue).text_at("items.0.deadline") == "2026-01-31"

    expect office.delete_certificate(mistake.id).status() == 204
    for path in [overdue, "/unrenewed"] { expect rex.client.get(path).json_at("items") == "[]" }
    for person in [ann, rex] {
      for path in mistake.paths() { expect person.client.get(path).status() == 404 }
      for path in ["/certificates", "/cycles"] {
        expect person.client.get(path).json_at("items") == "[]"
      }
    }

    expect office.delete_certificate(mistake.id).status() == 404

    right = office.issue(ann, program, "rn-1", "2026-02-01")
    expect right.status() == 201 and right.text_at("deadline") == "2028-01-31"
    expect right.json_at("is_expired") == "false"
    expect right.int_at("id") != mistake.id and right.int_at("cycle_id") != mistake.cycle
    for path in mistake.paths() { expect ann.client.get(path).status() == 404 }
    expect office.renew(ann.client, mistake.cycle).status() == 404
    expect office.extend(mistake.cycle, "2026-03-01").status() == 404
  })
}

test "a certificate's submissions go with it, and their courses can be submitted under another" {
  with_server(() => {
    (bo, rex, program) = (add_person("bo"), add_person("rex", "reviewer"), add_program(months: 24))
    (right, mistake) = (issue(bo, program, "RN-2"), issue(bo, program, "RN-3"))
    pending = submit(bo, mistake, "A-1").int_at("id")
    rejected = office.reject(rex, submit(bo, mistake, "A-2").int_at("id")).int_at("id")
    expect submit(bo, right, "A-1").text_at("code") == "duplicate_course"

    expect office.delete_certificate(mistake.id).status() == 204
    for person in [bo, rex] {
      for id in [pending, rejected] {
        expect person.client.get("/submissions/{id}").status() == 404
      }

      for path in ["/submissions", "/submissions?status=pending"] {
        expect person.client.get(path).json_at("items") == "[]"
      }
    }

    expect office.credit(rex, pending).status() == 404
    expect submit(bo, mistake, "A-1").status() == 404
    expect submit(bo, right, "A-1").status() == 201
  })
}

test "a deletion changes no other record, and the number's next holder inherits nothing" {
  with_server(() => {
    (cy, di, rex) = (add_person("cy"), add_person("di"), add_person("rex", "reviewer"))
    program = add_program(months: 24)
    kept = issue(cy, program, "RN-4")
    _ = office.credit(rex, submit(cy, kept, "A-1", 12).int_at("id"))
    _ = office.reject(rex, submit(cy, kept, "A-2").int_at("id"))
    _ = submit(di, issue(di, program, "RN-6"), "A-1")
    before = all_rows()

    mistake = issue(cy, program, "RN-5")
    expect office.extend(mistake.cycle, "2028-06-30").status() == 200
    expect office.delete_certificate(mistake.id).status() == 204
    expect all_rows() == before

    held = cy.client.get("/certificates")
    expect held.int_at("items.size") == 1 and held.text_at("items.0.number") == "RN-4"
    standing = cy.client.get("/cycles/{kept.cycle}/standing")
    expect standing.json_at("counted") == "12.00" and standing.json_at("short_by") == "18.00"

    dis = office.issue(di, program, "RN-5", "2026-06-01")
    expect dis.status() == 201 and dis.text_at("deadline") == "2028-05-31"
    expect di.client.get("/cycles/{dis.int_at("cycle_id")}").json_at("extensions") == "[]"
  })
}

test "only an administrator deletes a certificate" {
  with_server(() => {
    (cy, di, rex) = (add_person("cy"), add_person("di"), add_person("rex", "reviewer"))
    id = issue(di, add_program(months: 24), "RN-5").id
    for tried in [id, 99] {
      for other in [di, cy, rex] {
        expect office.delete_certificate(tried, by: other.client).status() == 403
      }

      expect office.delete_certificate(tried, by: anonymous()).status() == 401
    }

    expect di.client.get("/certificates/{id}").status() == 200
    expect office.delete_certificate(99).status() == 404
    ada = add_person("ada", "administrator")
    expect office.delete_certificate(id, by: ada.client).status() == 204
  })
}

test "a certificate with credited hours is kept, until a reviewer has canceled them all" {
  with_server(() => {
    (ann, rex) = (add_person("ann"), add_person("rex", "reviewer"))
    mistake = issue(ann, add_program(with_rules: office.rules(self_study_cap: 0)), "RN-1")
    office.earn(ann, rex, mistake.cycle, "A", 5)
    office.earn(ann, rex, mistake.cycle, "B", 0.01, "self_study")

    for submission in [1, 2] {
      before = all_rows()
      refusal = office.delete_certificate(mistake.id)
      expect refusal.status() == 409 and refusal.text_at("code") == "has_credited_hours"
      expect all_rows() == before
      expect office.correct(rex, submission, 0).status() == 200
    }

    expect office.delete_certificate(mistake.id).status() == 204
    expect ann.client.get("/submissions").json_at("items") == "[]"
  })
}

test "a certificate that was renewed is kept, whether or not it has credited hours" {
  has_credit = each(false, true)
  with_server(() => {
    (ann, rex) = (add_person("ann"), add_person("rex", "reviewer"))
    renewed = issue(ann, add_program(with_rules: office.rules(required: 0)), "RN-1", "2026-01-01")
    next = office.renew(ann.client, renewed.cycle).int_at("next.id")
    if has_credit { office.earn(ann, rex, next, "A", 5) }

    before = all_rows()
    refusal = office.delete_certificate(renewed.id)
    expect refusal.status() == 409 and refusal.text_at("code") == "already_renewed"

    // This one's id is that of the other's open cycle, so a mix-up of the two would show.
    expect office.delete_certificate(issue(ann, 1, "RN-2").id).status() == 204
    expect all_rows() == before
  })
}

// ## Races and retries

// Each has the statuses that it and the deletion get if it comes first.
table Rival | own: Int | deletion: Int {
  submit    | 201      | 204
  extend    | 200      | 204
  credit    | 200      | 409
  renew     | 201      | 409
  delete    | 204      | 404
}

test "a write that races a deletion gets 404, goes with the certificate, or keeps all of it" {
  rival = each(Rival.all)
  with_server(() => {
    (ann, rex) = (add_person("ann"), add_person("rex", "reviewer"))
    program = add_program(with_rules: office.rules(required: 0))
    before = all_rows()
    mistake = issue(ann, program, "RN-1")
    _ = office.reject(rex, submit(ann, mistake, "A").int_at("id"))
    if rival == :credit { _ = submit(ann, mistake, "B") }

    (write, deletion) = office.race(
      () => match rival {
        :submit => submit(ann, mistake, "B")
        :extend => office.extend(mistake.cycle, "2027-06-30")
        :credit => office.credit(rex, 2)
        :renew => office.renew(ann.client, mistake.cycle)
        :delete => office.delete_certificate(mistake.id)
      },
      () => office.delete_certificate(mistake.id),
    )

    statuses = [write.status(), deletion.status()]
    expect statuses == [404, 204] or statuses == [rival.own, rival.deletion]
    if statuses[1] == 409 {
      for path in mistake.paths() { expect ann.client.get(path).status() == 200 }
      expect ann.client.get("/submissions/1").status() == 200
    } else {
      expect all_rows() == before
    }
  })
}

test "a certificate is deleted whole or not at all, whatever fails, and a retry finishes the job" {
  with_server(() => {
    (ann, rex, program) = (add_person("ann"), add_person("rex", "reviewer"), add_program())
    without_it = all_rows()
    mistake = issue(ann, program, "RN-1")
    _ = office.reject(rex, submit(ann, mistake, "A").int_at("id"))
    _ = submit(ann, mistake, "B")
    with_it = all_rows()

    retrying = admin().with_header("idempotency-key", "k")
    reply = simulate(() => office.delete_certificate(mistake.id, by: retrying))
    left = all_rows()
    expect left == without_it or (left == with_it and reply.end is not :status(204))

    expect office.delete_certificate(mistake.id, by: retrying).status() == 204
    expect all_rows() == without_it
  })
}

test "a write that's repeated after the deletion neither shows a record nor brings it back" {
  with_server(() => {
    (ann, _) = (add_person("ann"), add_program())
    course = `{"provider":"Acme","course_code":"A","category":"live","hours":5,"completed_on":"2027-02-01"}`
    writes: [(TestClient, Str, Str)] = [
      (
        admin(),
        "/certificates",
        `{"number":"RN-1","holder_id":2,"program_id":1,"starts_on":"2027-01-01"}`,
      ),
      (ann.client, "/cycles/1/submissions", course),
      (admin(), "/cycles/1/extend", `{"until":"2028-01-31","note":"Was ill."}`),
    ]

    for (client, path, body) in writes {
      keyed = client.with_header("idempotency-key", path)
      for _ in 0..2 { expect keyed.post(path, body).int_at("id") == 1 }
    }

    expect office.delete_certificate(1).status() == 204
    for (client, path, body) in writes {
      expect client.with_header("idempotency-key", path).post(path, body).status() == 409
    }

    expect admin().get("/certificates").json_at("items") == "[]"
  })
}

// ## The database's own rules

const delete_all: [Sql] = ["delete from submission", "delete from cycle", "delete from certificate"]

test "the database lets a certificate be deleted whole, but not in part" {
  with_server(() => {
    (ann, rex) = (add_person("ann"), add_person("rex", "reviewer"))
    _ = office.reject(rex, office.submit(ann, first_cycle(ann, add_program()), "A").int_at("id"))

    expect refused_by(delete_all[..1]) == "decision_stays_with_its_cycle"
    expect refused_by(delete_all[..2]) == "certificate_has_an_open_cycle"
    for skipped in [1, 2] {
      expect refused_by(delete_all[skipped..]) == plain_sql.foreign_key_violation
    }

    store(delete_all)
  })
}

test "the database keeps a credit or a renewal, even if its whole certificate is deleted" {
  with_server(() => {
    (ann, rex) = (add_person("ann"), add_person("rex", "reviewer"))
    cycle = first_cycle(ann, add_program(with_rules: office.rules(required: 0)))
    office.earn(ann, rex, cycle, "A", 5)
    expect refused_by(delete_all) == "decision_stays_with_its_cycle"

    expect office.correct(rex, 1, 0).status() == 200
    expect office.renew(admin(), cycle).status() == 201
    expect refused_by(delete_all) == "cycle_stays_with_its_certificate"
  })
}
