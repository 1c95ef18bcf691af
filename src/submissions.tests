import keys
import tasks
import server/scenarios
import ./office { Person, add_person, add_program, admin, first_cycle, with_server }
import ./plain_sql { credit_by, insert_submissions, store }

with scenarios
with Keys, keys.KeyChecks = office.test_keys()

test "a submission is its holder's alone, though staff see it" {
  with_server(() => {
    (ann, bo, rex) = (add_person("ann"), add_person("bo"), add_person("rex", "reviewer"))
    cycle = first_cycle(ann, add_program())
    id = office.submit(ann, cycle, "A1", 2.5).int_at("id")
    expect ann.client.get("/submissions/{id}").json_at("hours") == "2.50"
    expect rex.client.get("/submissions?status=pending&cycle_id={cycle}").int_at("items.0.id") == id
    expect rex.client.get("/submissions?status=credited").int_at("items.size") == 0

    expect bo.client.get("/submissions/{id}").status() == 404
    expect bo.client.get("/submissions?cycle_id={cycle}").int_at("items.size") == 0
    for other in [bo, rex] {
      expect office.submit(other, cycle, "B1").status() == 404
      expect other.client.delete("/submissions/{id}").status() == 404
    }
  })
}

test "a course has to be completed, within the cycle's dates and in one of its categories" {
  with_server(() => {
    (ann, program) = (add_person("ann"), add_program())
    (cycle, ended) = (first_cycle(ann, program), first_cycle(ann, program, "2026-01-01"))
    expect office.submit(ann, cycle, "A", completed_on: "2027-01-01").status() == 201
    expect office.submit(ann, cycle, "B", completed_on: "2027-03-01").status() == 201
    expect office.submit(ann, ended, "C", completed_on: "2026-12-31").status() == 201

    expect office.submit(ann, cycle, "D", completed_on: "2026-12-31").text_at("code")
      == "outside_cycle"
    expect office.submit(ann, ended, "D", completed_on: "2027-01-01").text_at("code")
      == "outside_cycle"
    expect office.submit(ann, cycle, "D", completed_on: "2027-03-02").text_at("code")
      == "not_completed"
    expect office.submit(ann, cycle, "D", category: "selfstudy").text_at("code")
      == "unknown_category"
    expect office.submit(ann, cycle, "D", 0).text_at("field") == "hours"
  })
}

test "a professional can't repeat a pending course, but can submit one that they withdrew" {
  with_server(() => {
    (ann, bo, program) = (add_person("ann"), add_person("bo"), add_program())
    (cycle, other_certificate) = (first_cycle(ann, program), first_cycle(ann, add_program("Law")))
    id = office.submit(ann, cycle, "ETH-101").int_at("id")
    expect office.submit(ann, cycle, "eth 101", category: "self_study").text_at("code")
      == "duplicate_course"
    expect office.submit(ann, other_certificate, "ETH-101").text_at("code") == "duplicate_course"
    expect office.submit(bo, first_cycle(bo, program), "ETH-101").status() == 201

    expect ann.client.delete("/submissions/{id}").status() == 204
    expect office.submit(ann, other_certificate, "ETH-101").status() == 201
  })
}

test "a course that's stored under an older key is still its holder's, until it's rejected" {
  with_server(() => {
    (ann, bo, rex) = (add_person("ann"), add_person("bo"), add_person("rex", "reviewer"))
    program = add_program()
    cycle = first_cycle(ann, program)
    stored = plain_sql.store_with_older_key(cycle, "ETH-101")
    expect office.submit(ann, cycle, "eth 101").text_at("code") == "duplicate_course"
    expect office.submit(ann, cycle, "ETH-102").status() == 201
    expect office.submit(bo, first_cycle(bo, program), "ETH-101").status() == 201

    expect office.reject(rex, stored).status() == 200
    expect office.submit(ann, cycle, "eth 101").status() == 201
  })
}

test "a letter or a number in a circle or a square is a repeat of the plain one, and of no other" {
  with_server(() => {
    (ann, bo, program) = (add_person("ann"), add_person("bo"), add_program())
    (anns, bos) = (first_cycle(ann, program), first_cycle(bo, program))
    for code in ["Part A", "Part 1", "Part 10", "ETH-101"] {
      expect office.submit(ann, anns, code).status() == 201
    }

    for code in ["Part 🅐", "Part 🅰", "Part A©", "Part ❶", "Part ➀", "Part ❿", "🅴🆃🅷-101"] {
      refused = office.submit(ann, anns, code)
      expect refused.status() == 409 and refused.text_at("code") == "duplicate_course"
    }

    expect office.submit(ann, anns, "Part 🅱").status() == 201
    expect office.submit(ann, anns, "Part B").text_at("code") == "duplicate_course"
    for code in ["Part 🅰", "Part 🅱"] { expect office.submit(bo, bos, code).status() == 201 }
  })
}

test "courses are told apart by spelling alone, which can refuse a new one or miss a repeat" {
  with_server(() => {
    fay = add_person("fay")
    cycle = first_cycle(fay, add_program(), "2026-06-01")
    for code in ["Level I-II", "ETH-101", "Unit 1½", "ETH-1O1", "Unit 1 1/2"] {
      expect office.submit(fay, cycle, code, completed_on: "2026-06-01").status() == 201
    }

    refused = office.submit(fay, cycle, "Level III", completed_on: "2026-06-01")
    expect refused.status() == 409 and refused.text_at("code") == "duplicate_course"
  })
}

test "a stored course is a repeat of what it spells today, and not of what its key was made from" {
  with_server(() => {
    ann = add_person("ann")
    cycle = first_cycle(ann, add_program())
    store([
      insert_submissions(cycle, ["Part 🅰"], key: "sha256('acme part')", also: [
        ("key_version", "3"),
      ]),
    ])

    expect office.submit(ann, cycle, "Part A").text_at("code") == "duplicate_course"
    for code in ["Part 🅱", "Part"] { expect office.submit(ann, cycle, code).status() == 201 }
  })
}

// This character grows the most when it's normalized.
fn longest_code(number: Int) -> Text { "\u{fdfa}".repeat(200 - "{number}".size) + "{number}" }

// Stores pending submissions of the longest codes, numbered from 1, under an older key.
fn fill_with_older_keys(cycle_id: Int, count: Int) {
  codes = List.filled_by(count, index => longest_code(index + 1))
  store([insert_submissions(cycle_id, codes, key: "int8send(place)")])
}

test "a full cycle of older keys with the longest names doesn't stop the holder's next course" {
  with_server(() => {
    (ann, rex, program) = (add_person("ann"), add_person("rex", "reviewer"), add_program())
    fill_with_older_keys(first_cycle(ann, program, "2026-01-01"), max_per_cycle)
    office.earn(ann, rex, first_cycle(ann, program), "A", 5)
  })
}

test "a full cycle of older keys with the longest names renews, unless its last course is a repeat" {
  set_time_limit(5m)
  with_server(() => {
    (ann, rex, program) = (add_person("ann"), add_person("rex", "reviewer"), add_program())
    (full, other) = (first_cycle(ann, program, "2026-01-01"), first_cycle(ann, program))
    fill_with_older_keys(full, max_per_cycle)
    credits = List.filled_by(max_per_cycle, index => credit_by(rex.id, index + 1))
    store(credits)

    repeat = plain_sql.earn_with_older_key(rex, other, longest_code(max_per_cycle), 30)
    for cycle in [full, other] {
      expect office.renew(ann.client, cycle).text_at("code") == "duplicate_course"
    }

    _ = office.correct(rex, repeat, 0)
    expect office.renew(ann.client, full).status() == 201
  })
}

test "a rejected submission still takes up room in a full cycle, and a withdrawn one doesn't" {
  with_server(() => {
    (ann, rex) = (add_person("ann"), add_person("rex", "reviewer"))
    cycle = first_cycle(ann, add_program(), "2026-06-01")
    fill_with_older_keys(cycle, 1000)

    expect office.reject(rex, 1).status() == 200
    refused = office.submit(ann, cycle, "A", completed_on: "2026-06-01")
    expect refused.status() == 409 and refused.text_at("code") == "too_many_submissions"

    expect ann.client.delete("/submissions/2").status() == 204
    expect office.submit(ann, cycle, "A", completed_on: "2026-06-01").status() == 201
  })
}

type CourseCount = Int where 1 <= it <= max_per_cycle

test "however many courses a holder has stored, just those are repeats" (
  stored: CourseCount,
  drawn: CourseCount,
) {
  set_time_limit(5m)
  with_server(() => {
    (ann, rex, program) = (add_person("ann"), add_person("rex", "reviewer"), add_program())
    fill_with_older_keys(first_cycle(ann, program, "2026-01-01"), stored)
    cycle = first_cycle(ann, program)
    for number in [min(drawn, stored), stored] {
      expect office.submit(ann, cycle, longest_code(number)).text_at("code") == "duplicate_course"
    }

    office.earn(ann, rex, cycle, longest_code(stored + 1), 5)
  })
}

test "when a course is submitted three times at once, one is accepted" {
  with_server(() => {
    ann = add_person("ann")
    cycle = first_cycle(ann, add_program())
    expect tasks.map_index(3, _ => office.submit(ann, cycle, "A1").status()).sorted()
      == [201, 409, 409]
  })
}

test "a retry under the same key is answered as the first try was, even if a reply is lost" {
  with_server(() => {
    ann = add_person("ann")
    cycle = first_cycle(ann, add_program())
    retrying = Person { ..ann, client: ann.client.with_header("idempotency-key", "k") }
    _ = simulate(only: [:lost_reply], () => office.submit(retrying, cycle, "A1"))
    expect office.submit(retrying, cycle, "A1").status() == 201
    expect admin().get("/submissions").int_at("items.size") == 1
  })
}
