import keys
import tasks
import server/scenarios
import ./characters { chars_that_are }
import ./office { add_person, add_program, admin, rules, with_server }
import ./plain_sql { insert_certificate, refused_by, store }

with scenarios
with Keys, keys.KeyChecks = office.test_keys()

test "a new certificate has a first cycle, which keeps the rules that it opened under" {
  with_server(() => {
    (ann, program) = (add_person("ann"), add_program())
    issued = office.issue(ann, program, "N-1")
    expect issued.status() == 201 and issued.text_at("deadline") == "2027-12-31"

    expect office.change_program(admin(), program, rules(required: 99)).status() == 200
    cycle = ann.client.get("/cycles/{issued.int_at("cycle_id")}")
    expect cycle.int_at("number") == 1 and cycle.json_at("carried_in") == "0.00"
    expect cycle.json_at("rules.required_hours") == "30.00"
  })
}

test "a certificate is good through its deadline" {
  with_server(() => {
    (ann, program) = (add_person("ann"), add_program())
    expect office.issue(ann, program, "N-1", "2026-03-02").json_at("is_expired") == "false"
    expect office.issue(ann, program, "N-2", "2026-03-01").json_at("is_expired") == "true"
  })
}

test "staff see every certificate and cycle, and a professional only their own" {
  with_server(() => {
    (ann, bo, rex) = (add_person("ann"), add_person("bo"), add_person("rex", "reviewer"))
    program = add_program()
    issued = office.issue(ann, program, "N-1")
    _ = office.issue(bo, program, "N-2")
    (id, cycle_id) = (issued.int_at("id"), issued.int_at("cycle_id"))

    for path in ["/certificates/{id}", "/cycles/{cycle_id}"] {
      expect ann.client.get(path).status() == 200 and rex.client.get(path).status() == 200
      expect bo.client.get(path).status() == 404
    }

    for path in ["/certificates?holder_id={ann.id}", "/cycles?certificate_id={id}"] {
      expect rex.client.get(path).int_at("items.size") == 1
      expect bo.client.get(path).int_at("items.size") == 0
    }

    expect rex.client.get("/certificates").int_at("items.size") == 2
  })
}

test "a certificate needs a professional, a program, a new number and real dates" {
  with_server(() => {
    (ann, rex, program) = (add_person("ann"), add_person("rex", "reviewer"), add_program())
    expect office.issue(rex, program, "N-1").text_at("field") == "holder_id"
    expect office.issue(ann, 99, "N-1").text_at("field") == "program_id"
    for starts_on in ["9999-06-01", "0000-01-01", "2027-02-30"] {
      expect office.issue(ann, program, "N-1", starts_on).status() == 400
    }

    expect office.issue(ann, program, "N-1").status() == 201
    expect office.issue(ann, program, "N-1").text_at("code") == "number_taken"
    expect rex.client.post("/certificates", "\{}").status() == 403
  })
}

test "a number is taken in any case of A to Z, and with any spaces at its ends" {
  with_server(() => {
    (ann, bo, program) = (add_person("ann"), add_person("bo"), add_program())
    for number in ["RN-1", " é-abcdefghijklmnopqrstuvwxyz  "] {
      expect office.issue(ann, program, number).text_at("number") == number
    }

    for number in ["rn-1", " RN-1 ", "rN-1   ", "é-ABCDEFGHIJKLMNOPQRSTUVWXYZ"] {
      expect office.issue(bo, program, number).text_at("code") == "number_taken"
    }

    // Any other difference makes another number. The last has a Kelvin sign, whose lower case is k.
    for number in [
      "RN-01",
      "RN -1",
      "RN1",
      "É-abcdefghijklmnopqrstuvwxyz",
      "é-abcdefghij\u{212a}lmnopqrstuvwxyz",
    ] {
      expect office.issue(bo, program, number).status() == 201
    }
  })
}

test "a number with a stray character is refused, even if it's also taken" {
  with_server(() => {
    (ann, bo, program) = (add_person("ann"), add_person("bo"), add_program())
    _ = office.issue(ann, program, "RN-1")
    for number in ["RN-1\t", "RN-1\n", "RN-1\u{a0}", "RN-1\u{200b}", "RN\u{2013}2", "\u{200b}"] {
      refused = office.issue(bo, program, number)
      expect refused.status() == 400 and refused.text_at("field") == "number"
    }

    expect office.issue(bo, program, " rn-1 ").text_at("code") == "number_taken"
    for number in ["RN 1", "ÄRZ/12.3", "第123号"] {
      expect office.issue(bo, program, number).status() == 201
    }
  })
}

test "a number that was stored with a stray character keeps working, and reserves no other" {
  with_server(() => {
    (ann, rex, program) = (add_person("ann"), add_person("rex", "reviewer"), add_program())
    cycle = office.first_cycle(ann, program)
    stray: Text = "RN-9\t"
    store(["update certificate set number = {stray}"])
    expect ann.client.get("/certificates/1").text_at("number") == stray
    office.earn(ann, rex, cycle, "A", 30)
    expect admin().get("/unrenewed?within_days=365").text_at("items.0.certificate_number") == stray
    expect office.renew(ann.client, cycle).status() == 201

    expect office.issue(ann, program, stray).text_at("field") == "number"
    expect office.issue(ann, program, "RN-9").status() == 201
  })
}

fn is_accepted(number: Str) -> Bool {
  body = json.object().put("holder_id", 2).put("program_id", 1).put("starts_on", "2027-01-01")
  json.try_decode<NewCertificate>(body.put("number", number).finish()) is not none
}

test "of all of Unicode, a number takes just visible letters, their accents, digits and plain ASCII" {
  set_time_limit(5m)
  blanks = ['\u{13441}', '\u{13442}', '\u{16fe4}']
  invisible = Set.of(chars_that_are("Default_Ignorable_Code_Point") + blanks)
  ascii = chars_that_are("ASCII")[0x20..0x7f]
  anywhere =
    Set.of(chars_that_are("L") + chars_that_are("Nd") + ['〇'] + ascii).difference(invisible)
  accents = Set.of(chars_that_are("Mn") + chars_that_are("Mc")).difference(invisible)
  all = chars_that_are("Any")
  expect all.filter(c => is_accepted("RN-1{c}") != anywhere.has(c)) == []
  expect all.filter(c => is_accepted("R{c}N-1") != (anywhere.has(c) or accents.has(c))) == []
}

test "an accent in a number has to be on a letter, which may have several" {
  expect ["A\u{308}RZ-1", "e\u{323}\u{302}-1", "हिंदी-१२३", "ที่ ๑"].all(is_accepted)
  expect not ["\u{301}", "\u{301}RN-1", "RN-\u{301}1", "RN \u{301}"].any(is_accepted)
}

test "when spellings of one number are issued at once, one is accepted" {
  with_server(() => {
    (ann, program) = (add_person("ann"), add_program())
    numbers = ["RN-1", "RN-1", "rn-1", " Rn-1 "]
    statuses = simulate(
      only: [],
      () => tasks.map_index(4, i => office.issue(ann, program, numbers[i]).status()),
    )
    expect statuses.sorted() == [201, 409, 409, 409]
    expect admin().get("/certificates").int_at("items.size") == 1
  })
}

test "the database lets only a professional hold a certificate" {
  with_server(() => {
    (ann, rex, _) = (add_person("ann"), add_person("rex", "reviewer"), add_program())
    expect refused_by([insert_certificate("N-1", rex.id)]) == "held_by_a_professional"
    store([insert_certificate("N-1", ann.id)])
  })
}
