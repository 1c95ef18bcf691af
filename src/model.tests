// Runs generated histories on the server and on a plain model of the spec, and compares them. The
// model counts whole hours one at a time, and calls none of the server's code.
import keys
import server/scenarios
import ./hours { Hours }
import ./office { add_person, add_program, admin, first_cycle, with_server }

with scenarios
with Keys, keys.KeyChecks = office.test_keys()

// The numbers are small, so that a few steps reach each cap, limit and requirement.
type Few = Int where 0 <= it <= 6
type Length = Int where 1 <= it <= 6
type Code = Int where 0 <= it <= 7
type Kind = live | self_study
type Outcome = credited | rejected | undecided

data Terms { required: Few, limit: Few, cap: Few }
data Course { code: Code, kind: Kind, length: Length }

type Action = submit(Course, Outcome) | credit_the_rest | renew | set_terms(Terms, is_now: Bool)
type Actions = List<Action> where it.size <= 16

data Entry { id: Int, course: Course, year: Int, outcome: Outcome }

// The open cycle begins on April 1 of `year`.
data Model {
  year: Int,
  terms: Terms,
  next_terms: Terms,
  carried: Int = 0,
  entries: List<Entry> = [],
}

// Returns how many hours are missing, and how many would carry over.
fn Model.count(self) -> (Int, Int) {
  var missing: Int = @terms.required, surplus = 0, self_study = 0
  for _ in 0..@carried {
    if missing > 0 { missing -= 1 }
  }

  for entry in @entries {
    if entry.year != @year or entry.outcome != :credited { continue }
    for _ in 0..entry.course.length {
      if entry.course.kind == :self_study {
        self_study += 1
        if self_study > @terms.cap { continue }
      }

      if missing > 0 { missing -= 1 } else if surplus < @terms.limit { surplus += 1 }
    }
  }

  (missing, surplus)
}

// Today is 2027-03-01.
fn Model.has_begun(self) -> Bool { @year <= 2026 }
fn Model.has_ended(self) -> Bool { @year < 2026 }

fn Terms.rules(self) -> Text { office.rules(@required, @limit, @cap) }

test "the server agrees with a plain model" (terms: Terms, actions: Actions) {
  set_time_limit(5m)
  with_server(() => {
    (ann, rex) = (add_person("ann"), add_person("rex", "reviewer"))
    program = add_program(with_rules: terms.rules())
    var model = Model { year: 2024, terms, next_terms: terms }
    var cycle = first_cycle(ann, program, "2024-04-01")

    for action in actions {
      match action {
        :submit(course, outcome) => {
          reply = office.submit(
            ann,
            cycle,
            "C{course.code}",
            Hours.units(course.length * 100),
            course.kind.name,
            "{model.year}-06-01",
          )
          is_repeat = model.entries.any(
            entry => entry.course.code == course.code and entry.outcome != :rejected
          )
          expect reply.status()
            == if not model.has_begun() { 400 } else if is_repeat { 409 } else { 201 }
          if reply.status() == 201 {
            id = reply.int_at("id")
            if outcome == :credited { expect office.credit(rex, id).status() == 200 }
            if outcome == :rejected { expect office.reject(rex, id).status() == 200 }
            model.entries.push(Entry { id, course, year: model.year, outcome })
          }
        }
        :credit_the_rest => for edit entry in model.entries {
          if entry.outcome == :undecided {
            expect office.credit(rex, entry.id).status() == 200
            entry.outcome = :credited
          }
        }
        :renew => {
          (missing, surplus) = model.count()
          is_due = missing == 0
            and model.has_begun()
            and model.entries.all(entry => entry.outcome != :undecided)
          reply = office.renew(ann.client, cycle)
          expect reply.status() == if is_due { 201 } else { 409 }
          if is_due {
            cycle = reply.int_at("next.id")
            model = Model {
              ..model,
              year: model.year + 1,
              terms: model.next_terms,
              carried: surplus,
            }
          }
        }
        :set_terms(new, is_now) => {
          expect office.change_program(admin(), program, new.rules(), is_now).status() == 200
          model.next_terms = new
          if is_now and not model.has_ended() { model.terms = new }
        }
      }

      (short_by, carryover) = model.count()
      standing = ann.client.get("/cycles/{cycle}/standing")
      expect standing.json_at("short_by") == "{short_by}.00"
      expect standing.json_at("carryover") == "{carryover}.00"

      report = rex.client.get("/shortfalls?within_days=999&include_overdue=true")
      expect report.int_at("items.size") == if short_by > 0 { 1 } else { 0 }
      if short_by > 0 { expect report.json_at("items.0.short_by") == "{short_by}.00" }
    }
  })
}
