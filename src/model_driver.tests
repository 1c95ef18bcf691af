// Sends each request to the server, expects the model's answer, and keeps the model in step.
import json
import time { Date }
import server/scenarios { Reply }
import ./hours { Hours }
import ./model {
  Certificate, Course, Day, Ending, Few, Field, Grace, Holder, Kind, Model, Refusal, Terms,
  open_cycle,
}
import ./office { Person, add_person, admin, first_cycle }
import ./plain_sql

// A lesson isn't a whole number of hours, so a sum that's rounded would show.
pub fn in_hours(lessons: Int) -> Hours { Hours.units(lessons * 37) }

fn program_body(terms: Terms) -> json.Writer {
  var caps = json.object().raw("live", "null").put("self_study", in_hours(terms.self_study_cap))
  if terms.online_cap is some(cap) { caps = caps.put("online", in_hours(cap)) }
  rules = json.object()
    .put("required_hours", in_hours(terms.required))
    .put("carryover_limit", in_hours(terms.limit))
    .object("category_caps", caps)
  json.object().put("cycle_months", terms.months).object("rules", rules)
}

pub data World {
  model: Model,
  holders: List<Person>,
  rex: Person,
  program_ids: List<Int>,
  certificate_ids: List<Int> = [1, 2, 3],
}

pub fn World.new(terms: [Terms]) -> World {
  holders = Holder.all.map(holder => add_person(holder.name))
  program_ids = Field.all.map(field => {
    admin()
      .post("/programs", program_body(terms[Int(field)]).put("name", field.name).finish())
      .int_at("id")
  })

  open = Certificate.all.map(
    each => open_cycle(
      first_cycle(holders[Int(each.holder)], program_ids[Int(each.field)], each.first_day),
      Date.parse(each.first_day) else panic("that's a date"),
      terms[Int(each.field)],
      carried: 0,
    )
  )

  model = Model { today: Date { year: 2027, month: 3, day: 1 }, terms, open }
  World { model, holders, rex: add_person("rex", "reviewer"), program_ids }
}

// Expects the reply to have the model's refusal, and returns true if there is none.
fn is_accepted(reply: Reply, expected: Refusal?) -> Bool {
  outcome: Text = match reply.status() {
    200..=299 => "ok"
    404 => "not_found"
    else => reply.text_at("code")
  }

  expect outcome == (expected?.name else "ok")
  expected is none
}

// Returns the new entry's position, or none if the submission was refused.
pub fn World.submit(
  edit self,
  to: Certificate,
  code: Int,
  kind: Kind,
  length: Int,
  day: Day,
) -> Int? {
  course = Course { code, kind, length, completed_on: @model.date(to, day) }
  typed = ["C-{code}", "c {code}", "C\u{2212}{code}"][@model.entries.size % 3]
  (holder, cycle_id) = (@holders[Int(to.holder)], @model.open[Int(to)].id)
  reply =
    office.submit(holder, cycle_id, typed, in_hours(length), kind.name, "{course.completed_on}")
  if not is_accepted(reply, @model.submit_refusal(to, course)) { return none }
  @model.submit(to, course, reply.int_at("id"))
}

// Credits a course as an older release did, which took each spelling for another course.
pub fn World.earn_earlier(edit self, to: Certificate, code: Int, length: Int) {
  course = Course { code, kind: :live, length, completed_on: @model.date(to, :first) }
  typed = "C-{code}" + "™".repeat(@model.entries.size)
  id = plain_sql.earn_with_older_key(@rex, @model.open[Int(to)].id, typed, in_hours(length))
  position = @model.submit(to, course, id)
  @model.end(position, :credit)
}

pub fn World.end(edit self, position: Int, ending: Ending) {
  entry = @model.entries[position]
  reply = match ending {
    :credit => office.credit(@rex, entry.id)
    :credit_part(part) =>
      office.credit(@rex, entry.id, json.object().put("hours", in_hours(part)).finish())
    :reject => office.reject(@rex, entry.id)
    :withdraw => @holders[Int(entry.holder)].client.delete("/submissions/{entry.id}")
  }

  if not is_accepted(reply, @model.end_refusal(position, ending)) { return }
  @model.end(position, ending)
}

pub fn World.correct(edit self, position: Int, lessons: Int) {
  reply = office.correct(@rex, @model.entries[position].id, in_hours(lessons))
  if not is_accepted(reply, @model.correct_refusal(position, lessons)) { return }
  @model.correct(position, lessons)
}

pub fn World.renew(edit self, certificate: Certificate) {
  reply = office.renew(@holders[Int(certificate.holder)].client, @model.open[Int(certificate)].id)
  if not is_accepted(reply, @model.renew_refusal(certificate)) { return }
  @model.renew(certificate, reply.int_at("next.id"))
}

pub fn World.extend(edit self, certificate: Certificate, grace: Grace, extra: Few?) {
  cycle = @model.open[Int(certificate)]
  reply =
    office.extend(cycle.id, "{cycle.extended_by(grace)}", extra.map(lessons => in_hours(lessons)))
  if not is_accepted(reply, @model.extend_refusal(certificate, grace)) { return }
  @model.extend(certificate, grace, extra)
}

// Deletes a certificate, and issues it again with the same number and first day.
pub fn World.reissue(edit self, certificate: Certificate) {
  reply = office.delete_certificate(@certificate_ids[Int(certificate)])
  if not is_accepted(reply, @model.delete_refusal(certificate)) { return }

  (holder, program_id) = (@holders[Int(certificate.holder)], @program_ids[Int(certificate.field)])
  cycle_id = first_cycle(holder, program_id, certificate.first_day)
  @certificate_ids[Int(certificate)] = admin().get("/cycles/{cycle_id}").int_at("certificate_id")
  @model.reissue(certificate, cycle_id)
}

pub fn World.set_terms(edit self, field: Field, new: Terms, is_now: Bool) {
  body = program_body(new).put("apply_to_current_cycles", is_now).finish()
  reply = admin().put("/programs/{@program_ids[Int(field)]}", body)
  if not is_accepted(reply, @model.set_terms_refusal(field, new, is_now)) { return }
  @model.set_terms(field, new, is_now)
}

pub fn World.wait_until(edit self, day: Date) {
  if day <= @model.today { return }
  scenarios.move_clock(24h * time.days_between(@model.today, day))
  @model.today = day
}
