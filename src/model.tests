// Runs generated histories on the server and on a plain model of the spec, and compares them. The
// model counts lessons one at a time, and calls none of the server's code.
import json
import keys
import time { Date }
import server/scenarios { Reply }
import ./hours { Hours }
import ./office { Person, add_person, admin, first_cycle, with_server }
import ./plain_sql

with scenarios
with Keys, keys.KeyChecks = office.test_keys()

// ## The model

// Amounts are in lessons. They're small, so that a few steps reach each cap, limit and requirement.
type Few = Int where 0 <= it <= 6
type Length = Int where 1 <= it <= 6
type Months = Int where 1 <= it <= 3

type Holder = ann | bo
type Field = nursing | law
type Kind = live | self_study | online

table Certificate | holder: Holder | field: Field | first_day: Str {
  anns_nursing    | :ann           | :nursing     | "2026-12-01"
  anns_law        | :ann           | :law         | "2027-03-01"
  bos_nursing     | :bo            | :nursing     | "2027-02-01"
}

// Live courses have no cap. Online ones aren't accepted unless they have one.
data Terms { required: Few, limit: Few, self_study_cap: Few, online_cap: Few?, months: Months }

fn Terms.accepts(self, kind: Kind) -> Bool { kind != :online or @online_cap is not none }

fn Terms.cap(self, kind: Kind) -> Few? {
  match kind {
    :live => none
    :self_study => @self_study_cap
    :online => @online_cap
  }
}

// One is gone once it's withdrawn, or its certificate is deleted.
type Status = pending | credited(Int) | rejected | gone

data Entry {
  id: Int,
  holder: Holder,
  cycle_id: Int,
  code: Int,
  kind: Kind,
  length: Int,
  is_make_up: Bool,
  status: Status,
  corrections: List<(Int, Int)> = [],  // from and to
}

fn Entry.is_live(self) -> Bool { @status is :pending | :credited(_) }

// A certificate's open cycle, which begins on the first of a month.
data Open {
  id: Int,
  starts_on: Date,
  ends_on: Date,
  deadline: Date,
  terms: Terms,
  carried: Int,
  extra: Int = 0,
  extensions: List<(Date, Int)> = [],  // until and extra
}

fn open_cycle(id: Int, starts_on: Date, terms: Terms, carried: Int) -> Open {
  next_start = starts_on.plus_months(terms.months) else panic("a history is short")
  ends_on = shifted(next_start, -1)
  Open { id, starts_on, ends_on, deadline: ends_on, terms, carried }
}

fn shifted(day: Date, by: Int) -> Date { day.plus_days(by) else panic("a history is short") }

// `terms` has one for each Field, and `open` has one for each Certificate.
data Model {
  today: Date,
  terms: List<Terms>,
  open: List<Open>,
  entries: List<Entry> = [],
  renewals: List<Certificate> = [],
}

// Only an older release can have let this happen to one that's pending or credited.
fn Model.repeats_a_credit(self, entry: Entry) -> Bool {
  @entries.any(other => {
    other.id != entry.id
      and other.holder == entry.holder
      and other.code == entry.code
      and other.status is :credited(_)
  })
}

data Count {
  missing: Int,
  counted: Int = 0,
  make_up: Int = 0,
  over_cap: Int = 0,
  surplus: Int = 0,
  pending: Int = 0,
}

fn Model.count(self, cycle: Open) -> Count {
  var count = Count { missing: cycle.terms.required + cycle.extra }, taken = [0; 3]
  for _ in 0..cycle.carried {
    if count.missing > 0 { count.missing -= 1 }
  }

  // Make-ups come last, so the rest count just as they would without them.
  for entry in @entries.sorted_by(each => each.is_make_up) {
    if entry.cycle_id != cycle.id { continue }
    if entry.status == :pending { count.pending += entry.length }
    :credited(lessons) = entry.status else continue
    for _ in 0..lessons {
      taken[Int(entry.kind)] += 1
      if cycle.terms.cap(entry.kind) is some(cap) and taken[Int(entry.kind)] > cap {
        count.over_cap += 1
        continue
      }

      count.counted += 1
      if entry.is_make_up { count.make_up += 1 }
      if count.missing > 0 {
        count.missing -= 1
      } else if not entry.is_make_up and count.surplus < cycle.terms.limit {
        count.surplus += 1
      }
    }
  }

  count
}

// Returns true if one more lesson of this kind would leave the cycle less short.
fn Model.would_help(self, cycle: Open, kind: Kind) -> Bool {
  lesson = Entry {
    id: 0,
    holder: :ann,
    cycle_id: cycle.id,
    code: 0,
    kind,
    length: 1,
    is_make_up: true,
    status: :credited(1),
  }

  Model { ..self, entries: @entries + [lesson] }.count(cycle).missing < @count(cycle).missing
}

// ## The server, beside the model

// A lesson isn't a whole number of hours, so a sum that's rounded would show.
fn in_hours(lessons: Int) -> Hours { Hours.units(lessons * 37) }

fn Terms.body(self) -> json.Writer {
  var caps = json.object().raw("live", "null").put("self_study", in_hours(@self_study_cap))
  if @online_cap is some(cap) { caps = caps.put("online", in_hours(cap)) }
  rules = json.object()
    .put("required_hours", in_hours(@required))
    .put("carryover_limit", in_hours(@limit))
    .object("category_caps", caps)
  json.object().put("cycle_months", @months).object("rules", rules)
}

// Returns a refusal's code, or else "ok".
fn outcome(reply: Reply) -> Text {
  if reply.status() < 300 { "ok" } else { reply.text_at("code") }
}

data World {
  model: Model,
  holders: List<Person>,
  rex: Person,
  program_ids: List<Int>,
  certificate_ids: List<Int> = [1, 2, 3],
}

fn World.new(terms: [Terms]) -> World {
  holders = Holder.all.map(holder => add_person(holder.name))
  program_ids = Field.all.map(field => {
    admin()
      .post("/programs", terms[Int(field)].body().put("name", field.name).finish())
      .int_at("id")
  })

  open = Certificate.all.map(
    each => open_cycle(
      first_cycle(holders[Int(each.holder)], program_ids[Int(each.field)], each.first_day),
      Date.parse(each.first_day) else panic("that's a date"),
      terms[Int(each.field)],
      carried: 0,
    )
  )

  model = Model { today: Date { year: 2027, month: 3, day: 1 }, terms, open }
  World { model, holders, rex: add_person("rex", "reviewer"), program_ids }
}

type Day = first | today | last | before_first | after_last | deadline | after_deadline

fn World.date(self, certificate: Certificate, day: Day) -> Date {
  cycle = @model.open[Int(certificate)]
  match day {
    :first => cycle.starts_on
    :today => @model.today
    :last => cycle.ends_on
    :before_first => shifted(cycle.starts_on, -1)
    :after_last => shifted(cycle.ends_on, 1)
    :deadline => cycle.deadline
    :after_deadline => shifted(cycle.deadline, 1)
  }
}

// Returns the new entry's position, or none if the submission was refused.
fn World.submit(edit self, to: Certificate, code: Int, kind: Kind, length: Int, day: Day) -> Int? {
  (cycle, completed_on) = (@model.open[Int(to)], @date(to, day))
  is_repeat = @model.entries.any(
    entry => entry.holder == to.holder and entry.code == code and entry.is_live()
  )

  is_make_up = completed_on > cycle.ends_on
  expected = if not cycle.terms.accepts(kind) {
    "unknown_category"
  } else if completed_on > @model.today {
    "not_completed"
  } else if completed_on < cycle.starts_on or completed_on > cycle.deadline {
    "outside_cycle"
  } else if is_repeat {
    "duplicate_course"
  } else if is_make_up and @model.count(cycle).missing == 0 {
    "not_short"
  } else if is_make_up and not @model.would_help(cycle, kind) {
    "category_full"
  } else {
    "ok"
  }

  typed = ["C-{code}", "c {code}", "C\u{2212}{code}"][@model.entries.size % 3]
  holder = @holders[Int(to.holder)]
  reply = office.submit(holder, cycle.id, typed, in_hours(length), kind.name, "{completed_on}")
  expect outcome(reply) == expected
  if expected != "ok" { return none }

  id = reply.int_at("id")
  @model.entries.push(Entry {
    id,
    holder: to.holder,
    cycle_id: cycle.id,
    code,
    kind,
    length,
    is_make_up,
    status: :pending,
  })

  @model.entries.size - 1
}

// Credits a course as an older release did, which took each spelling for another course.
fn World.earn_earlier(edit self, to: Certificate, code: Int, length: Int) {
  cycle_id = @model.open[Int(to)].id
  typed = "C-{code}" + "™".repeat(@model.entries.size)
  @model.entries.push(Entry {
    id: plain_sql.earn_with_older_key(@rex, cycle_id, typed, in_hours(length)),
    holder: to.holder,
    cycle_id,
    code,
    kind: :live,
    length,
    is_make_up: false,
    status: :credited(length),
  })
}

type Ending = credit | credit_part(Length) | reject | withdraw

fn World.end(edit self, position: Int, ending: Ending) {
  entry = @model.entries[position]
  (reply, status) = match ending {
    :credit => (office.credit(@rex, entry.id), Status.credited(entry.length))
    :credit_part(part) => (
      office.credit(@rex, entry.id, json.object().put("hours", in_hours(part)).finish()),
      Status.credited(part),
    )
    :reject => (office.reject(@rex, entry.id), Status.rejected)
    :withdraw => (@holders[Int(entry.holder)].client.delete("/submissions/{entry.id}"), Status.gone)
  }

  if entry.status == :gone {
    expect reply.status() == 404
  } else if entry.status != :pending {
    expect outcome(reply) == "already_decided"
  } else if ending is :credit_part(part) and part > entry.length {
    expect outcome(reply) == "more_than_submitted"
  } else if status is :credited(_) and @model.repeats_a_credit(entry) {
    expect outcome(reply) == "duplicate_course"
  } else if status is :credited(_)
      and entry.is_make_up
      and @model.open.first_where(each => each.id == entry.cycle_id) is some(cycle)
      and not @model.would_help(cycle, entry.kind) {
    expect outcome(reply)
      == if @model.count(cycle).missing == 0 { "not_short" } else { "category_full" }
  } else {
    expect outcome(reply) == "ok"
    @model.entries[position].status = status
  }
}

fn World.correct(edit self, position: Int, lessons: Int) {
  entry = @model.entries[position]
  reply = office.correct(@rex, entry.id, in_hours(lessons))
  if entry.status == :gone {
    expect reply.status() == 404
    return
  }

  :credited(had) = entry.status else {
    expect outcome(reply) == "not_credited"
    return
  }

  expected = if not @model.open.any(cycle => cycle.id == entry.cycle_id) {
    "already_renewed"
  } else if lessons > entry.length {
    "more_than_submitted"
  } else if lessons == had {
    "unchanged"
  } else if entry.corrections.size == 20 {
    "too_many_corrections"
  } else if lessons > had and @model.repeats_a_credit(entry) {
    "duplicate_course"
  } else {
    "ok"
  }

  expect outcome(reply) == expected
  if expected != "ok" { return }

  @model.entries[position].corrections.push((had, lessons))
  @model.entries[position].status = if lessons == 0 { :rejected } else { :credited(lessons) }
}

fn World.renew(edit self, certificate: Certificate) {
  cycle = @model.open[Int(certificate)]
  count = @model.count(cycle)
  credits =
    @model.entries.filter(entry => entry.cycle_id == cycle.id and entry.status is :credited(_))
  expected = if @model.today < cycle.starts_on {
    "not_begun"
  } else if count.pending > 0 {
    "review_pending"
  } else if count.missing > 0 {
    "hours_short"
  } else if credits.any(entry => @model.repeats_a_credit(entry)) {
    "duplicate_course"
  } else {
    "ok"
  }

  reply = office.renew(@holders[Int(certificate.holder)].client, cycle.id)
  expect outcome(reply) == expected
  if expected != "ok" { return }

  @model.renewals.push(certificate)
  @model.open[Int(certificate)] = open_cycle(
    reply.int_at("next.id"),
    shifted(cycle.ends_on, 1),
    @model.terms[Int(certificate.field)],
    carried: count.surplus,
  )
}

// How far past its last day a cycle is extended.
table Grace   | days: Int {
  no_days     | 0
  a_day       | 1
  a_month     | 30
  a_year      | 365
  over_a_year | 366
}

fn World.extend(edit self, certificate: Certificate, grace: Grace, extra: Few?) {
  cycle = @model.open[Int(certificate)]
  until = shifted(cycle.ends_on, grace.days)
  expected = if grace == :no_days or until < cycle.deadline {
    "not_later"
  } else if grace == :over_a_year {
    "too_long"
  } else if cycle.extensions.size == 20 {
    "too_many_extensions"
  } else {
    "ok"
  }

  expect outcome(office.extend(cycle.id, "{until}", extra.map(lessons => in_hours(lessons))))
    == expected
  if expected != "ok" { return }

  edit extended = @model.open[Int(certificate)]
  extended.deadline = until
  if extra is some(lessons) { extended.extra = lessons }
  extended.extensions.push((until, extended.extra))
}

// Deletes a certificate, and issues it again with the same number and first day.
fn World.reissue(edit self, certificate: Certificate) {
  (at, field) = (Int(certificate), Int(certificate.field))
  cycle = @model.open[at]
  expected = if @model.renewals.has(certificate) {
    "already_renewed"
  } else if @model.entries.any(
    entry => entry.cycle_id == cycle.id and entry.status is :credited(_)
  ) {
    "has_credited_hours"
  } else {
    "ok"
  }

  expect outcome(office.delete_certificate(@certificate_ids[at])) == expected
  if expected != "ok" { return }

  for edit entry in @model.entries {
    if entry.cycle_id == cycle.id { entry.status = :gone }
  }

  id = first_cycle(@holders[Int(certificate.holder)], @program_ids[field], certificate.first_day)
  @certificate_ids[at] = admin().get("/cycles/{id}").int_at("certificate_id")
  @model.open[at] = open_cycle(id, cycle.starts_on, @model.terms[field], carried: 0)
}

fn World.set_terms(edit self, field: Field, new: Terms, is_now: Bool) {
  reached = Certificate.all.filter(
    each => is_now and each.field == field and @model.today <= @model.open[Int(each)].ends_on
  )
  is_in_use = reached.any(each => @model.entries.any(entry => {
    entry.cycle_id == @model.open[Int(each)].id and entry.is_live() and not new.accepts(entry.kind)
  }))

  body = new.body().put("apply_to_current_cycles", is_now).finish()
  expect outcome(admin().put("/programs/{@program_ids[Int(field)]}", body))
    == if is_in_use { "category_in_use" } else { "ok" }
  if is_in_use { return }

  @model.terms[Int(field)] = new
  for each in reached { @model.open[Int(each)].terms = new }
}

fn World.wait_until(edit self, day: Date) {
  if day <= @model.today { return }
  scenarios.move_clock(24h * time.days_between(@model.today, day))
  @model.today = day
}

// ## What everyone is shown

fn World.compare(self) {
  listed = @rex.client.get("/certificates")
  expect listed.int_at("items.size") == Certificate.all.size
  for index, certificate in Certificate.all {
    cycle = @model.open[index]
    row = @certificate_ids.count(id => id < @certificate_ids[index])
    expect listed.text_at("items.{row}.deadline") == "{cycle.deadline}"
    expect listed.json_at("items.{row}.is_expired") == "{cycle.deadline < @model.today}"
    @compare_dates(cycle)

    count = @model.count(cycle)
    standing = @holders[Int(certificate.holder)].client.get("/cycles/{cycle.id}/standing")
    for (field, lessons) in [
      ("required", cycle.terms.required + cycle.extra),
      ("carried_in", cycle.carried),
      ("counted", count.counted),
      ("make_up", count.make_up),
      ("over_cap", count.over_cap),
      ("short_by", count.missing),
      ("carryover", count.surplus),
      ("pending", count.pending),
    ] {
      expect (field, standing.json_at(field)) == (field, "{in_hours(lessons)}")
    }
  }

  @compare_submissions()
  @compare_list("/shortfalls?within_days=30", (days, is_short) => is_short and 0 <= days <= 30)
  @compare_list(
    "/shortfalls?within_days=999&include_overdue=true",
    (days, is_short) => is_short and days <= 999,
  )
  @compare_list("/unrenewed?within_days=30", (days, is_short) => not is_short and days <= 30)
}

fn World.compare_dates(self, cycle: Open) {
  shown = @rex.client.get("/cycles/{cycle.id}")
  expect shown.text_at("starts_on") == "{cycle.starts_on}"
  expect shown.text_at("ends_on") == "{cycle.ends_on}"
  expect shown.text_at("deadline") == "{cycle.deadline}"
  expect shown.int_at("extensions.size") == cycle.extensions.size
  for at, extension in cycle.extensions {
    expect shown.text_at("extensions.{at}.until") == "{extension.0}"
    expect shown.json_at("extensions.{at}.extra_hours") == "{in_hours(extension.1)}"
  }
}

// Nothing is ever missing from a submission's corrections, and its hours are the last one's.
fn World.compare_submissions(self) {
  listed = @rex.client.get("/submissions")
  stored = @model.entries.filter(entry => entry.status != :gone)
  expect listed.int_at("items.size") == stored.size
  for index, entry in stored {
    expect listed.json_at("items.{index}.credited_hours")
      == if entry.status is :credited(lessons) { "{in_hours(lessons)}" } else { "null" }
    expect listed.json_at("items.{index}.is_make_up") == "{entry.is_make_up}"
    path = "items.{index}.corrections"
    expect listed.int_at("{path}.size") == entry.corrections.size
    for at, correction in entry.corrections {
      expect listed.json_at("{path}.{at}.from") == "{in_hours(correction.0)}"
      expect listed.json_at("{path}.{at}.to") == "{in_hours(correction.1)}"
    }
  }
}

// `is_listed` is given a cycle's days left, and whether it's short.
fn World.compare_list(self, path: Str, is_listed: fn(Int, Bool) -> Bool) {
  report = @rex.client.get(path)
  var row = 0
  for cycle in @model.open.sorted_by(each => (each.deadline, each.id)) {
    (count, days_left) = (@model.count(cycle), time.days_between(@model.today, cycle.deadline))
    if not is_listed(days_left, count.missing > 0) { continue }

    expect report.int_at("items.{row}.cycle_id") == cycle.id
    expect report.int_at("items.{row}.days_left") == days_left
    expect report.json_at("items.{row}.short_by") == "{in_hours(count.missing)}"
    expect report.json_at("items.{row}.pending") == "{in_hours(count.pending)}"
    row += 1
  }

  expect report.int_at("items.size") == row
}

// ## Histories

type Code = Int where 0 <= it <= 3

type Action =
  | earn(Certificate, Kind, Length)
  | earn_earlier(Certificate, Code, Length)
  | submit(Certificate, Code, Kind, Length, Day, Ending?)
  | end(Few, Ending)       // It counts back from the latest submission.
  | correct(Few, to: Few)  // So does this.
  | renew(Certificate)
  | catch_up_and_renew(Certificate, extra: Length)
  | set_terms(Field, Terms, is_now: Bool)
  | wait_for_deadline(Certificate, is_past: Bool)
  | extend(Certificate, Grace, extra: Few?)
  | make_up(Certificate, Kind, Length, Ending?)
  | reissue(Certificate)

type Actions = List<Action> where it.size <= 24

// Submits a course that's new, and has it credited in full.
fn World.earn(edit self, certificate: Certificate, kind: Kind, length: Int) {
  position = @submit(certificate, 100 + @model.entries.size, kind, length, :first) else return
  @end(position, :credit)
}

fn World.perform(edit self, action: Action) {
  match action {
    :earn(certificate, kind, length) => @earn(certificate, kind, length)
    :earn_earlier(certificate, code, length) => @earn_earlier(certificate, code, length)
    :submit(certificate, code, kind, length, day, then) => {
      position = @submit(certificate, code, kind, length, day) else return
      if then is some(ending) { @end(position, ending) }
    }
    :end(back, ending) => if @model.entries.size > 0 {
      @end(@model.entries.size - 1 - back % @model.entries.size, ending)
    }
    :correct(back, to) => if @model.entries.size > 0 {
      @correct(@model.entries.size - 1 - back % @model.entries.size, to)
    }
    :renew(certificate) => @renew(certificate)

    // Chance alone would seldom reach a third cycle.
    :catch_up_and_renew(certificate, extra) => {
      @earn(certificate, :live, @model.count(@model.open[Int(certificate)]).missing + extra)
      @renew(certificate)
    }
    :set_terms(field, terms, is_now) => @set_terms(field, terms, is_now)
    :wait_for_deadline(certificate, is_past) =>
      @wait_until(@date(certificate, if is_past { :after_deadline } else { :deadline }))
    :extend(certificate, grace, extra) => @extend(certificate, grace, extra)
    :reissue(certificate) => @reissue(certificate)

    // Nor would it often bring an extension, a passed end and a later course together.
    :make_up(certificate, kind, length, then) => {
      @extend(certificate, :a_month, none)
      @wait_until(@date(certificate, :after_last))
      position =
        @submit(certificate, 100 + @model.entries.size, kind, length, :after_last) else return
      if then is some(ending) { @end(position, ending) }
    }
  }
}

fn play(nursing: Terms, law: Terms, actions: [Action]) {
  with_server(() => {
    var world = World.new([nursing, law])
    for action in actions {
      world.perform(action)
      world.compare()
    }
  })
}

test "the server agrees with a plain model" (nursing: Terms, law: Terms, actions: Actions) {
  set_time_limit(5m)
  play(nursing, law, actions)
}

// Generated histories seldom reach this.
test "the server agrees with the model when a category that's in use is dropped" {
  terms = Terms { required: 5, limit: 2, self_study_cap: 2, online_cap: 3, months: 2 }
  drop_online = Action.set_terms(:nursing, Terms { ..terms, online_cap: none }, is_now: true)
  ending = each(Ending.credit, Ending.credit_part(1), Ending.reject, Ending.withdraw)
  play(terms, terms, [
    :submit(:bos_nursing, 0, :online, 4, :first, none),
    drop_online,
    :end(0, ending),
    drop_online,
    :wait_for_deadline(:bos_nursing, is_past: true),
    drop_online,
    :catch_up_and_renew(:bos_nursing, extra: 3),
    :submit(:bos_nursing, 1, :online, 1, :today, none),
  ])
}

test "the server agrees with the model on each correction, before a renewal and after it" {
  terms = Terms { required: 2, limit: 2, self_study_cap: 4, online_cap: none, months: 2 }
  to = each(0..=6)
  play(terms, terms, [
    :submit(:bos_nursing, 0, :self_study, 5, :first, :credit_part(3)),
    :correct(0, to),
    :renew(:bos_nursing),
    :correct(0, 5),
    :submit(:bos_nursing, 0, :live, 2, :first, :credit),
  ])
}

test "the server agrees with the model on a make-up, as the hours around it change" {
  terms = Terms { required: 3, limit: 2, self_study_cap: 4, online_cap: none, months: 2 }
  (back, to, extra) = (each(1, 2), each(0, 1, 6), each(0, 2))
  play(terms, terms, [
    :submit(:anns_nursing, 0, :self_study, 6, :last, :credit_part(2)),
    :extend(:anns_nursing, :a_day, 1),
    :submit(:anns_nursing, 1, :self_study, 3, :deadline, :credit),
    :submit(:anns_nursing, 2, :live, 3, :deadline, none),
    :correct(back, to),
    :end(0, :credit),
    :end(0, :withdraw),
    :extend(:anns_nursing, :a_month, extra),
    :make_up(:anns_nursing, :live, 6, :credit),
    :renew(:anns_nursing),
    :submit(:anns_nursing, 1, :live, 1, :first, :credit),
    :submit(:anns_nursing, 2, :live, 1, :first, :credit),
  ])
}

test "the server agrees with the model on make-ups below, at and above each cap" {
  (cap, on_time) = (each(0, 2, 3), each(1..=3))
  terms = Terms { required: 5, limit: 2, self_study_cap: cap, online_cap: 1, months: 2 }
  play(terms, terms, [
    :make_up(:anns_nursing, :self_study, 2, none),
    :earn(:anns_nursing, :self_study, on_time),
    :end(1, :credit_part(1)),
    :correct(1, 2),
    :end(1, :reject),
    :correct(0, 1),
    :make_up(:anns_nursing, :self_study, 2, :credit),
    :make_up(:anns_nursing, :online, 2, :credit),
  ])
}

test "the server agrees with the model on a deletion, however its submission ended" {
  terms = Terms { required: 3, limit: 2, self_study_cap: 4, online_cap: none, months: 2 }
  endings: [Ending?] = [none, :credit, :reject, :withdraw]
  ending = each(endings)
  play(terms, terms, [
    :earn(:bos_nursing, :live, 2),
    :submit(:anns_nursing, 0, :live, 4, :first, ending),
    :extend(:anns_nursing, :a_month, 1),
    :reissue(:anns_nursing),
    :submit(:anns_law, 0, :live, 2, :first, :credit),
    :correct(1, 0),
    :reissue(:anns_nursing),
    :catch_up_and_renew(:anns_nursing, extra: 1),
    :reissue(:anns_nursing),
  ])
}

test "the server agrees with the model on a course that's credited twice, wherever the other is" {
  terms = Terms { required: 3, limit: 2, self_study_cap: 0, online_cap: none, months: 2 }
  (other, kind) = (each(Certificate.all), each(Kind.live, Kind.self_study))
  play(terms, terms, [
    :submit(other, 0, kind, 1, :first, :credit),
    :earn_earlier(:anns_nursing, 0, 1),
    :renew(:anns_nursing),
    :submit(:anns_nursing, 1, :live, 3, :first, none),
    :renew(:anns_nursing),
    :end(0, :credit),
    :renew(:anns_nursing),
    :catch_up_and_renew(:anns_law, extra: 1),
    :correct(3, 0),
    :renew(:anns_nursing),
  ])
}
