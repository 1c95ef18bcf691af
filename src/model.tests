// A plain model of the spec, which histories.tests compares with the server. It counts lessons one
// at a time, sends no requests, and calls none of the server's code.
import time { Date }

// ## Records

// Amounts are in lessons. They're small, so that a few steps reach each cap, limit and requirement.
pub type Few = Int where 0 <= it <= 6
pub type Length = Int where 1 <= it <= 6
pub type Months = Int where 1 <= it <= 3

pub type Holder = ann | bo
pub type Field = nursing | law
pub type Kind = live | self_study | online

pub table Certificate | holder: Holder | field: Field | first_day: Str {
  anns_nursing        | :ann           | :nursing     | "2026-12-01"
  anns_law            | :ann           | :law         | "2027-03-01"
  bos_nursing         | :bo            | :nursing     | "2027-02-01"
}

// Live courses have no cap. Online ones aren't accepted unless they have one.
pub data Terms { required: Few, limit: Few, self_study_cap: Few, online_cap: Few?, months: Months }

fn Terms.accepts(self, kind: Kind) -> Bool { kind != :online or @online_cap is not none }

fn Terms.cap(self, kind: Kind) -> Few? {
  match kind {
    :live => none
    :self_study => @self_study_cap
    :online => @online_cap
  }
}

// One is gone once it's withdrawn, or its certificate is deleted.
pub type Status = pending | credited(Int) | rejected | gone

pub data Entry {
  id: Int,
  holder: Holder,
  cycle_id: Int,
  code: Int,
  kind: Kind,
  length: Int,
  is_make_up: Bool,
  status: Status,
  corrections: List<(Int, Int)> = [],  // from and to
}

fn Entry.is_live(self) -> Bool { @status is :pending | :credited(_) }

// A certificate's open cycle, which begins on the first of a month.
pub data Open {
  id: Int,
  starts_on: Date,
  ends_on: Date,
  deadline: Date,
  terms: Terms,
  carried: Int,
  extra: Int = 0,
  extensions: List<(Date, Int)> = [],  // until and extra
}

pub fn open_cycle(id: Int, starts_on: Date, terms: Terms, carried: Int) -> Open {
  next_start = starts_on.plus_months(terms.months) else panic("a history is short")
  ends_on = shifted(next_start, -1)
  Open { id, starts_on, ends_on, deadline: ends_on, terms, carried }
}

fn shifted(day: Date, by: Int) -> Date { day.plus_days(by) else panic("a history is short") }

// `terms` has one for each Field, and `open` has one for each Certificate.
pub data Model {
  today: Date,
  terms: List<Terms>,
  open: List<Open>,
  entries: List<Entry> = [],
  renewals: List<Certificate> = [],
}

pub type Day = first | today | last | before_first | after_last | deadline | after_deadline

pub fn Model.date(self, certificate: Certificate, day: Day) -> Date {
  cycle = @open[Int(certificate)]
  match day {
    :first => cycle.starts_on
    :today => @today
    :last => cycle.ends_on
    :before_first => shifted(cycle.starts_on, -1)
    :after_last => shifted(cycle.ends_on, 1)
    :deadline => cycle.deadline
    :after_deadline => shifted(cycle.deadline, 1)
  }
}

// Only an older release can have let this happen to one that's pending or credited.
fn Model.repeats_a_credit(self, entry: Entry) -> Bool {
  @entries.any(other => {
    other.id != entry.id
      and other.holder == entry.holder
      and other.code == entry.code
      and other.status is :credited(_)
  })
}

// ## Counting

pub data Count {
  missing: Int,
  counted: Int = 0,
  make_up: Int = 0,
  over_cap: Int = 0,
  surplus: Int = 0,
  pending: Int = 0,
}

pub fn Model.count(self, cycle: Open) -> Count {
  var count = Count { missing: cycle.terms.required + cycle.extra }, taken = [0; 3]
  for _ in 0..cycle.carried {
    if count.missing > 0 { count.missing -= 1 }
  }

  // Make-ups come last, so the rest count just as they would without them.
  for entry in @entries.sorted_by(each => each.is_make_up) {
    if entry.cycle_id != cycle.id { continue }
    if entry.status == :pending { count.pending += entry.length }
    :credited(lessons) = entry.status else continue
    for _ in 0..lessons {
      taken[Int(entry.kind)] += 1
      if cycle.terms.cap(entry.kind) is some(cap) and taken[Int(entry.kind)] > cap {
        count.over_cap += 1
        continue
      }

      count.counted += 1
      if entry.is_make_up { count.make_up += 1 }
      if count.missing > 0 {
        count.missing -= 1
      } else if not entry.is_make_up and count.surplus < cycle.terms.limit {
        count.surplus += 1
      }
    }
  }

  count
}

// Returns true if one more lesson of this kind would leave the cycle less short.
fn Model.would_help(self, cycle: Open, kind: Kind) -> Bool {
  lesson = Entry {
    id: 0,
    holder: :ann,
    cycle_id: cycle.id,
    code: 0,
    kind,
    length: 1,
    is_make_up: true,
    status: :credited(1),
  }

  Model { ..self, entries: @entries + [lesson] }.count(cycle).missing < @count(cycle).missing
}

// ## What's refused, and what happens otherwise
// Each request has a function that returns its first refusal, if any, and one that carries it out.
// The ids of new records come from the server.

// These are the server's codes, apart from `not_found`, which is any 404.
pub type Refusal =
  | not_found
  | unknown_category
  | not_completed
  | outside_cycle
  | duplicate_course
  | not_short
  | category_full
  | already_decided
  | more_than_submitted
  | not_credited
  | already_renewed
  | unchanged
  | too_many_corrections
  | not_begun
  | review_pending
  | hours_short
  | not_later
  | too_long
  | too_many_extensions
  | has_credited_hours
  | category_in_use

fn Model.make_up_refusal(self, cycle: Open, kind: Kind) -> Refusal? {
  if @count(cycle).missing == 0 { return :not_short }
  if not @would_help(cycle, kind) { return :category_full }
  none
}

pub data Course { code: Int, kind: Kind, length: Int, completed_on: Date }

pub fn Model.submit_refusal(self, to: Certificate, course: Course) -> Refusal? {
  (cycle, day) = (@open[Int(to)], course.completed_on)
  is_repeat = @entries.any(
    entry => entry.holder == to.holder and entry.code == course.code and entry.is_live()
  )

  if not cycle.terms.accepts(course.kind) { return :unknown_category }
  if day > @today { return :not_completed }
  if day < cycle.starts_on or day > cycle.deadline { return :outside_cycle }
  if is_repeat { return :duplicate_course }
  if day > cycle.ends_on { return @make_up_refusal(cycle, course.kind) }
  none
}

// Returns the new entry's position.
pub fn Model.submit(edit self, to: Certificate, course: Course, id: Int) -> Int {
  cycle = @open[Int(to)]
  @entries.push(Entry {
    id,
    holder: to.holder,
    cycle_id: cycle.id,
    code: course.code,
    kind: course.kind,
    length: course.length,
    is_make_up: course.completed_on > cycle.ends_on,
    status: :pending,
  })

  @entries.size - 1
}

pub type Ending = credit | credit_part(Length) | reject | withdraw

pub fn Model.end_refusal(self, position: Int, ending: Ending) -> Refusal? {
  entry = @entries[position]
  if entry.status == :gone { return :not_found }
  if entry.status != :pending { return :already_decided }
  if ending is :reject | :withdraw { return none }
  if ending is :credit_part(part) and part > entry.length { return :more_than_submitted }
  if @repeats_a_credit(entry) { return :duplicate_course }
  if entry.is_make_up and @open.first_where(each => each.id == entry.cycle_id) is some(cycle) {
    return @make_up_refusal(cycle, entry.kind)
  }

  none
}

pub fn Model.end(edit self, position: Int, ending: Ending) {
  edit entry = @entries[position]
  entry.status = match ending {
    :credit => :credited(entry.length)
    :credit_part(part) => :credited(part)
    :reject => :rejected
    :withdraw => :gone
  }
}

pub fn Model.correct_refusal(self, position: Int, lessons: Int) -> Refusal? {
  entry = @entries[position]
  if entry.status == :gone { return :not_found }
  :credited(had) = entry.status else return :not_credited
  if not @open.any(cycle => cycle.id == entry.cycle_id) { return :already_renewed }
  if lessons > entry.length { return :more_than_submitted }
  if lessons == had { return :unchanged }
  if entry.corrections.size == 20 { return :too_many_corrections }
  if lessons > had and @repeats_a_credit(entry) { return :duplicate_course }
  none
}

pub fn Model.correct(edit self, position: Int, lessons: Int) {
  edit entry = @entries[position]
  :credited(had) = entry.status else panic("anything else is refused")
  entry.corrections.push((had, lessons))
  entry.status = if lessons == 0 { :rejected } else { :credited(lessons) }
}

fn Model.credits_in(self, cycle: Open) -> List<Entry> {
  @entries.filter(entry => entry.cycle_id == cycle.id and entry.status is :credited(_))
}

pub fn Model.renew_refusal(self, certificate: Certificate) -> Refusal? {
  cycle = @open[Int(certificate)]
  count = @count(cycle)
  if @today < cycle.starts_on { return :not_begun }
  if count.pending > 0 { return :review_pending }
  if count.missing > 0 { return :hours_short }
  if @credits_in(cycle).any(entry => @repeats_a_credit(entry)) { return :duplicate_course }
  none
}

pub fn Model.renew(edit self, certificate: Certificate, next_id: Int) {
  cycle = @open[Int(certificate)]
  @renewals.push(certificate)
  @open[Int(certificate)] = open_cycle(
    next_id,
    shifted(cycle.ends_on, 1),
    @terms[Int(certificate.field)],
    carried: @count(cycle).surplus,
  )
}

// How far past its last day a cycle is extended.
pub table Grace | days: Int {
  no_days       | 0
  a_day         | 1
  a_month       | 30
  a_year        | 365
  over_a_year   | 366
}

pub fn Open.extended_by(self, grace: Grace) -> Date { shifted(@ends_on, grace.days) }

pub fn Model.extend_refusal(self, certificate: Certificate, grace: Grace) -> Refusal? {
  cycle = @open[Int(certificate)]
  if grace == :no_days or cycle.extended_by(grace) < cycle.deadline { return :not_later }
  if grace == :over_a_year { return :too_long }
  if cycle.extensions.size == 20 { return :too_many_extensions }
  none
}

pub fn Model.extend(edit self, certificate: Certificate, grace: Grace, extra: Few?) {
  edit cycle = @open[Int(certificate)]
  cycle.deadline = cycle.extended_by(grace)
  if extra is some(lessons) { cycle.extra = lessons }
  cycle.extensions.push((cycle.deadline, cycle.extra))
}

pub fn Model.delete_refusal(self, certificate: Certificate) -> Refusal? {
  if @renewals.has(certificate) { return :already_renewed }
  if not @credits_in(@open[Int(certificate)]).is_empty() { return :has_credited_hours }
  none
}

// Deletes a certificate, and issues it again with the same first day.
pub fn Model.reissue(edit self, certificate: Certificate, cycle_id: Int) {
  deleted = @open[Int(certificate)]
  for edit entry in @entries {
    if entry.cycle_id == deleted.id { entry.status = :gone }
  }

  @open[Int(certificate)] =
    open_cycle(cycle_id, deleted.starts_on, @terms[Int(certificate.field)], carried: 0)
}

// Returns the certificates whose open cycles get a field's new terms.
fn Model.reached(self, field: Field, is_now: Bool) -> List<Certificate> {
  Certificate.all.filter(
    each => is_now and each.field == field and @today <= @open[Int(each)].ends_on
  )
}

pub fn Model.set_terms_refusal(self, field: Field, new: Terms, is_now: Bool) -> Refusal? {
  is_in_use = @reached(field, is_now).any(each => @entries.any(entry => {
    entry.cycle_id == @open[Int(each)].id and entry.is_live() and not new.accepts(entry.kind)
  }))

  if is_in_use { return :category_in_use }
  none
}

pub fn Model.set_terms(edit self, field: Field, new: Terms, is_now: Bool) {
  @terms[Int(field)] = new
  for each in @reached(field, is_now) { @open[Int(each)].terms = new }
}
