// Plays histories, generated and written, on the server and on a plain model. model.tests has the
// rules, model_driver.tests sends the requests, and model_views.tests compares what's then shown.
import keys
import server/scenarios
import ./model { Certificate, Day, Ending, Few, Field, Grace, Kind, Length, Terms }
import ./model_driver { World }
import ./model_views
import ./office { with_server }

with scenarios
with Keys, keys.KeyChecks = office.test_keys()

type Code = Int where 0 <= it <= 3

type Action =
  | earn(Certificate, Kind, Length)
  | earn_earlier(Certificate, Code, Length)
  | submit(Certificate, Code, Kind, Length, Day, Ending?)
  | end(Few, Ending)       // It counts back from the latest submission.
  | correct(Few, to: Few)  // So does this.
  | renew(Certificate)
  | catch_up_and_renew(Certificate, extra: Length)
  | set_terms(Field, Terms, is_now: Bool)
  | wait_for_deadline(Certificate, is_past: Bool)
  | extend(Certificate, Grace, extra: Few?)
  | make_up(Certificate, Kind, Length, Ending?)
  | reissue(Certificate)

type Actions = List<Action> where it.size <= 24

// No course has had this code yet.
fn new_code(world: World) -> Int { 100 + world.model.entries.size }

// Submits a course that's new, and has it credited in full.
fn earn(edit world: World, certificate: Certificate, kind: Kind, length: Int) {
  position = world.submit(certificate, new_code(world), kind, length, :first) else return
  world.end(position, :credit)
}

fn perform(edit world: World, action: Action) {
  match action {
    :earn(certificate, kind, length) => earn(edit world, certificate, kind, length)
    :earn_earlier(certificate, code, length) => world.earn_earlier(certificate, code, length)
    :submit(certificate, code, kind, length, day, then) => {
      position = world.submit(certificate, code, kind, length, day) else return
      if then is some(ending) { world.end(position, ending) }
    }
    :end(back, ending) => if world.model.entries.size > 0 {
      world.end(world.model.entries.size - 1 - back % world.model.entries.size, ending)
    }
    :correct(back, to) => if world.model.entries.size > 0 {
      world.correct(world.model.entries.size - 1 - back % world.model.entries.size, to)
    }
    :renew(certificate) => world.renew(certificate)

    // Chance alone would seldom reach a third cycle.
    :catch_up_and_renew(certificate, extra) => {
      missing = world.model.count(world.model.open[Int(certificate)]).missing
      earn(edit world, certificate, :live, missing + extra)
      world.renew(certificate)
    }
    :set_terms(field, terms, is_now) => world.set_terms(field, terms, is_now)
    :wait_for_deadline(certificate, is_past) => world.wait_until(
      world.model.date(certificate, if is_past { :after_deadline } else { :deadline })
    )
    :extend(certificate, grace, extra) => world.extend(certificate, grace, extra)
    :reissue(certificate) => world.reissue(certificate)

    // Nor would it often bring an extension, a passed end and a later course together.
    :make_up(certificate, kind, length, then) => {
      world.extend(certificate, :a_month, none)
      world.wait_until(world.model.date(certificate, :after_last))
      position = world.submit(certificate, new_code(world), kind, length, :after_last) else return
      if then is some(ending) { world.end(position, ending) }
    }
  }
}

fn play(nursing: Terms, law: Terms, actions: [Action]) {
  with_server(() => {
    var world = World.new([nursing, law])
    for action in actions {
      perform(edit world, action)
      model_views.compare(world)
    }
  })
}

test "the server agrees with a plain model" (nursing: Terms, law: Terms, actions: Actions) {
  set_time_limit(5m)
  play(nursing, law, actions)
}

// Generated histories seldom reach this.
test "the server agrees with the model when a category that's in use is dropped" {
  terms = Terms { required: 5, limit: 2, self_study_cap: 2, online_cap: 3, months: 2 }
  drop_online = Action.set_terms(:nursing, Terms { ..terms, online_cap: none }, is_now: true)
  ending = each(Ending.credit, Ending.credit_part(1), Ending.reject, Ending.withdraw)
  play(terms, terms, [
    :submit(:bos_nursing, 0, :online, 4, :first, none),
    drop_online,
    :end(0, ending),
    drop_online,
    :wait_for_deadline(:bos_nursing, is_past: true),
    drop_online,
    :catch_up_and_renew(:bos_nursing, extra: 3),
    :submit(:bos_nursing, 1, :online, 1, :today, none),
  ])
}

test "the server agrees with the model on each correction, before a renewal and after it" {
  terms = Terms { required: 2, limit: 2, self_study_cap: 4, online_cap: none, months: 2 }
  to = each(0..=6)
  play(terms, terms, [
    :submit(:bos_nursing, 0, :self_study, 5, :first, :credit_part(3)),
    :correct(0, to),
    :renew(:bos_nursing),
    :correct(0, 5),
    :submit(:bos_nursing, 0, :live, 2, :first, :credit),
  ])
}

test "the server agrees with the model on a make-up, as the hours around it change" {
  terms = Terms { required: 3, limit: 2, self_study_cap: 4, online_cap: none, months: 2 }
  (back, to, extra) = (each(1, 2), each(0, 1, 6), each(0, 2))
  play(terms, terms, [
    :submit(:anns_nursing, 0, :self_study, 6, :last, :credit_part(2)),
    :extend(:anns_nursing, :a_day, 1),
    :submit(:anns_nursing, 1, :self_study, 3, :deadline, :credit),
    :submit(:anns_nursing, 2, :live, 3, :deadline, none),
    :correct(back, to),
    :end(0, :credit),
    :end(0, :withdraw),
    :extend(:anns_nursing, :a_month, extra),
    :make_up(:anns_nursing, :live, 6, :credit),
    :renew(:anns_nursing),
    :submit(:anns_nursing, 1, :live, 1, :first, :credit),
    :submit(:anns_nursing, 2, :live, 1, :first, :credit),
  ])
}

test "the server agrees with the model on make-ups below, at and above each cap" {
  (cap, on_time) = (each(0, 2, 3), each(1..=3))
  terms = Terms { required: 5, limit: 2, self_study_cap: cap, online_cap: 1, months: 2 }
  play(terms, terms, [
    :make_up(:anns_nursing, :self_study, 2, none),
    :earn(:anns_nursing, :self_study, on_time),
    :end(1, :credit_part(1)),
    :correct(1, 2),
    :end(1, :reject),
    :correct(0, 1),
    :make_up(:anns_nursing, :self_study, 2, :credit),
    :make_up(:anns_nursing, :online, 2, :credit),
  ])
}

test "the server agrees with the model on a deletion, however its submission ended" {
  terms = Terms { required: 3, limit: 2, self_study_cap: 4, online_cap: none, months: 2 }
  endings: [Ending?] = [none, :credit, :reject, :withdraw]
  ending = each(endings)
  play(terms, terms, [
    :earn(:bos_nursing, :live, 2),
    :submit(:anns_nursing, 0, :live, 4, :first, ending),
    :extend(:anns_nursing, :a_month, 1),
    :reissue(:anns_nursing),
    :submit(:anns_law, 0, :live, 2, :first, :credit),
    :correct(1, 0),
    :reissue(:anns_nursing),
    :catch_up_and_renew(:anns_nursing, extra: 1),
    :reissue(:anns_nursing),
  ])
}

test "the server agrees with the model on a course that's credited twice, wherever the other is" {
  terms = Terms { required: 3, limit: 2, self_study_cap: 0, online_cap: none, months: 2 }
  (other, kind) = (each(Certificate.all), each(Kind.live, Kind.self_study))
  play(terms, terms, [
    :submit(other, 0, kind, 1, :first, :credit),
    :earn_earlier(:anns_nursing, 0, 1),
    :renew(:anns_nursing),
    :submit(:anns_nursing, 1, :live, 3, :first, none),
    :renew(:anns_nursing),
    :end(0, :credit),
    :renew(:anns_nursing),
    :catch_up_and_renew(:anns_law, extra: 1),
    :correct(3, 0),
    :renew(:anns_nursing),
  ])
}
