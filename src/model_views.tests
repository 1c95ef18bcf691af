// Compares what the server shows of certificates, cycles, submissions and the staff lists with the
// model.
import time
import ./model { Certificate, Open }
import ./model_driver { World, in_hours }

pub fn compare(world: World) {
  listed = world.rex.client.get("/certificates")
  expect listed.int_at("items.size") == Certificate.all.size
  for index, certificate in Certificate.all {
    cycle = world.model.open[index]
    row = world.certificate_ids.count(id => id < world.certificate_ids[index])
    expect listed.text_at("items.{row}.deadline") == "{cycle.deadline}"
    expect listed.json_at("items.{row}.is_expired") == "{cycle.deadline < world.model.today}"
    compare_dates(world, cycle)

    count = world.model.count(cycle)
    standing = world.holders[Int(certificate.holder)].client.get("/cycles/{cycle.id}/standing")
    for (field, lessons) in [
      ("required", cycle.terms.required + cycle.extra),
      ("carried_in", cycle.carried),
      ("counted", count.counted),
      ("make_up", count.make_up),
      ("over_cap", count.over_cap),
      ("short_by", count.missing),
      ("carryover", count.surplus),
      ("pending", count.pending),
    ] {
      expect (field, standing.json_at(field)) == (field, "{in_hours(lessons)}")
    }
  }

  compare_submissions(world)
  compare_list(
    world,
    "/shortfalls?within_days=30",
    (days, is_short) => is_short and 0 <= days <= 30,
  )
  compare_list(
    world,
    "/shortfalls?within_days=999&include_overdue=true",
    (days, is_short) => is_short and days <= 999,
  )
  compare_list(world, "/unrenewed?within_days=30", (days, is_short) => not is_short and days <= 30)
}

fn compare_dates(world: World, cycle: Open) {
  shown = world.rex.client.get("/cycles/{cycle.id}")
  expect shown.text_at("starts_on") == "{cycle.starts_on}"
  expect shown.text_at("ends_on") == "{cycle.ends_on}"
  expect shown.text_at("deadline") == "{cycle.deadline}"
  expect shown.int_at("extensions.size") == cycle.extensions.size
  for at, extension in cycle.extensions {
    expect shown.text_at("extensions.{at}.until") == "{extension.0}"
    expect shown.json_at("extensions.{at}.extra_hours") == "{in_hours(extension.1)}"
  }
}

// Nothing is ever missing from a submission's corrections, and its hours are the last one's.
fn compare_submissions(world: World) {
  listed = world.rex.client.get("/submissions")
  stored = world.model.entries.filter(entry => entry.status != :gone)
  expect listed.int_at("items.size") == stored.size
  for index, entry in stored {
    expect listed.json_at("items.{index}.credited_hours")
      == if entry.status is :credited(lessons) { "{in_hours(lessons)}" } else { "null" }
    expect listed.json_at("items.{index}.is_make_up") == "{entry.is_make_up}"
    path = "items.{index}.corrections"
    expect listed.int_at("{path}.size") == entry.corrections.size
    for at, correction in entry.corrections {
      expect listed.json_at("{path}.{at}.from") == "{in_hours(correction.0)}"
      expect listed.json_at("{path}.{at}.to") == "{in_hours(correction.1)}"
    }
  }
}

// `is_listed` is given a cycle's days left, and whether it's short.
fn compare_list(world: World, path: Str, is_listed: fn(Int, Bool) -> Bool) {
  report = world.rex.client.get(path)
  var row = 0
  for cycle in world.model.open.sorted_by(each => (each.deadline, each.id)) {
    (count, days_left) =
      (world.model.count(cycle), time.days_between(world.model.today, cycle.deadline))
    if not is_listed(days_left, count.missing > 0) { continue }

    expect report.int_at("items.{row}.cycle_id") == cycle.id
    expect report.int_at("items.{row}.days_left") == days_left
    expect report.json_at("items.{row}.short_by") == "{in_hours(count.missing)}"
    expect report.json_at("items.{row}.pending") == "{in_hours(count.pending)}"
    row += 1
  }

  expect report.int_at("items.size") == row
}
