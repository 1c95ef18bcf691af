// 30 hours are required, 10 may carry over, and self-study is capped at 8.
fn ledger(live: Total, self_study: Total = 0, carried_in: Amount = 0) -> Ledger {
  Ledger {
    required: 30,
    carryover_limit: 10,
    carried_in,
    categories: [
      CategoryHours { category: "live", approved: live, cap: none },
      CategoryHours { category: "self_study", approved: self_study, cap: 8 },
    ],
  }
}

test "hours above a cap count toward neither renewal nor carryover" {
  short = ledger(live: 20, self_study: 50).standing()
  expect short.counted == 28 and short.over_cap == 42 and short.short_by == 2
  expect ledger(live: 25, self_study: 50).standing().carryover == 3
}

test "the requirement is met exactly at its total" {
  expect ledger(live: 29.99).standing().short_by == 0.01
  exact = ledger(live: 30).standing()
  expect exact.short_by == 0 and exact.carryover == 0
}

test "a surplus carries over, up to the limit" {
  expect ledger(live: 34.5).standing().carryover == 4.5
  expect ledger(live: 100).standing().carryover == 10
}

test "carried hours are spent before new ones" {
  standing = ledger(live: 26, carried_in: 10).standing()
  expect standing.carried_spent == 10 and standing.short_by == 0 and standing.carryover == 6
}

test "carried hours that aren't needed expire" {
  standing = ledger(live: 2, carried_in: 45).standing()
  expect standing.carried_expiring == 15 and standing.carryover == 2
  expect ledger(live: 0, carried_in: 45).standing().carryover == 0
}

test "a cycle with no courses is short by all that wasn't carried" {
  expect Ledger { ..ledger(live: 0, carried_in: 4), categories: [] }.standing().short_by == 26
}

test "make-up hours fill a shortfall, within what's left of a cap, and never carry over" {
  for (on_time, short_by, carryover) in [(20, 2, 0), (23, 0, 0), (27, 0, 3)] {
    var made_up = ledger(live: Hours.units(on_time * 100), self_study: 11)
    made_up.categories[1].make_up = 5
    standing = made_up.standing()
    expect standing.make_up == 2 and standing.over_cap == 3
    expect (standing.short_by.units, standing.carryover.units) == (short_by * 100, carryover * 100)
  }
}
