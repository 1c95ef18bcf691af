// The arithmetic of a cycle: what counts, what's missing, and what carries over.
import json { Json }

// Exact to the hundredth of an hour.
pub type Hours = Decimal(2)

// A course's hours, a requirement, a cap or a limit. The bound is far above any real one.
pub type Amount = Hours where 0 <= it <= 10_000

// What an extension may add to a cycle's requirement. It doesn't narrow Amount, or a refusal would
// give Amount's limits.
pub type ExtraHours = Hours where 0 <= it <= 100

pub type Total = Hours where it >= 0

// The hours that reviewers have credited in one category, and its cap if it has one.
pub data CategoryHours {
  category: Text,
  approved: Total,
  make_up: Total = 0,  // The part of `approved` that's for make-up courses.
  cap: Amount?,
} where @make_up <= @approved

// All that a cycle's standing depends on.
pub data Ledger {
  required: Total,  // This includes any extra hours.
  carryover_limit: Amount,
  carried_in: Amount,
  categories: List<CategoryHours>,
}

pub data Standing is Json {
  approved: Hours,  // All that reviewers have credited in this cycle.
  over_cap: Hours,
  counted: Hours,
  make_up: Hours,  // The part of `counted` that wouldn't count without the make-up courses.
  carried_spent: Hours,
  carried_expiring: Hours,  // Carried hours that this cycle doesn't need, and that end with it.
  short_by: Hours,
  carryover: Amount,  // What a renewal would move into the next cycle.
}

pub fn CategoryHours.counted(self) -> Total {
  claim result <= @approved
  claim if @cap is some(cap) { result <= cap }
  claim result == @approved or (@cap is some(cap) and result == cap)

  if @cap is some(cap) and cap < @approved { cap } else { @approved }
}

fn CategoryHours.counted_on_time(self) -> Total {
  on_time = @approved - @make_up
  if @cap is some(cap) and cap < on_time { cap } else { on_time }
}

// The cycle's own hours that are within their caps, worked out apart from the code.
pub spec fn within_caps(ledger: Ledger) -> Int {
  ledger.categories.sum(each => match each.cap {
    some(cap) => min(each.approved.units, cap.units)
    none => each.approved.units
  })
}

// The same, as if there were no make-up courses.
pub spec fn on_time_within_caps(ledger: Ledger) -> Int {
  ledger.categories.sum(each => match each.cap {
    some(cap) => min(each.approved.units - each.make_up.units, cap.units)
    none => each.approved.units - each.make_up.units
  })
}

// Caps come first. Carried hours are then spent before new ones, since they're about to expire.
// Make-up hours count toward the requirement, but not toward the carryover.
pub fn Ledger.standing(self) -> Standing {
  claim result.counted.units == within_caps(self)
  claim result.make_up.units == within_caps(self) - on_time_within_caps(self)
  claim result.short_by.units == max(@required.units - @carried_in.units - within_caps(self), 0)
  claim result.carryover.units == min(
    @carryover_limit.units,
    max(on_time_within_caps(self) - max(@required.units - @carried_in.units, 0), 0),
  )

  // Only hours that were earned in this cycle move on, however many were carried into it.
  claim result.carryover <= result.counted
  claim result.carryover <= @carryover_limit

  // Make-up hours never count against anyone, and someone who needed them carries nothing.
  claim 0 <= result.make_up <= result.counted
  claim result.carryover == 0
    or result.carried_spent + result.counted - result.make_up - result.carryover >= @required

  // No hour both meets this requirement and moves on, and someone who's short carries nothing.
  claim result.carried_spent + result.counted + result.short_by - result.carryover >= @required
  claim result.short_by == 0 or result.carryover == 0

  // Every hour is accounted for.
  claim result.approved == @categories.sum(each => each.approved)
  claim result.counted + result.over_cap == result.approved
  claim result.carried_spent + result.carried_expiring == @carried_in
  claim result.carried_expiring >= 0

  approved: Hours = @categories.sum(each => each.approved)
  counted: Hours = @categories.sum(each => each.counted())
  on_time: Hours = @categories.sum(each => each.counted_on_time())
  carried_spent: Hours = min(@carried_in, @required)
  needed = @required - carried_spent
  surplus: Hours = if on_time > needed { on_time - needed } else { 0 }

  Standing {
    approved,
    over_cap: approved - counted,
    counted,
    make_up: counted - on_time,
    carried_spent,
    carried_expiring: @carried_in - carried_spent,
    short_by: if counted < needed { needed - counted } else { 0 },
    carryover: min(surplus, @carryover_limit),
  }
}
