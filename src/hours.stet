// The arithmetic of a cycle: what counts, what's missing, and what carries over.
import json { Json }
import sql { Row }

// Exact to the hundredth of an hour.
pub type Hours = Decimal(2)

// A course's hours, a requirement, a cap or a limit. The bound is far above any real one.
pub type Amount = Hours where 0 <= it <= 10_000

// What an extension may add to a cycle's requirement.
pub type ExtraHours = Amount where it <= 100

pub type Total = Hours where it >= 0

// The hours that reviewers have credited in one category, and its cap if it has one.
pub data CategoryHours is Row { category: Text, approved: Total, cap: Amount? }

// All that a cycle's standing depends on.
pub data Ledger {
  required: Total,  // This includes any extra hours.
  carryover_limit: Amount,
  carried_in: Amount,
  categories: List<CategoryHours>,
}

pub data Standing is Json {
  approved: Hours,  // All that reviewers have credited in this cycle.
  over_cap: Hours,
  counted: Hours,
  carried_spent: Hours,
  carried_expiring: Hours,  // Carried hours that this cycle doesn't need, and that end with it.
  short_by: Hours,
  carryover: Amount,  // What a renewal would move into the next cycle.
}

pub fn CategoryHours.counted(self) -> Total {
  claim result <= @approved
  claim if @cap is some(cap) { result <= cap }
  claim result == @approved or (@cap is some(cap) and result == cap)

  if @cap is some(cap) and cap < @approved { cap } else { @approved }
}

// The cycle's own hours that are within their caps, worked out apart from the code.
pub spec fn within_caps(ledger: Ledger) -> Int {
  ledger.categories.sum(each => match each.cap {
    some(cap) => min(each.approved.units, cap.units)
    none => each.approved.units
  })
}

// Caps come first. Carried hours are then spent before new ones, since they're about to expire.
pub fn Ledger.standing(self) -> Standing {
  claim result.counted.units == within_caps(self)
  claim result.short_by.units == max(@required.units - @carried_in.units - within_caps(self), 0)
  claim result.carryover.units == min(
    @carryover_limit.units,
    max(within_caps(self) - max(@required.units - @carried_in.units, 0), 0),
  )

  // Only hours that were earned in this cycle move on, however many were carried into it.
  claim result.carryover <= result.counted
  claim result.carryover <= @carryover_limit

  // No hour both meets this requirement and moves on, and someone who's short carries nothing.
  claim result.carried_spent + result.counted + result.short_by - result.carryover >= @required
  claim result.short_by == 0 or result.carryover == 0

  // Every hour is accounted for.
  claim result.approved == @categories.sum(each => each.approved)
  claim result.counted + result.over_cap == result.approved
  claim result.carried_spent + result.carried_expiring == @carried_in
  claim result.carried_expiring >= 0

  approved: Hours = @categories.sum(each => each.approved)
  counted: Hours = @categories.sum(each => each.counted())
  carried_spent: Hours = min(@carried_in, @required)
  needed = @required - carried_spent
  surplus: Hours = if counted > needed { counted - needed } else { 0 }

  Standing {
    approved,
    over_cap: approved - counted,
    counted,
    carried_spent,
    carried_expiring: @carried_in - carried_spent,
    short_by: if counted < needed { needed - counted } else { 0 },
    carryover: min(surplus, @carryover_limit),
  }
}
