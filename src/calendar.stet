// The dates of a cycle. Days are in UTC, and a cycle includes its first and its last.
import time { Date }

pub fn today() -> Date { time.date(Clock.now()) }

// Returns the last day of a cycle that lasts this many months, or none if it's after the year 9999.
pub fn last_day(starts_on: Date, months: Int) -> Date? {
  anniversary = try starts_on.plus_months(months)

  // If that month is too short to have the anniversary, the cycle runs to the end of it.
  if anniversary.day < starts_on.day { anniversary } else { anniversary.plus_days(-1) }
}
