// The dates of a cycle. Days are in UTC, and a cycle includes its first and its last.
import time { Date }

pub fn today() -> Date { time.date(Clock.now()) }

pub type CycleMonths = Int where 1 <= it <= 1200

spec fn month_number(date: Date) -> Int { date.year * 12 + date.month }

// Returns the last day of a cycle that lasts this many months, or none if the next cycle would
// begin after the year 9999.
pub fn last_day(starts_on: Date, months: CycleMonths) -> Date? {
  spec anniversary_month = month_number(starts_on) + months
  claim (result is none) == (anniversary_month > 9999 * 12 + 12)
  claim if result is some(last) {
    month_end = time.days_in_month(last.year, last.month)
    if starts_on.day == 1 {
      month_number(last) == anniversary_month - 1 and last.day == month_end
    } else {
      month_number(last) == anniversary_month and last.day == min(starts_on.day - 1, month_end)
    }
  }

  // Wherever it starts, nobody is given much less time than the program says, or much more.
  claim if result is some(last) {
    28 * months <= time.days_between(starts_on, last) + 1 <= 31 * months
  }

  anniversary = try starts_on.plus_months(months)

  // If that month is too short to have the anniversary, the cycle runs to the end of it.
  if anniversary.day < starts_on.day { anniversary } else { anniversary.plus_days(-1) }
}
