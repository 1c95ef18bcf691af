fn ends(starts_on: Str, months: CycleMonths) -> Text? {
  last_day(Date.parse(starts_on) else panic("that's a date"), months).map(day => "{day}")
}

expect ends("2027-01-01", 24) == "2028-12-31"
expect ends("2027-03-01", 12) == "2028-02-29"
expect ends("2028-02-29", 12) == "2029-02-28"
expect ends("2027-01-31", 1) == "2027-02-28"
expect ends("2027-01-28", 1) == "2027-02-27"
expect ends("9999-06-01", 12) == none
