test "a month has each of its nights once, in order, under its own weekday" (month: YearMonth) {
  weeks = weeks_of(month)
  nights = weeks.flat_map(week => week.filter_map(night => night))
  expect nights == month.first_day().through(month.last_day())
  for week in weeks {
    expect week.size == 7 and week.any(night => night is not none)
    for place, night in week { expect night is none or night?.weekday() == place + 1 }
  }
}
