// How a month is laid out in the logbook.
import time { Date, YearMonth }

// Each week has a place for every day from Monday to Sunday, which is none outside the month.
pub fn weeks_of(month: YearMonth) -> List<List<Date?>> {
  blanks = month.first_day().weekday() - 1
  List.filled_by((blanks + month.last_day().day).ceil_div(7), week => {
    List.filled_by(7, place => Date.of(month.year, month.month, 7 * week + place + 1 - blanks))
  })
}

// The night that a key moves to, which is never after tonight. It's none for any other key.
pub fn night_after_key(key: Str, from: Date, tonight: Date) -> Date? {
  claim if result is some(night) { night <= tonight }

  to = match key {
    "ArrowLeft" => from.plus_days(-1)
    "ArrowRight" => from.plus_days(1)
    "ArrowUp" => from.plus_days(-7)
    "ArrowDown" => from.plus_days(7)
    "PageUp" => from.plus_months(-1)
    "PageDown" => from.plus_months(1)
    else => none
  }

  min(try to, tonight)
}
