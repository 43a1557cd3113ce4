fn date(text: Str) -> Date { Date.parse(text) else panic("{text} isn't a date") }

fn on_time(nights: Str) -> Logbook {
  var logbook = Logbook()
  for night in nights.words() { logbook.mark(date(night)) }
  logbook
}

expect is_on_time(20270301, date("2027-03-01")) and not is_on_time(20270301, date("2027-03-02"))
expect Logbook().run(date("2027-03-01")) == 0 and Logbook().longest_run() == 0

test "a run goes on into a new year, and a leap day can break one" {
  expect on_time("2027-12-31 2028-01-01").run(date("2028-01-01")) == 2
  leap = on_time("2028-02-28 2028-03-01")
  expect leap.run(date("2028-03-01")) == 1 and leap.longest_run() == 1
  expect on_time("2027-02-28 2027-03-01").run(date("2027-03-01")) == 2
}

test "nights that are still to come only count toward the longest run" {
  logbook = on_time("2027-03-03 2027-03-01 2027-03-02 2027-03-02")
  expect logbook.run(date("2027-03-01")) == 1 and logbook.longest_run() == 3
}

test "the calendar's first and last nights can be in a run" {
  logbook = on_time("0000-01-01 9999-12-30 9999-12-31")
  expect logbook.run(date("0000-01-01")) == 1 and logbook.run(date("9999-12-31")) == 2
  expect logbook.longest_run() == 2 and Logbook().run(date("0000-01-01")) == 0
}

type Days = List<Bool> where 1 <= it.size <= 70

test "the runs are those of someone who counts night by night" (days: Days) {
  var logbook = Logbook(), night = date("2027-12-25"), row = 0, longest = 0
  for is_marked in days {
    expect logbook.run(night) == row
    if is_marked { logbook.mark(night) }
    expect logbook.run(night) == row + Int(is_marked)
    row = if is_marked { row + 1 } else { 0 }
    longest = max(longest, row)
    expect logbook.longest_run() == longest
    night = night.plus_days(1) else panic("it's only 2028")
  }
}
