import ./solver { can_escape_within }
import ./trail { build, last_number }

expect [0, 1, surprises - 1].map(surprise_tent) == [19, 20, 90_018]
expect tent_of_the_night(time.Date { year: 2027, month: 1, day: 8 }) == 20270108
expect night_of(20280229) == time.Date { year: 2028, month: 2, day: 29 }
expect night_of(10000101) == time.Date { year: 1000, month: 1, day: 1 }
expect [9991231, 20270229, 20271301, 20270100, last_number].all(number => night_of(number) is none)

test "a month of nightly tents can be built, and so can the last tent of all" {
  set_time_limit(120s)
  for number in 20270101..=20270131 { expect 5 <= build(number).escape.size <= 8 }
  expect build(last_number).start.campers.size >= 3
}

test "a wild tent of each recipe has no escape that's more than one move under par" {
  set_time_limit(120s)
  puzzle = build(each(20270101..=20270105))
  expect not can_escape_within(puzzle.start, puzzle.par() - 2)
  expect can_escape_within(puzzle.start, puzzle.par() - 1)
}
