import ./dead_ends { count_dead_ends }
import ./relay { can_escape_with_one_dragger }
import ./solver { can_escape_within }

// The page keeps trying for as long as it takes, but a test shouldn't wait for more than this.
const patience = 50_000

pub fn build_in(grade: Grade, number: TentNumber) -> Puzzle {
  for layout_number in 0..patience {
    if try_tent(TentName { number, grade }, layout_number) is some(puzzle) { return puzzle }
  }

  panic("tent {number} took too long to build")
}

expect in_grade(18, :hard) == TentName { number: 18 } and in_grade(19, :hard).grade == :hard

test "a month of Easy tents have few campers, a short escape and no dead end" {
  set_time_limit(120s)
  puzzle = build_in(:easy, each(20270101..=20270131))
  expect puzzle.start.campers.size is 1 | 2 and puzzle.par() is 5 | 6
  expect not can_escape_within(puzzle.start, puzzle.par() - 2)
  expect can_escape_within(puzzle.start, puzzle.par() - 1)
  expect count_dead_ends(puzzle.start) == 0
}

test "Hard tents of each recipe have a long escape, and none that one camper can open" {
  set_time_limit(120s)
  puzzle = build_in(:hard, each(20270101..=20270110))
  expect puzzle.start.campers.size is 3 | 4 and puzzle.par() is 11..=15
  expect not can_escape_within(puzzle.start, puzzle.par() - 2)
  expect can_escape_within(puzzle.start, puzzle.par() - 1)
  expect not can_escape_with_one_dragger(puzzle.start)
}
