import ./grid { square }
import ./trail { build }
import ./whine { fate }

test "the escape that comes with a tent gets out under par" {
  puzzle = build(each(1, 7, 12))
  var attempt = Attempt(puzzle)
  for to in puzzle.escape { expect attempt.fly(to) }
  expect fate(attempt.now()) == :free and attempt.moves() == puzzle.par() - 1
}

test "undo takes back one move, and does nothing at the start" {
  puzzle = build(1)
  var attempt = Attempt(puzzle)
  expect not attempt.fly(square("H0")) and attempt.previous() is none
  expect attempt.fly(puzzle.escape[0]) and attempt.previous() == puzzle.start
  attempt.undo()
  attempt.undo()
  expect attempt.moves() == 0 and attempt.now() == puzzle.start
}
