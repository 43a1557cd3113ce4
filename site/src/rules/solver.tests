import ./grid { square }
import ./tent { camper, tent }

// Tries every sequence of moves, and remembers nothing.
pub fn can_escape_within(start: Tent, moves: Int) -> Bool {
  fate(start) == :free
    or (moves > 0 and flights(start).any(to => can_escape_within(whine(start, to), moves - 1)))
}

test "the solver finds a short escape, and no shorter one exists" {
  start = tent([camper("C2", "B1", arm_length: 1)], "E3")
  expect shortest_escape(start) == some([square("E1"), square("D0")])
  expect can_escape_within(start, 2) and not can_escape_within(start, 1)
  expect shortest_escape(start, max_moves: 2) is not none
  expect shortest_escape(start, max_moves: 1) is none
}

test "there's no escape if nobody can reach the zipper" {
  expect shortest_escape(tent([camper("G5", "G4")], "A6")) is none
}
