import ./grid { square }
import ./tent { camper, tent }

// The hand is on the pull already, so a whine at E1 opens the door.
fn easy_tent() -> Tent { tent([camper("C2", "B1", arm_length: 1)], "E3") }

fn puzzle(route: [Str]) -> Puzzle? { Puzzle.of(easy_tent(), route.map(square)) }

test "an escape that works makes a puzzle, whose par it beats" {
  expect puzzle(["E1", "D0"])?.par() == 3
}

test "an escape is refused if it stops short, skips ahead, or is hit on the way" {
  expect puzzle([]) is none
  expect puzzle(["E1"]) is none
  expect puzzle(["E1", "B0"]) is none
  expect puzzle(["D2", "D0"]) is none
  expect puzzle(["E1", "D0", "C0"]) is none
}

expect [4, 5, 6, 7].map(moves => stars(moves, 5)) == [3, 2, 1, 1]
