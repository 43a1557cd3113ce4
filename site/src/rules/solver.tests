import ./grid { square }
import ./tent { camper, tent }

// Works out every tent that each number of moves can lead to, and compares them whole.
pub fn can_escape_within(start: Tent, moves: Int) -> Bool {
  var tents = Set.of([start])
  for _ in 0..moves {
    var next = Set<Tent>()
    for from in tents {
      for to in flights(from) {
        if not to.is_inside() { return true }
        _ = next.add(whine(from, to))
      }
    }

    tents = next
  }

  false
}

test "the solver finds a short escape, and no shorter one exists" {
  start = tent([camper("C2", "B1", arm_length: 1)], "E3")
  expect shortest_escape(start) == some([square("E1"), square("D0")])
  expect can_escape_within(start, 2) and not can_escape_within(start, 1)
  expect shortest_escape(start, max_moves: 2) is not none
  expect shortest_escape(start, max_moves: 1) is none
}

test "there's no escape if nobody can reach the zipper" {
  expect shortest_escape(tent([camper("G5", "G4")], "A6")) is none
}
