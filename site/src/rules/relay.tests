import ./tent { camper, tent }
import ./trail { build }
import ./whine { fate, flights }

// Searches every route on which nobody but one camper moves the pull.
pub fn can_escape_with_one_dragger(start: Tent) -> Bool {
  for who in 0..start.campers.size {
    var waiting: List<Tent> = [start], seen = Set.of([start])
    while waiting.pop() is some(from) {
      for to in flights(from) {
        if not to.is_inside() { return true }
        next = whine(from, to)
        is_allowed =
          next.zipper == from.zipper or next.campers[who].arm.hand == next.zipper.square()
        if is_allowed and fate(next) == :trapped and seen.add(next) { waiting.push(next) }
      }
    }
  }

  false
}

test "Long Meadow's zippers take two campers, and Lakeside's don't" {
  set_time_limit(120s)
  number = each(4, 5, 6, 13, 14, 15)
  start = build(number).start
  expect is_relay(start) == (number >= 13)
  expect can_escape_with_one_dragger(start) == (number < 13)
}

// The door runs from B1 to D1. From D3, only a long arm gets to either end.
test "a camper who could do it all once their light is on spoils a relay" {
  expect is_relay(tent([camper("D3", "D4", arm_length: 1)], "H6"))
  expect not is_relay(tent([camper("D3", "D4", arm_length: 1, flashlight: "F5")], "H6"))
}
