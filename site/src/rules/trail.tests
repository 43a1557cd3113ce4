import ./builder { try_layout }
import ./grades { medium_recipe }
import ./puzzle { Puzzle }
import ./solver { can_escape_within, shortest_escape }
import ./tent { Camper, Tent }
import ./whine { whine }

// The page keeps trying for as long as it takes, but a test shouldn't wait for more than this.
const patience = 10_000

pub fn build(number: TentNumber) -> Puzzle {
  for layout_number in 0..patience {
    if try_layout(medium_recipe(number), number, layout_number) is some(puzzle) { return puzzle }
  }

  panic("tent {number} took too long to build")
}

expect trail_recipes.size == trail_length
expect Campground.lakeside.tents() == [4, 5, 6]
expect campground_of(3) == :backyard and campground_of(18) == :summit and campground_of(19) is none

test "each tent of the trail can be built, and has no shorter escape than its own" {
  set_time_limit(120s)
  puzzle = build(each(1..=trail_length))
  expect not can_escape_within(puzzle.start, puzzle.escape.size - 1)
  expect can_escape_within(puzzle.start, puzzle.escape.size)
}

test "a tent with flashlights can't be escaped without them" {
  start = build(each(7, 8, 9, 16, 17)).start
  campers = start.campers.map(camper => Camper { ..camper, flashlight: none })
  dark =
    Tent.of(campers, start.backpacks, start.zipper, start.mosquito) else panic("it fitted before")
  expect shortest_escape(dark) is none
}

test "in Long Meadow, two campers move the zipper" {
  set_time_limit(120s)
  puzzle = build(each(13, 14, 15))
  var tent = copy puzzle.start, draggers = Set<Int>()
  for square in puzzle.escape {
    pull = tent.zipper.pull
    tent = whine(tent, square)
    if tent.zipper.pull != pull {
      _ = draggers.add(tent.campers.find_where(it => it.arm.hand == tent.zipper.square()) else -1)
    }
  }

  expect draggers.size >= 2
}
