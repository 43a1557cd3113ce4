// Reads a name such as "C4", so that tests can speak of squares as the page does.
pub fn square(name: Str) -> Square {
  (outside + floor).first_where(it => it.name() == name) else panic("there's no square {name}")
}

expect square("A1") == Square { column: 0, row: 0 }
expect square("H6") == Square { column: 7, row: 5 }
expect not square("C0").is_inside()
expect Square.at(8, 0) is none and Square.at(0, -2) is none

expect square("B2").distance_squared(square("E4")) == 13
expect square("B2").steps_to(square("E4")) == 3

expect square("B2").is_in_line_with(square("D4"))
expect not square("B2").is_in_line_with(square("C4"))
expect not square("B2").is_in_line_with(square("B2"))

test "the floor is listed in reading order" {
  for at in 1..floor.size { expect floor[at - 1].reads_before(floor[at]) }
  expect square("H1").reads_before(square("A2"))
}
