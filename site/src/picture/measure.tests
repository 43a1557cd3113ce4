import ../rules/grid { square }

fn pose(hand: Str) -> Arm { Arm { shoulder: square("C3"), hand: square(hand) } }

expect at(square("C4")) == "translate(250 350)" and at(square("A0")) == "translate(50 -50)"

test "an arm swings the short way round" {
  expect swung_bearing([pose("B2")]).round() == -135.0
  expect swung_bearing([pose("B4"), pose("B2")]).round() == 225.0
}
