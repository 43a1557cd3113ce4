import ./grid { square }
import ./tent { camper, tent }

fn hands(of: Tent) -> Text { of.campers.map(it => it.arm.hand.name()).join(" ") }

fn after(start: Tent, whines: [Str]) -> Tent {
  var now = start
  for name in whines { now = whine(now, square(name)) }
  now
}

test "a flight is short, and can't end on an arm, a head or a backpack" {
  start = tent([camper("C3", "C2")], "B2", backpacks: ["A1"])
  expect flights(start).map(it => it.name()).join(" ") == "B1 C1 A2 D2 A3 B3 B4"
}

test "over open floor, a flight is two squares straight or one diagonally" {
  expect flights(tent([], "D3")).map(it => it.name()).join(" ")
    == "D1 C2 D2 E2 B3 C3 E3 F3 C4 D4 E4 D5"
}

test "only campers in earshot swing, and the others leave their arms where they are" {
  start = tent([camper("A3", "A4"), camper("H3", "H4")], "D6")
  expect hands(after(start, ["D5"])) == "C5 H4"
  expect hands(after(start, ["E3"])) == "A4 F3"
  expect hands(after(start, ["D5", "E3"])) == "C5 F3"
}

test "the first camper gets a square that two want" {
  (left, right) = (camper("B3", "B4"), camper("F3", "F4"))
  expect hands(after(tent([left, right], "A6"), ["D2"])) == "D1 E2"
  expect hands(after(tent([left, right], "A6"), ["D3"])) == "D3 E3"
  expect hands(after(tent([right, left], "A6"), ["D3"])) == "D3 C3"
}

test "a whine within reach is fatal, unless another arm is in the way" {
  swatter = camper("B3", "B4")
  expect fate(after(tent([swatter], "D4"), ["D3"])) == :swatted
  expect fate(after(tent([swatter, camper("C5", "C3")], "D4"), ["D3"])) == :trapped
  expect flights(after(tent([swatter], "D4"), ["D3"])).is_empty()
}

test "a hand drags the zipper along the door, either way, and lets go when it leaves" {
  start = tent([camper("C2", "C3", arm_length: 1)], "A3")
  expect after(start, ["E1"]).zipper.pull == 1
  expect after(start, ["A1"]).zipper.pull == 1
  expect after(start, ["A1", "E1"]).zipper.is_open()
  expect after(start, ["A1", "E1", "A1"]).zipper.pull == 1
  expect after(start, ["A1", "E2", "E1"]).zipper.pull == 1
  expect after(start, ["A1", "E1", "A2", "A1"]).zipper.is_open()
}

test "a hand that lands beyond the door's end leaves the zipper behind" {
  expect after(tent([camper("C1", "B1")], "A6"), ["F1"]).zipper.pull == 1
}

test "the mosquito can leave only by the open door" {
  start = tent([camper("C2", "B1", arm_length: 1)], "A3")
  expect obstacle(tent([camper("C2", "C3")], "D1"), square("D0")) == :shut_door
  opened = after(start, ["E1"])
  expect can_fly(opened, square("D0"))
  expect obstacle(opened, square("E0")) == :wall
  expect fate(after(opened, ["D0"])) == :free
}

test "a flashlight stays on, and lengthens its camper's arm from the next whine" {
  start = tent([camper("B3", "A3"), camper("F3", "F4", arm_length: 1, flashlight: "D1")], "A6")
  lit = after(start, ["D2"])
  expect lit.campers[1].is_lit and hands(lit) == "D1 E2"
  later = after(lit, ["E6"])
  expect later.campers[1].is_lit and hands(later) == "D1 D5"
}
