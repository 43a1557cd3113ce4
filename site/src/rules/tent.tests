import ./grid { square }

pub fn camper(head: Str, hand: Str, arm_length: ArmLength = 2, flashlight: Str = "") -> Camper {
  Camper {
    arm: Arm { shoulder: square(head), hand: square(hand) },
    feet: square(head),
    arm_length,
    flashlight: if flashlight.is_empty() { none } else { square(flashlight) },
  }
}

// The door runs from B1 to D1, and is shut.
pub const door = Zipper { shut: 1, open: 3, pull: 1 }

pub fn tent(campers: [Camper], mosquito: Str, backpacks: [Str] = []) -> Tent {
  Tent.of(campers, backpacks.map(square), door, square(mosquito)) else panic("the arms don't fit")
}

fn names(squares: [Square]) -> Text { squares.map(it => it.name()).join(" ") }

test "an arm reaches in eight directions, and not through the tent's wall" {
  expect names(tent([camper("B2", "B3")], "H6").reachable(0)) == "A1 B1 C1 A2 C2 D2 A3 B3 C3 B4 D4"
  expect names(tent([camper("A1", "A2", arm_length: 1)], "H6").reachable(0)) == "B1 A2 B2"
}

test "an arm is stopped by a backpack, a head, or another arm" {
  expect names(tent([camper("A1", "A2")], "H6", backpacks: ["B1"]).reachable(0)) == "A2 B2 A3 C3"
  expect names(tent([camper("A1", "A2"), camper("B2", "C1")], "H6").reachable(0)) == "B1 A2 A3"
}

test "an arm can't cross another at a corner" {
  expect names(tent([camper("A1", "B1"), camper("C2", "B3")], "H6").reachable(0))
    == "B1 C1 A2 B2 A3"
}

test "a hand takes the nearest square" {
  expect tent([camper("C3", "C4")], "F3").aim(0) == square("E3")
  expect tent([camper("C3", "C4")], "E5").aim(0) == square("E5")
}

test "a tie goes to the higher square, and then to the left one" {
  // E4 has E3, D4 and E5 beside it, and D1 has C1, E1 and D2.
  expect tent([camper("C3", "C4")], "E4").aim(0) == square("E3")
  expect tent([camper("C3", "C4")], "D1").aim(0) == square("C1")
}

test "a hand doesn't win a tie by being there already" {
  expect tent([camper("C3", "E5")], "E4").aim(0) == square("E3")
}

test "there's no tent in which two hands share a square, or an arm is too long" {
  expect Tent.of([camper("A1", "B2"), camper("C3", "B2")], [], door, square("H6")) is none
  expect Tent.of([camper("A1", "A4")], [], door, square("H6")) is none
}
