import ./grid { floor, square }

fn arm(shoulder: Str, hand: Str) -> Arm { Arm { shoulder: square(shoulder), hand: square(hand) } }

fn covered(by: Arm) -> Text {
  floor.filter(it => by.covers(it)).map(it => it.name()).join(" ")
}

expect covered(arm("B2", "E2")) == "B2 C2 D2 E2"
expect covered(arm("D3", "B5")) == "D3 C4 B5"
expect arm("D3", "B5").length() == 2

test "arms meet where they share a square" {
  expect arm("B2", "D2").meets(arm("C1", "C3"))
  expect arm("B2", "D2").meets(arm("F2", "D2"))
  expect not arm("B2", "D2").meets(arm("G2", "E2"))
}

test "diagonal arms meet at a corner, but can lie side by side" {
  expect arm("A1", "B2").meets(arm("B1", "A2"))
  expect not arm("A1", "C3").meets(arm("B1", "D3"))
}
