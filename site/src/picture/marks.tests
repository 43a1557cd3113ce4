import ../rules/grid { floor }
import ../rules/tent { camper }
import ./measure { span }

test "the ring goes round just the heads that hear a whine" {
  sleeper = camper("A1", "A2")
  for square in floor {
    expect (span(sleeper.arm.shoulder, square) < earshot_radius) == hears(sleeper, square)
  }
}
