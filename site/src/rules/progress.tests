fn having_escaped(tents: [TentNumber]) -> Progress {
  var progress = Progress()
  for tent in tents { progress.record(tent, 2) }
  progress
}

const tonight = 20270108
const whole_trail: List<TentNumber> = List.filled_by(18, at => at + 1)

test "a visit begins at the first gap in the trail, and at tonight's tent once there's none" {
  expect having_escaped([]).suggested_tent(tonight) == 1
  expect having_escaped([1, 2, 4, tonight]).suggested_tent(tonight) == 3
  expect having_escaped(whole_trail[..17]).suggested_tent(tonight) == 18
  expect having_escaped(whole_trail).suggested_tent(tonight) == tonight
}

test "the trail's total counts its first and last tents, and no wild one" {
  expect having_escaped([1, 18, 19, tonight]).stars_on_trail() == 4
}
