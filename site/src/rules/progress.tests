fn having_escaped(tents: [TentNumber]) -> Progress {
  var progress = Progress()
  for tent in tents { progress.record(tent, 2) }
  progress
}

const tonight = 20270108
const whole_trail: List<TentNumber> = List.filled_by(18, at => at + 1)

test "a visit begins at the first gap in the trail, and at tonight's tent once there's none" {
  expect having_escaped([]).suggested_tent(tonight) == 1
  expect having_escaped([1, 2, 4, tonight]).suggested_tent(tonight) == 3
  expect having_escaped(whole_trail[..17]).suggested_tent(tonight) == 18
  expect having_escaped(whole_trail).suggested_tent(tonight) == tonight
}

test "the trail's total counts its first and last tents, and no wild one" {
  expect having_escaped([1, 18, 19, tonight]).stars_on_trail() == 4
}

test "a save that the page has written reads back whole" (progress: Progress) {
  save = json.encode(progress)
  expect Progress.read(save) == progress and not is_damaged(save)
}

test "a save isn't called damaged if nothing in it is lost" {
  save = each(`{"best":[[4,2]]}`, `{"best":[[4,1],[4,2],[4,1]]}`, `{"new":0,"best":[[4,2]]}`)
  expect Progress.read(save) == having_escaped([4]) and not is_damaged(save)
}

test "a save that has no list of entries is damaged" {
  save = each("", "null", "[[4,2]]", `{"bset":[[4,2]]}`, `{"best":{"4":2}}`, `{"best":[[4,2]`)
  expect Progress.read(save) is none and is_damaged(save)
}
