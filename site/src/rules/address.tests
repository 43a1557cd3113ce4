expect read_address(none, none) == :bare
expect read_address("19", "medium") == read_address("19", none)
expect read_address("19", "hard") == :names(TentName { number: 19, grade: :hard })

test "an address is bad if its number is, or its grade, or if it grades a tent of the trail" {
  expect read_address(each("abc", "0", "", "-19", "100000000"), none) == :bad
  expect read_address("4242", each("brutal", "", "Hard")) == :bad
  expect read_address("18", each("easy", "medium", "hard")) == :bad
  expect read_address(none, "hard") == :bad
}

test "a tent's own address names it" (name: TentName) {
  query = "{address_of(name)}".strip_prefix("?tent=") else panic("the number comes first")
  (tent, grade) = query.cut_text("&grade=")
  expect read_address(tent, grade) == :names(name)
  expect (grade is none) == (name.grade == :medium)
}
