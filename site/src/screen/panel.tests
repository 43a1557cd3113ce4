import test_tabs { css }
import ../helpers { advice, fly, muted, open_page, save, stars_shown, style }

with test_tabs

// A test's clock begins on 1 March 2027.
test "a tent whose eight digits spell a date is headed with it, unless it's tonight's" {
  set_time_limit(120s)
  (tent, heading) = each(
    ("20270223", "23 February 2027"),
    ("20270223&grade=easy", "23 February 2027"),
    ("20270223&grade=hard", "23 February 2027"),
    ("20270301", "Tonight's tent"),
    ("20270302", "2 March 2027"),
    ("20270230", "In the wild"),
    ("10101", "In the wild"),
    ("00010101", "In the wild"),
    ("4242", "In the wild"),
  )
  tab = open_page("/?tent={tent}", [muted])
  expect tab.texts(css("aside h2")) == [heading]
}

test "the panel has the stars of the tent that's being played" {
  tab = open_page("/?tent=2", [muted])
  save(tab, "progress", `{"best":[[1,3],[2,1]]}`)
  expect stars_shown(tab) == 1
}

test "a hint marks the next move, until the position changes" {
  tab = open_page("/?tent=1")
  fly(tab, "G1")
  tab.click("Hint")
  expect advice(tab) == "Try E1. You could be out in 4 moves in all."
  expect tab.attribute(css(".beacon"), "transform") == "translate(450 50)"
  tab.click("Undo")
  expect tab.count(css(".beacon")) == 0
  tab.press("h")
  expect advice(tab) == "Try E1. You could be out in 3 moves in all."
  fly(tab, "E1")
  expect tab.count(css(".beacon")) == 0
  fly(tab, "C1")
  tab.click("Hint")
  expect advice(tab) == "Fly out of the door, at the arrow!"
}

test "after a swat, the hint is to go back" {
  tab = open_page("/?tent=1")
  fly(tab, "E1 F1")
  tab.click("Hint")
  expect advice(tab) == "There's no way out from here. Undo 1 move."
}

test "a mosquito with nowhere to fly is told so, and Undo stands out" {
  set_time_limit(120s)
  tab = open_page("/?tent=9453")
  usual = advice(tab)
  fly(tab, "H6")
  expect tab.count(css(".flight")) == 0 and advice(tab) == "Boxed in! Undo that move."
  expect tab.texts(css(".controls .primary")) == ["Undo"]
  tab.click("Hint")
  expect advice(tab) == "There's no way out from here. Undo 1 move."
  tab.click("Undo")
  expect style(tab, ".mosquito").contains("translate(750px, 350px)")
  expect advice(tab) == usual and usual.starts_with("Get the zipper")
  expect tab.count(css(".controls .primary")) == 0
}

test "Undo stands out after a swat, but not after an escape, though neither leaves any dots" {
  (route, told, standing_out) = each(("F1", "Swatted!", 1), ("E1 C1 B0", "You're out!", 0))
  tab = open_page("/?tent=1", [muted])
  fly(tab, route)
  expect advice(tab).starts_with(told)
  expect tab.count(css(".controls .primary", text: "Undo")) == standing_out
}

test "deep in a dead end, the hint says how many moves to undo, and then leads on" {
  set_time_limit(120s)
  tab = open_page("/?tent=19")
  fly(tab, "E5 D4 D6 E6 F6")
  tab.click("Hint")
  expect advice(tab) == "There's no way out from here. Undo 3 moves."
  for _ in 0..3 { tab.press("z") }
  tab.click("Hint")
  expect advice(tab) == "Try D2. You could be out in 8 moves in all."
}
