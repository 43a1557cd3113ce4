import test_tabs { BrowserTab, css, wait }
import ../helpers {
  escape, fly, is_at, moves, muted, open_page, opened, press_grade, press_on_card, route_out, save,
  stars_shown, visit, whole_trail,
}

with test_tabs

fn from_the_map(tab: BrowserTab, label: Str) {
  tab.click("Trail")
  tab.click(label)
  wait(5s)
}

test "an older save belongs to Medium, and the switch leads to two tents of their own" {
  set_time_limit(120s)
  tab = open_page("/?tent=1", [muted, ("progress", `{"best":[[19,3]]}`)])
  flights = `{"flights":[{"column":4,"row":4},{"column":3,"row":3},{"column":3,"row":1}]}`
  save(tab, "moves.19", flights)
  visit(tab, "/?tent=19")
  expect opened(tab) == "Tent 19, 9, Medium" and is_at(tab, "D2", 3)
  expect stars_shown(tab) == 3

  press_grade(tab, "Easy")
  expect opened(tab) == "Tent 19, 6, Easy" and moves(tab) == "0"
  expect stars_shown(tab) == 0 and tab.address() == "/?tent=19&grade=easy"
  fly(tab, route_out(:easy, 19)[0])
  press_grade(tab, "Hard")
  expect opened(tab) == "Tent 19, 13, Hard" and moves(tab) == "0"
  expect stars_shown(tab) == 0
  expect ["Easy, 0 stars", "Medium, 3 stars", "Hard, 0 stars"].all(label => tab.is_visible(label))
  expect tab.count(css(".grades .earned")) == 3

  visit(tab, tab.address())
  press_grade(tab, "Easy")
  expect moves(tab) == "1"
  visit(tab, "/?tent=19&grade=medium")
  expect is_at(tab, "D2", 3)
}

test "the last choice outlasts a link, and tonight's tent and a bare address use it" {
  set_time_limit(120s)
  tab = open_page("/?tent=19", [muted])
  press_grade(tab, "Hard")
  visit(tab, "/?tent=4242")
  expect opened(tab) == "Tent 4242, 8, Medium" and is_at(tab, "E4", 0)
  from_the_map(tab, "Tonight's tent")
  expect opened(tab) == "Tent 20270301, 12, Hard"

  // The trail has no grades.
  visit(tab, "/")
  expect opened(tab) == "Tent 1, 4" and tab.count(css(".grades")) == 0
  save(tab, "progress", whole_trail())
  for address in ["/", "/?tent=abc"] {
    visit(tab, address)
    expect opened(tab) == "Tent 20270301, 12, Hard" and tab.address() == address
  }
}

test "wild tents are Medium until a grade is pressed, even the one that's already open" {
  set_time_limit(120s)
  tab = open_page("/?tent=21&grade=easy", [muted])
  is_pressed = each(false, true)
  if is_pressed { press_grade(tab, "Easy") }
  if each("map", "card") == "map" {
    from_the_map(tab, "Surprise me")
  } else {
    escape(tab, :easy, 21)
    press_on_card(tab, "Find a wild tent")
    wait(5s)
  }

  expect opened(tab).ends_with(if is_pressed { "Easy" } else { "Medium" })
  expect not opened(tab).starts_with("Tent 21,")
}

test "Back undoes a switch, but not the choice, and the map has that grade's stars" {
  set_time_limit(120s)
  tab = open_page("/?tent=20270301", [muted])
  press_grade(tab, "Easy")
  escape(tab, :easy, 20270301)
  tab.back()
  wait(1s)
  expect opened(tab) == "Tent 20270301, 6, Medium"
  tab.click("Trail")
  expect tab.count(css(".wild .earned")) == 3 and tab.texts(css(".wild small")) == ["Easy"]
}

test "the switch still works, and keeps the focus, while a Hard tent is being built" {
  set_time_limit(120s)
  tab = open_page("/?tent=23&grade=easy", [muted])
  tab.press_in("Hard, 0 stars", "enter")
  expect tab.is_visible("Pitching the tent…") and tab.is_focused("Hard, 0 stars")
  press_grade(tab, "Easy")
  expect opened(tab) == "Tent 23, 5, Easy" and tab.count(css(".head")) == 2
}

test "a remembered grade that can't be read is Medium" {
  tab = open_page("/?tent=1", [muted])
  save(tab, "grade", each(`"brutal"`, "7", "\{"))
  tab.click("Trail")
  expect tab.attribute("Tonight's tent", "href") == "?tent=20270301"
}
