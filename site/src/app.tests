// The page as a whole. Each part's own tests are beside it.
import test_tabs { css, open_tab, wait }
import ./helpers {
  advice, begin_at, camper_lines, fly, hands, headline, is_at, moves, muted, open_page, opened,
  stars_shown, style, tent_name,
}

with test_tabs

test "README.md's example goes as it says" {
  tab = open_page("/?tent=1")
  expect is_at(tab, "F2", 0) and hands(tab) == ["C4"] and opened(tab) == "Tent 1, 4"
  fly(tab, "E1")
  expect camper_lines(tab)[0].starts_with("Ada grabs the zipper at D1.")
  fly(tab, "C1")
  expect camper_lines(tab)[0].starts_with("Ada drags the zipper open.") and hands(tab) == ["B1"]
  fly(tab, "B0")
  expect tab.texts(css(".ending p")) == ["Out in 3 moves, which beats par."]
    and stars_shown(tab) == 3
}

test "the panel follows the first tent from its opening to the flight out" {
  begin_at("2027-03-10T12:00:00Z")
  tab = open_page("/?tent=1")
  expect headline(tab) == "Pick a dot to fly there and whine"
  tab.hover("Look at D3")
  expect headline(tab) == "The squares that Ada can reach now"
  fly(tab, "E1 C1 A1")
  tab.hover("Look at D0")
  expect headline(tab) == "Get closer to fly out here"
  tab.click("Look at D0")
  expect moves(tab) == "3"
  tab.hover("Fly to B0")
  expect headline(tab) == "If you fly out here…"
  fly(tab, "B0")
  expect stars_shown(tab) == 2 and tab.is_disabled("Hint")
  tab.press("h")
  expect advice(tab) == "You're out!"
}

test "dragging the zipper opens the door, and Undo shuts it again" {
  tab = open_page("/?tent=1")
  fly(tab, "E1 C1")
  expect style(tab, ".pull").contains("translateX(200px)") and tab.count(css(".door.open")) == 1
  expect advice(tab).starts_with("The door is open!") and tab.count(css(".flight.exit")) == 3
  tab.click("Undo")
  expect style(tab, ".pull").contains("translateX(0px)") and tab.count(css(".door.open")) == 0
  expect moves(tab) == "1" and tab.count(css(".flight.exit")) == 0
}

test "a swatted mosquito can't move until it starts again" {
  tab = open_page("/?tent=1")
  expect tab.is_disabled("Undo") and tab.is_disabled("Restart")
  fly(tab, "E1 F1")
  expect advice(tab).starts_with("Swatted!") and tab.count(css(".mosquito.swatted")) == 1
  expect tab.count(css(".flyable")) == 0
  tab.click("Restart")
  expect moves(tab) == "0" and tab.count(css(".flyable")) == 11
}

test "leaving a tent while it's being built doesn't bring it back" {
  set_time_limit(120s)
  tab = open_tab("/?tent=18")
  tab.click("Trail")
  tab.click("Tent 1, 0 stars")
  wait(5s)
  expect tent_name(tab) == ["The Backyard", "Tent 1"] and tab.count(css(".head")) == 1
}

// Stars go to the tent in the address, so the old board mustn't be left there to be played.
test "the tent that was left can't be escaped while the next is being built" {
  set_time_limit(120s)
  tab = open_page("/?tent=1", [muted])
  fly(tab, "E1 C1")
  tab.click("Trail")
  tab.click("Tent 14, 0 stars")
  expect tab.is_visible("Pitching the tent…") and tab.count(css(".flyable")) == 0
}

test "nothing that's clicked at random breaks the page" {
  set_time_limit(120s)
  tab = open_page("/?tent={each(1, 9)}")
  tab.run_random_steps(150)
}
