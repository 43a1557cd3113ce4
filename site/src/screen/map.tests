import test_tabs { css, open_tab, wait }
import ../helpers { fly, muted, open_page, tent_name }

with test_tabs

test "tonight's stars are shown on the map, apart from the trail's" {
  set_time_limit(120s)
  tab = open_page("/?tent=20270301")
  fly(tab, "D3 D2 C1 E1 D0")
  tab.visit("/?tent=1")
  tab.click("Trail")
  expect tab.count(css(".wild .earned")) == 3 and tab.texts(css("#star-total")) == ["0 of 54 stars"]
}

test "leaving a tent while it's being built doesn't bring it back" {
  set_time_limit(120s)
  tab = open_tab("/?tent=18")
  tab.click("Trail")
  tab.click("Tent 1, 0 stars")
  wait(5s)
  expect tent_name(tab) == ["The Backyard", "Tent 1"] and tab.count(css(".head")) == 1
}

// Stars go to the tent in the address, so the old board mustn't be left there to be played.
test "the tent that was left can't be escaped while the next is being built" {
  set_time_limit(120s)
  tab = open_page("/?tent=1", [muted])
  fly(tab, "E1 C1")
  tab.click("Trail")
  tab.click("Tent 14, 0 stars")
  expect tab.is_visible("Pitching the tent…") and tab.count(css(".flyable")) == 0
}

test "there's a tent for tonight, another for tomorrow, and any number in the wild" {
  set_time_limit(480s)
  tab = open_page("/?tent=1")
  tab.click("Trail")
  tab.click("Tonight's tent")
  wait(1s)
  expect tent_name(tab)[0] == "Tonight's tent"
  wait(25h)
  expect tent_name(tab)[0] == "1 March 2027"

  yesterday = tab.address()
  tab.click("Trail")
  tab.click("Surprise me")
  wait(1s)
  expect tent_name(tab)[0] == "In the wild" and tab.address() != yesterday
}
