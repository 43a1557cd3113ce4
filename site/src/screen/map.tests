import test_tabs { css, wait }
import ../helpers { fly, open_page, tent_name }

with test_tabs

test "tonight's stars are shown on the map, apart from the trail's" {
  set_time_limit(120s)
  tab = open_page("/?tent=20270301")
  fly(tab, "D3 D2 C1 E1 D0")
  tab.visit("/?tent=1")
  tab.click("Trail")
  expect tab.count(css(".wild .earned")) == 3 and tab.texts(css("#star-total")) == ["0 of 54 stars"]
}

test "there's a tent for tonight, another for tomorrow, and any number in the wild" {
  set_time_limit(480s)
  tab = open_page("/?tent=1")
  tab.click("Trail")
  tab.click("Tonight's tent")
  wait(1s)
  expect tent_name(tab)[0] == "Tonight's tent"
  wait(25h)
  expect tent_name(tab)[0] == "1 March 2027"

  yesterday = tab.address()
  tab.click("Trail")
  tab.click("Surprise me")
  wait(1s)
  expect tent_name(tab)[0] == "In the wild" and tab.address() != yesterday
}
