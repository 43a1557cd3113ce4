import test_tabs { css }
import ../helpers { open_page }

with test_tabs

test "the rules explain grades and runs" {
  tab = open_page("/?tent=1")
  tab.click("How to play")
  expect tab.has_text(css("dialog"), "three grades") and tab.has_text(css("dialog"), "Your run is")
}

test "the rules explain taking over, and list its key" {
  tab = open_page("/?tent=1")
  tab.click("How to play")
  expect tab.has_text(css("dialog ul"), "Press “Take over”, or T, to stop it")
  tab.click("Keyboard")
  expect tab.has_text(css("dialog dl"), "Take over")
}
