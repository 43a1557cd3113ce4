import test_tabs { css }
import ./helpers { advice, fly, moves, open_page, reload, style }

with test_tabs

test "a click on a dot flies there, and the hand answers" {
  tab = open_page("/?tent=1")
  expect tab.count(css(".flight")) == 11
  expect tab.count(css(".flyable")) == 11
  fly(tab, "E1")
  expect moves(tab) == "1"
  expect style(tab, ".mosquito").contains("translate(450px, 50px)")

  // From D3, the hand goes straight up to D1.
  expect style(tab, ".swivel").contains("rotate(270deg)")
  expect style(tab, ".hand").contains("translateX(200px)")
}

test "a click on a square that's too far, or a second click on the same one, isn't a move" {
  tab = open_page("/?tent=1")
  tab.click("Look at A6")
  expect moves(tab) == "0"
  fly(tab, "E1")
  tab.click("Look at E1")
  expect moves(tab) == "1"
}

test "dragging the zipper opens the door, and Undo shuts it again" {
  tab = open_page("/?tent=1")
  fly(tab, "E1 C1")
  expect style(tab, ".pull").contains("translateX(200px)") and tab.count(css(".door.open")) == 1
  expect advice(tab).starts_with("The door is open!") and tab.count(css(".flight.exit")) == 3
  tab.click("Undo")
  expect style(tab, ".pull").contains("translateX(0px)") and tab.count(css(".door.open")) == 0
  expect moves(tab) == "1" and tab.count(css(".flight.exit")) == 0
}

test "a swatted mosquito can't move until it starts again" {
  tab = open_page("/?tent=1")
  expect tab.is_disabled("Undo") and tab.is_disabled("Restart")
  fly(tab, "E1 F1")
  expect advice(tab).starts_with("Swatted!") and tab.count(css(".mosquito.swatted")) == 1
  expect tab.count(css(".flyable")) == 0
  tab.click("Restart")
  expect moves(tab) == "0" and tab.count(css(".flyable")) == 11
}

test "the sound can be turned off, and stays off" {
  tab = open_page("/?tent=1")
  tab.click("Turn sound off")
  reload(tab)
  fly(tab, "E1")
  expect tab.is_visible("Turn sound on") and moves(tab) == "1"
}

test "the rules explain grades and runs" {
  tab = open_page("/?tent=1")
  tab.click("How to play")
  expect tab.has_text(css("dialog"), "three grades") and tab.has_text(css("dialog"), "Your run is")
}

test "the rules explain taking over, and list its key" {
  tab = open_page("/?tent=1")
  tab.click("How to play")
  expect tab.has_text(css("dialog ul"), "Press “Take over”, or T, to stop it")
  tab.click("Keyboard")
  expect tab.has_text(css("dialog dl"), "Take over")
}

test "the game's keys do nothing while the rules are open" {
  tab = open_page("/?tent=1")
  fly(tab, "E1")
  tab.click("How to play")
  expect tab.has_text(css("dialog"), "Ties go in reading order")
  tab.press("z")
  tab.press("escape")
  expect tab.count(css("dialog")) == 0 and moves(tab) == "1"
}

test "nothing that's clicked at random breaks the page" {
  set_time_limit(120s)
  tab = open_page("/?tent={each(1, 9)}")
  tab.run_random_steps(150)
}
