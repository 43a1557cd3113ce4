import test_tabs { css }
import ../helpers { camper_lines, fly, headline, moves, open_page }

with test_tabs

test "a tent can be played from the keyboard" {
  tab = open_page("/?tent=1")
  for key in ["up", "left", "enter", "left", "left", "enter"] { tab.press(key) }
  expect moves(tab) == "2" and camper_lines(tab)[0].starts_with("Ada drags the zipper open.")
  tab.press("z")
  expect moves(tab) == "1"
  for key in ["up", "up", "up", "down", "right"] { tab.press(key) }
  expect headline(tab) == "If you whine at F1…"
  tab.press("r")
  expect moves(tab) == "0"
}

test "Enter flies to the square that the mouse is on, and not to one that the keys left behind" {
  tab = open_page("/?tent=1")
  tab.press("up")
  tab.hover("Fly to E1")
  expect headline(tab) == "If you whine at E1…"
  tab.press("enter")
  expect headline(tab) == "You whined at E1"
}

test "after an undo, Enter looks at the square that has the focus before it flies there again" {
  tab = open_page("/?tent=1")
  for key in ["up", "enter", "z", "enter"] { tab.press(key) }
  expect moves(tab) == "0" and headline(tab) == "If you whine at F1…"
  tab.press("enter")
  expect moves(tab) == "1"
}

test "the game's keys do nothing while the rules are open" {
  tab = open_page("/?tent=1")
  fly(tab, "E1")
  tab.click("How to play")
  expect tab.has_text(css("dialog"), "Ties go in reading order")
  tab.press("z")
  tab.press("escape")
  expect tab.count(css("dialog")) == 0 and moves(tab) == "1"
}
