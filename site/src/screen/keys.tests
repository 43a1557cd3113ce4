import test_tabs { css }
import ../helpers { advice, begin_at, camper_lines, fly, headline, is_at, moves, open_page, repeat }

with test_tabs

test "a tent can be played from the keyboard" {
  tab = open_page("/?tent=1")
  for key in ["up", "left", "enter", "left", "left", "enter"] { tab.press(key) }
  expect moves(tab) == "2" and camper_lines(tab)[0].starts_with("Ada drags the zipper open.")
  tab.press("z")
  expect moves(tab) == "1"
  for key in ["up", "up", "up", "down", "right"] { tab.press(key) }
  expect headline(tab) == "If you whine at F1…"
  tab.press("r")
  expect moves(tab) == "0"
}

test "Enter flies to the square that the mouse is on, and not to one that the keys left behind" {
  tab = open_page("/?tent=1")
  tab.press("up")
  tab.hover("Fly to E1")
  expect headline(tab) == "If you whine at E1…"
  tab.press("enter")
  expect headline(tab) == "You whined at E1"
}

test "after an undo, Enter looks at the square that has the focus before it flies there again" {
  tab = open_page("/?tent=1")
  for key in ["up", "enter", "z", "enter"] { tab.press(key) }
  expect moves(tab) == "0" and headline(tab) == "If you whine at F1…"
  tab.press("enter")
  expect moves(tab) == "1"
}

test "the game's keys do nothing while the rules are open" {
  tab = open_page("/?tent=1")
  fly(tab, "E1")
  tab.click("How to play")
  expect tab.has_text(css("dialog"), "Ties go in reading order")
  tab.press("z")
  tab.press("escape")
  expect tab.count(css("dialog")) == 0 and moves(tab) == "1"
}

test "the game's keys do nothing while the trail or the logbook is open" {
  begin_at("2027-03-10T12:00:00Z")
  tab = open_page("/?tent=1")
  fly(tab, "E1")
  usual = advice(tab)
  for dialog in ["Trail", "Logbook"] {
    tab.click(dialog)
    for key in ["z", "r", "h", "escape"] { tab.press(key) }
    expect is_at(tab, "E1", 1) and tab.count(css("dialog")) == 0
    expect advice(tab) == usual and tab.count(css(".beacon")) == 0
  }

  tab.press("z")
  expect is_at(tab, "F2", 0)
}

test "a held R restarts once, and leaves the moves that are made while it's down" {
  begin_at("2027-03-10T12:00:00Z")
  tab = open_page("/?tent=1")
  fly(tab, "G1")
  tab.key_down("r")
  expect is_at(tab, "F2", 0)
  fly(tab, "E1")
  repeat(tab, "r", 3s)
  expect is_at(tab, "E1", 1)
  tab.key_up("r")
  tab.press("r")
  expect is_at(tab, "F2", 0)
}
