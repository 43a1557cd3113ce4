import test_tabs
import ../app { moves, open_tent }
import ./forecast { headline }

with test_tabs

test "Enter flies to the square that the mouse is on, and not to one that the keys left behind" {
  tab = open_tent(1)
  tab.press("up")
  tab.hover("Fly to E1")
  expect headline(tab) == "If you whine at E1…"
  tab.press("enter")
  expect headline(tab) == "You whined at E1"
}

test "after an undo, Enter looks at the square that has the focus before it flies there again" {
  tab = open_tent(1)
  for key in ["up", "enter", "z", "enter"] { tab.press(key) }
  expect moves(tab) == "0" and headline(tab) == "If you whine at F1…"
  tab.press("enter")
  expect moves(tab) == "1"
}
