import test_tabs { BrowserTab, css, wait }
import ../app { fly, moves, open_silently }

with test_tabs

// A spot on the board, in pixels from its corner.
data Spot { x: F64, y: F64 }

// Where one of the card's buttons will be. This escapes once to find out, and then starts again.
fn spot_of(tab: BrowserTab, route: Str, button: Str) -> Spot {
  fly(tab, route)
  wait(2s)
  (box, board) = (tab.bounding_box(button), tab.bounding_box(css(".board")))
  tab.press("r")
  Spot { x: box.x + box.width / 2.0 - board.x, y: box.y + box.height / 2.0 - board.y }
}

fn click_at(tab: BrowserTab, spot: Spot) {
  tab.point_at(css(".board"), spot.x, spot.y)
  tab.pointer_down()
  tab.pointer_up()
}

test "a second Enter or a click doesn't skip the card before it shows, and Enter works afterwards" {
  set_time_limit(120s)
  tab = open_silently("/?tent=20270301")
  wild = spot_of(tab, "D3 D2 C1 D2 D0", "Find a wild tent")
  fly(tab, "D3 D2 C1 D2")
  tab.hover("Fly to D0")
  tab.press("enter")
  wait(150ms)
  if each("enter", "click") == "enter" { tab.press("enter") } else { click_at(tab, wild) }
  wait(2s)
  expect tab.address() == "/?tent=20270301" and moves(tab) == "5"
  expect tab.count(css(".ending .earned")) == 3 and tab.is_visible("Share")
  tab.press("enter")
  wait(5s)
  expect tab.texts(css("aside h2")) == ["In the wild"]
}
