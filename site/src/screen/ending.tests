import test_tabs { BrowserTab, css, wait }
import ../helpers { fly, moves, muted, open_page }

with test_tabs

// A spot on the board, in pixels from its corner.
data Spot { x: F64, y: F64 }

// Where one of the card's buttons will be. This escapes once to find out, and then starts again.
fn spot_of(tab: BrowserTab, route: Str, button: Str) -> Spot {
  fly(tab, route)
  wait(2s)
  (box, board) = (tab.bounding_box(button), tab.bounding_box(css(".board")))
  tab.press("r")
  Spot { x: box.x + box.width / 2.0 - board.x, y: box.y + box.height / 2.0 - board.y }
}

fn click_at(tab: BrowserTab, spot: Spot) {
  tab.point_at(css(".board"), spot.x, spot.y)
  tab.pointer_down()
  tab.pointer_up()
}

test "a second Enter or a click doesn't skip the card before it shows, and Enter works afterwards" {
  set_time_limit(120s)
  tab = open_page("/?tent=20270301", [muted])
  wild = spot_of(tab, "D3 D2 C1 D2 D0", "Find a wild tent")
  fly(tab, "D3 D2 C1 D2")
  tab.hover("Fly to D0")
  tab.press("enter")
  wait(150ms)
  if each("enter", "click") == "enter" { tab.press("enter") } else { click_at(tab, wild) }
  wait(2s)
  expect tab.address() == "/?tent=20270301" and moves(tab) == "5"
  expect tab.count(css(".ending .earned")) == 3 and tab.is_visible("Share")
  tab.press("enter")
  wait(5s)
  expect tab.texts(css("aside h2")) == ["In the wild"]
}

fn is_untouched(tab: BrowserTab) -> Bool {
  tab.address() == "/?tent=1" and moves(tab) == "3" and tab.copied() is none
}

test "no key, click or tap presses any of the card's buttons until it begins to show" {
  set_time_limit(120s)
  button = each("Play again", "Share", "Next tent")
  tab = open_page("/?tent=1", [muted])
  spot = spot_of(tab, "E1 C1 B0", button)
  fly(tab, "E1 C1 B0")
  for pause in [0ms, 150ms, 400ms, 300ms] {
    wait(pause)
    for key in ["enter", "space"] { tab.press(key) }
    click_at(tab, spot)
    tab.finger_down(css(".board"), spot.x, spot.y)
    tab.finger_up()
    tab.press("tab")
    expect is_untouched(tab) and tab.count(css(".ending :focus")) == 0
    tab.press("shift+tab")
  }

  wait(100ms)
  click_at(tab, spot)
  expect not is_untouched(tab)
}

test "an Enter that's still held when the card shows doesn't press it" {
  tab = open_page("/?tent=1", [muted])
  fly(tab, "E1 C1")
  tab.hover("Fly to B0")
  tab.key_down("enter")
  for _ in 0..8 {
    wait(250ms)
    tab.key_repeat("enter")
  }

  tab.key_up("enter")
  expect is_untouched(tab) and tab.is_focused("Next tent")
}

test "with reduced motion there's no wait, so the card works at once" {
  tab = open_page("/?tent=1", [muted])
  tab.set_reduced_motion(true)
  fly(tab, "E1 C1 B0")
  tab.press("enter")
  expect tab.address() == "/?tent=2"
}
