import test_tabs { BrowserTab, css, wait }
import ../helpers { fly, moves, muted, open_page, press_on_card, stars_shown, tent_name }

with test_tabs

fn ending(tab: BrowserTab) -> (List<Text>, Int) {
  (tab.texts(css(".ending p")), tab.count(css(".ending .earned")))
}

test "an escape earns stars by how it compares with par, and a worse one takes none away" {
  tab = open_page("/?tent=1")
  fly(tab, "G2 F2 E1 C1 B0")
  expect ending(tab) == (["Out in 5 moves, 1 over par."], 1)
  press_on_card(tab, "Play again")
  fly(tab, "E1 C1 D0")
  expect ending(tab) == (["Out in 3 moves, which beats par."], 3)
  expect tab.texts(css(".ending h2")) == ["A perfect getaway!"]
  press_on_card(tab, "Play again")
  fly(tab, "G1 E1 C1 C0")
  expect ending(tab) == (["Out in 4 moves, level with par. There's a way in 3."], 2)
  expect tab.texts(css(".ending h2")) == ["Fresh air!"]
  expect stars_shown(tab) == 3
}

test "the last tent of the trail leads into the wild" {
  set_time_limit(120s)
  tab = open_page("/?tent=18")
  fly(tab, "E5 G5 H4 H2 G1 E1 D1 E1 D0")
  expect ending(tab).0[1].starts_with("That's the end of the trail")
  press_on_card(tab, "Find a wild tent")
  wait(5s)
  expect tent_name(tab)[0] == "In the wild" and moves(tab) == "0"
}

// A spot on the board, in pixels from its corner.
data Spot { x: F64, y: F64 }

// Where one of the card's buttons will be. This escapes once to find out, and then starts again.
fn spot_of(tab: BrowserTab, route: Str, button: Str) -> Spot {
  fly(tab, route)
  wait(2s)
  (box, board) = (tab.bounding_box(button), tab.bounding_box(css(".board")))
  tab.press("r")
  Spot { x: box.x + box.width / 2.0 - board.x, y: box.y + box.height / 2.0 - board.y }
}

fn click_at(tab: BrowserTab, spot: Spot) {
  tab.point_at(css(".board"), spot.x, spot.y)
  tab.pointer_down()
  tab.pointer_up()
}

test "a second Enter or a click doesn't skip the card before it shows, and Enter works afterwards" {
  set_time_limit(120s)
  tab = open_page("/?tent=20270301", [muted])
  wild = spot_of(tab, "D3 D2 C1 D2 D0", "Find a wild tent")
  fly(tab, "D3 D2 C1 D2")
  tab.hover("Fly to D0")
  tab.press("enter")
  wait(150ms)
  if each("enter", "click") == "enter" { tab.press("enter") } else { click_at(tab, wild) }
  wait(2s)
  expect tab.address() == "/?tent=20270301" and moves(tab) == "5"
  expect tab.count(css(".ending .earned")) == 3 and tab.is_visible("Share")
  tab.press("enter")
  wait(5s)
  expect tab.texts(css("aside h2")) == ["In the wild"]
}

fn is_untouched(tab: BrowserTab) -> Bool {
  tab.address() == "/?tent=1" and moves(tab) == "3" and tab.copied() is none
}

test "no key, click or tap presses any of the card's buttons until it begins to show" {
  set_time_limit(120s)
  button = each("Play again", "Share", "Next tent")
  tab = open_page("/?tent=1", [muted])
  spot = spot_of(tab, "E1 C1 B0", button)
  fly(tab, "E1 C1 B0")
  for pause in [0ms, 150ms, 400ms, 300ms] {
    wait(pause)
    for key in ["enter", "space"] { tab.press(key) }
    click_at(tab, spot)
    tab.finger_down(css(".board"), spot.x, spot.y)
    tab.finger_up()
    tab.press("tab")
    expect is_untouched(tab) and tab.count(css(".ending :focus")) == 0
    tab.press("shift+tab")
  }

  wait(100ms)
  click_at(tab, spot)
  expect not is_untouched(tab)
}

test "the key that flies out doesn't press the ending's button too" {
  set_time_limit(120s)
  (key, has_focus) = each(("enter", true), ("space", true), ("enter", false))
  tab = open_page("/?tent=19")
  fly(tab, "E5 D4 D2 E1 G1 H2 G1")
  if not has_focus { tab.click(css("h1")) }
  tab.hover("Fly to G0")
  tab.press(key)
  wait(2s)
  expect tab.address() == "/?tent=19" and tab.is_focused("Find a wild tent")
}

test "an Enter that's still held when the card shows doesn't press it" {
  tab = open_page("/?tent=1", [muted])
  fly(tab, "E1 C1")
  tab.hover("Fly to B0")
  tab.key_down("enter")
  for _ in 0..8 {
    wait(250ms)
    tab.key_repeat("enter")
  }

  tab.key_up("enter")
  expect is_untouched(tab) and tab.is_focused("Next tent")
}

test "with reduced motion there's no wait, so the card works at once" {
  tab = open_page("/?tent=1", [muted])
  tab.set_reduced_motion(true)
  fly(tab, "E1 C1 B0")
  tab.press("enter")
  expect tab.address() == "/?tent=2"
}
