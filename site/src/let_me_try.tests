// Whatever ends a showing mustn't run on into the player's own moves.
import test_tabs { BrowserTab, css, wait }
import ./helpers {
  Screen, fly, fly_by_touch, is_at, moves, muted, open_page, reload, saved_text, watch,
}

with test_tabs

fn repeat(tab: BrowserTab, key: Str, time: Duration) {
  for _ in 0..time.ms() / 250 {
    wait(250ms)
    tab.key_repeat(key)
  }
}

fn hold(tab: BrowserTab, key: Str, time: Duration) {
  tab.key_down(key)
  repeat(tab, key, time)
  tab.key_up(key)
}

// Taps one spot twice, whatever has come to be there. `across` goes from 0 to 1 over the button.
fn tap_twice(tab: BrowserTab, button: Str, across: F64, gap: Duration) {
  (box, panel) = (tab.bounding_box(button), tab.bounding_box(css("aside")))
  (x, y) = (box.x + box.width * across - panel.x, box.y + box.height / 2.0 - panel.y)
  for pause in [0s, gap] {
    wait(pause)
    tab.finger_down(css("aside"), x, y)
    tab.finger_up()
  }
}

test "a held Z only ends a showing, though it undoes move after move in the player's own game" {
  set_time_limit(120s)
  tab = open_page("/?tent=19", [muted])
  fly(tab, "E5 D4 D2")
  tab.click("Show me")
  hold(tab, "z", 2s)
  expect is_at(tab, "D2", 3)
  if each(false, true) { reload(tab) }
  expect is_at(tab, "D2", 3)
  tab.press("z")
  expect is_at(tab, "D4", 2)
  hold(tab, "z", 1s)
  expect is_at(tab, "D4", 0)
}

test "a second tap on Let me try presses neither Undo nor Restart, which work again later" {
  set_time_limit(120s)
  tab = open_page("/?tent=19", on: :phone(Screen(390, 740)))
  fly_by_touch(tab, "E5 D4 D2")
  tab.tap("Show me")
  wait(1s)
  tap_twice(tab, "Let me try", each(0.75, 0.25), 500ms)
  expect is_at(tab, "D2", 3)
  wait(2s)
  tab.tap("Restart")
  expect is_at(tab, "D4", 0)
}

fn kept_moves(tab: BrowserTab) -> Text? { saved_text(tab, "moves.1") }

test "no key that ends a showing does any more until it's let go, whatever happens meanwhile" {
  set_time_limit(120s)
  (key, button) =
    each(("z", ""), ("r", ""), ("t", ""), ("enter", "Let me try"), ("enter", "Take over"))
  tab = open_page("/?tent=1", [muted])
  fly(tab, "G1 E1")
  kept = kept_moves(tab)
  watch(tab, 1)
  if button != "" { tab.focus(button) }
  tab.key_down(key)
  expect kept is not none and tab.is_visible("Show me")
  for meanwhile in ["nothing", "point", "press a key", "show again"] {
    match meanwhile {
      "point" => tab.hover("Fly to C1")
      "press a key" => tab.press("right")
      "show again" => watch(tab, 0)
      else => {}
    }

    before = tab.screen()
    repeat(tab, key, 500ms)
    expect tab.screen() == before and kept_moves(tab) == kept
  }
}

test "no double tap that ends a showing costs a move, wherever it lands on whatever screen" {
  set_time_limit(240s)
  screen = each(
    Screen(1280, 800),
    Screen(390, 740),
    Screen(844, 390),
    Screen(667, 375),
    Screen(568, 320),
    Screen(320, 568),
  )
  tab = open_page("/?tent=1", on: :phone(screen))
  fly_by_touch(tab, "G1 E1")
  kept = kept_moves(tab)

  // Once its mosquito is out, a showing has one wide button.
  for (button, shown) in [("Let me try", 1), ("Let me try", 3), ("Take over", 1)] {
    for (across, gap) in [(0.02, 950ms), (0.35, 500ms), (0.6, 950ms), (0.98, 500ms)] {
      watch(tab, shown)
      tap_twice(tab, button, across, gap)
      expect kept is not none and kept_moves(tab) == kept

      // The second tap may have begun another showing.
      if tab.is_visible("Let me try") { tab.press("z") }
      expect is_at(tab, "E1", if button == "Take over" { 1 } else { 2 })
      wait(1s)
    }
  }
}

test "Undo and Restart are back a second after Let me try, and their keys never wait" {
  tab = open_page("/?tent=1", [muted])
  fly(tab, "G1 E1 C1")
  watch(tab, 1)
  tab.click("Let me try")
  tab.press("z")
  wait(990ms)
  for button in ["Undo", "Restart"] { tab.click(button) }
  expect moves(tab) == "2"
  wait(20ms)
  tab.click("Undo")
  expect moves(tab) == "1"
}
