// Whatever ends a showing mustn't run on into the player's own moves.
import test_tabs { BrowserTab, css, wait }
import ./app { fly, open_silently }
import ./kept_moves { is_at, reload }
import ./phone { open_phone }

with test_tabs

fn repeat(tab: BrowserTab, key: Str, time: Duration) {
  for _ in 0..time.ms() / 250 {
    wait(250ms)
    tab.key_repeat(key)
  }
}

fn hold(tab: BrowserTab, key: Str, time: Duration) {
  tab.key_down(key)
  repeat(tab, key, time)
  tab.key_up(key)
}

// Taps one spot twice, whatever has come to be there. `across` goes from 0 to 1 over the button.
fn tap_twice(tab: BrowserTab, button: Str, across: F64, gap: Duration) {
  (box, panel) = (tab.bounding_box(button), tab.bounding_box(css("aside")))
  (x, y) = (box.x + box.width * across - panel.x, box.y + box.height / 2.0 - panel.y)
  for pause in [0s, gap] {
    wait(pause)
    tab.finger_down(css("aside"), x, y)
    tab.finger_up()
  }
}

test "a held Z only ends a showing, though it undoes move after move in the player's own game" {
  set_time_limit(120s)
  tab = open_silently("/?tent=19")
  fly(tab, "E5 D4 D2")
  tab.click("Show me")
  hold(tab, "z", 2s)
  expect is_at(tab, "D2", 3)
  if each(false, true) { reload(tab) }
  expect is_at(tab, "D2", 3)
  tab.press("z")
  expect is_at(tab, "D4", 2)
  hold(tab, "z", 1s)
  expect is_at(tab, "D4", 0)
}

test "a second tap on Let me try presses neither Undo nor Restart, which work again later" {
  set_time_limit(120s)
  phone = open_phone("/?tent=19", 390, 740)
  phone.fly(["E5", "D4", "D2"])
  tab = phone.tab
  tab.tap("Show me")
  wait(1s)
  tap_twice(tab, "Let me try", each(0.75, 0.25), 500ms)
  expect is_at(tab, "D2", 3)
  wait(2s)
  tab.tap("Restart")
  expect is_at(tab, "D4", 0)
}
