// "Show me": watching it, calling it off, taking it over, and what's ignored once it has ended.
import test_tabs { BrowserTab, css, wait }
import ./helpers {
  Screen, advice, begin_at, buttons, dots, fly, fly_by_touch, hands, headline, is_at, moves, muted,
  open_page, press_on_card, reload, repeat, route_out, saved_nights, saved_text, stars_shown, watch,
}

with test_tabs

// Watching, and calling it off.

test "the page shows its own escape from the start, and gives no stars for it" {
  tab = open_page("/?tent=7")
  fly(tab, "F4")
  tab.click("Show me")
  expect moves(tab) == "0"
  expect advice(tab) == "Here's one way out, in 5 moves."
  tab.click("Look at E2")
  tab.press("h")
  expect moves(tab) == "0" and tab.count(css(".beacon")) == 0
  wait(20s)
  expect moves(tab) == "5" and tab.count(css(".mosquito.free")) == 1
  expect tab.count(css(".earned")) == 0
  tab.press("z")
  expect moves(tab) == "1" and headline(tab) == "You whined at F4"
}

test "a double click on Show me doesn't call the showing off" {
  tab = open_page("/?tent=1")
  tab.double_click("Show me")
  wait(10s)
  expect moves(tab) == "3"
}

test "the showing stops when it's interrupted" {
  tab = open_page("/?tent=7")
  tab.click("Show me")
  wait(3s)
  expect moves(tab) == "2"
  if each(true, false) {
    tab.click("Let me try")
  } else {
    tab.click("Trail")
    tab.click("Tent 1, 0 stars")
  }

  wait(20s)
  expect moves(tab) == "0" and tab.is_visible("Show me")
}

test "however a showing is ended, and whenever, the player is back at their own position" {
  tab = open_page("/?tent=1", [muted])
  fly(tab, "G1 E1")
  tab.click("Show me")
  wait(each(0s, 3s, 20s))
  match each("button", "z", "r", "held r") {
    "button" => tab.click("Let me try")
    "held r" => {
      tab.key_down("r")
      tab.key_repeat("r")
      tab.key_up("r")
    }
    key => tab.press(key)
  }

  wait(20s)
  expect moves(tab) == "2" and headline(tab) == "You whined at E1"
  expect tab.count(css(".earned")) == 0
  tab.click("Undo")
  expect headline(tab) == "You whined at G1"
}

test "a showing leaves the kept moves alone, and Restart clears them for good" {
  set_time_limit(120s)
  tab = open_page("/?tent=19", [muted])
  fly(tab, "E5 D4 D2")
  tab.click("Show me")
  tab.click("Let me try")
  expect is_at(tab, "D2", 3)
  for (time, shown) in [(9s, "5"), (30s, "8")] {
    wait(1s)
    tab.click("Show me")
    wait(time)
    expect moves(tab) == shown
    reload(tab)
    expect is_at(tab, "D2", 3) and stars_shown(tab) == 0
  }

  tab.click("Restart")
  reload(tab)
  expect is_at(tab, "D4", 0)
}

test "there's nothing to share after a showing" {
  tab = open_page("/?tent=1", [muted])
  tab.click("Show me")
  wait(20s)
  expect moves(tab) == "3" and not tab.is_visible("Share")
}

// Taking over.

const usual_buttons: List<Text> = ["Undo", "Restart", "Hint", "Show me"]

test "the board stays as it's taken over, and the game goes on from there" {
  set_time_limit(120s)
  tab = open_page("/?tent=19", [muted])
  watch(tab, 3)
  expect buttons(tab) == ["Let me try", "Take over"]
  tab.click("Take over")
  for time in [0s, 10s] {
    wait(time)
    expect is_at(tab, "D2", 3) and hands(tab) == ["D1", "D3", "C2", "G5"]
  }

  expect dots(tab) == ["C1", "C3", "D4", "E1", "E3", "F2"] and buttons(tab) == usual_buttons
  expect advice(tab).starts_with("You took over, so this try earns no stars")
  tab.click("Hint")
  expect advice(tab) == "Try E1. You could be out in 8 moves in all."
  fly(tab, "E1")
  expect is_at(tab, "E1", 4) and hands(tab)[2] == "C1"
}

test "after T there are swats and dead ends, and Undo goes back through the moves that were shown" {
  set_time_limit(120s)
  tab = open_page("/?tent=19", [muted])
  watch(tab, 3)
  tab.press("t")
  fly(tab, "C1")
  expect is_at(tab, "C1", 4) and advice(tab).starts_with("Swatted!")
  tab.click("Undo")
  expect is_at(tab, "D2", 3)
  tab.click("Undo")
  expect is_at(tab, "D4", 2)
  fly(tab, "D6")
  tab.click("Hint")
  expect advice(tab) == "There's no way out from here. Undo 1 move."
  for _ in 0..3 { tab.click("Undo") }
  expect is_at(tab, "D4", 0) and tab.is_disabled("Undo")
}

test "taking over is offered from the start of a showing until its mosquito is out" {
  tab = open_page("/?tent=1", [muted])
  tab.press("t")
  expect is_at(tab, "F2", 0) and buttons(tab) == usual_buttons
  watch(tab, 0)
  expect buttons(tab) == ["Let me try", "Take over"]
  tab.press("t")
  wait(10s)
  expect is_at(tab, "F2", 0) and buttons(tab) == usual_buttons
  watch(tab, 3)
  tab.press("t")
  expect is_at(tab, "B0", 3) and buttons(tab) == ["Let me try"] and tab.count(css(".ending")) == 0
}

test "neither the move that has begun nor the preview is cut short, and a second T does nothing" {
  tab = open_page("/?tent=1", [muted])
  watch(tab, 1)
  tab.hover("Look at C1")
  for _ in 0..2 {
    tab.press("t")
    expect is_at(tab, "E1", 1) and tab.count(css(".scene.moved")) == 1
    expect headline(tab) == "If you whine at C1…"
  }

  tab.press("enter")
  expect is_at(tab, "C1", 2)
}

test "from the start again, an escape is the player's own" {
  (shown, way_back) = each((1, "Restart"), (1, "Undo"), (0, ""))
  tab = open_page("/?tent=1", [muted])
  watch(tab, shown)
  tab.press("t")
  if shown > 0 {
    expect is_at(tab, "E1", 1)
    tab.click(way_back)
  }

  expect is_at(tab, "F2", 0) and advice(tab).starts_with("You can't work a zipper")
  fly(tab, "E1 C1 B0")
  expect tab.count(css(".ending .earned")) == 3 and stars_shown(tab) == 3
  expect tab.is_visible("Share")
}

test "an escape with any shown move in it earns no stars, no night and nothing to share" {
  set_time_limit(120s)
  (shown, undone) = each((1, 0), (4, 0), (3, 2))
  tab = open_page("/?tent=20270301", [muted])
  route = route_out(:medium, 20270301)
  watch(tab, shown)
  tab.press("t")
  for _ in 0..undone { tab.click("Undo") }
  fly(tab, route[shown - undone..].join(" "))
  expect tab.texts(css(".ending p"))
    == ["Out in 5 moves, with help. Only an escape that's all your own earns stars."]
  expect tab.count(css(".earned")) == 0 and saved_nights(tab).is_empty()
  expect not tab.is_visible("Share")

  press_on_card(tab, "Play again")
  fly(tab, route.join(" "))
  expect stars_shown(tab) == 3 and saved_nights(tab) == ["2027-03-01"]
  expect tab.count(css(".ending .run")) == 1

  // The next card has nothing left over from that one.
  watch(tab, 4)
  tab.press("t")
  fly(tab, route[4])
  expect tab.count(css(".ending")) == 1 and tab.count(css(".ending :is(.run, .earned)")) == 0
  expect stars_shown(tab) == 3
}

test "a later showing returns to the game that was taken over, which still earns nothing" {
  tab = open_page("/?tent=1", [muted])
  watch(tab, 1)
  tab.press("t")
  fly(tab, "C1")
  watch(tab, 1)
  match each("button", "z", "r") {
    "button" => tab.click("Let me try")
    key => tab.press(key)
  }

  expect is_at(tab, "C1", 2)
  fly(tab, "B0")
  expect tab.count(css(".ending")) == 1 and tab.count(css(".earned")) == 0
}

test "a reload returns to the player's own moves, unless they've gone back to the start" {
  (route, key, name, count) = each(
    ("", "h", "G1", 1),
    ("C1", "h", "G1", 1),
    ("C1", "z", "G1", 1),
    ("C1 B0", "h", "G1", 1),
    ("", "z", "F2", 0),
    ("C1", "r", "F2", 0),
  )
  tab = open_page("/?tent=1", [muted])
  fly(tab, "G1")
  watch(tab, 1)
  tab.press("t")
  fly(tab, route)
  tab.press(key)
  reload(tab)
  expect is_at(tab, name, count) and stars_shown(tab) == 0
}

test "taps go on from where a showing is taken over" {
  set_time_limit(120s)
  screen = each(Screen(390, 740), Screen(844, 390))
  tab = open_page("/?tent=20270109&grade=hard", on: :phone(screen))
  tab.tap("Show me")
  wait(10s)

  // A tap during the showing isn't the first of two.
  if each(false, true) { tab.tap("Look at D2") }
  tab.tap("Take over")
  expect is_at(tab, "C1", 6) and hands(tab) == ["B1", "D5", "D1"]
  (pull, d1) = (tab.bounding_box(css(".pull")), tab.bounding_box("Look at D1"))
  expect d1.x < pull.x and pull.x + pull.width < d1.x + d1.width
  expect dots(tab) == ["A1", "C2", "D2", "E1"] and not tab.is_visible("Tap again to go")
  tab.tap("Fly to D2")
  expect moves(tab) == "6" and tab.is_visible("Tap again to go")
  tab.tap("Fly to D2")
  expect is_at(tab, "D2", 7)
}

// Whatever ends a showing mustn't run on into the player's own moves.

fn hold(tab: BrowserTab, key: Str, time: Duration) {
  tab.key_down(key)
  repeat(tab, key, time)
  tab.key_up(key)
}

// Taps one spot twice, whatever has come to be there. `across` goes from 0 to 1 over the button.
fn tap_twice(tab: BrowserTab, button: Str, across: F64, gap: Duration) {
  (box, panel) = (tab.bounding_box(button), tab.bounding_box(css("aside")))
  (x, y) = (box.x + box.width * across - panel.x, box.y + box.height / 2.0 - panel.y)
  for pause in [0s, gap] {
    wait(pause)
    tab.finger_down(css("aside"), x, y)
    tab.finger_up()
  }
}

test "a held Z only ends a showing, though it undoes move after move in the player's own game" {
  set_time_limit(120s)
  tab = open_page("/?tent=19", [muted])
  fly(tab, "E5 D4 D2")
  tab.click("Show me")
  hold(tab, "z", 2s)
  expect is_at(tab, "D2", 3)
  if each(false, true) { reload(tab) }
  expect is_at(tab, "D2", 3)
  tab.press("z")
  expect is_at(tab, "D4", 2)
  hold(tab, "z", 1s)
  expect is_at(tab, "D4", 0)
}

test "a second tap on Let me try presses neither Undo nor Restart, which work again later" {
  set_time_limit(120s)
  tab = open_page("/?tent=19", on: :phone(Screen(390, 740)))
  fly_by_touch(tab, "E5 D4 D2")
  tab.tap("Show me")
  wait(1s)
  tap_twice(tab, "Let me try", each(0.75, 0.25), 500ms)
  expect is_at(tab, "D2", 3)
  wait(2s)
  tab.tap("Restart")
  expect is_at(tab, "D4", 0)
}

fn kept_moves(tab: BrowserTab) -> Text? { saved_text(tab, "moves.1") }

test "no key that ends a showing does any more until it's let go, whatever happens meanwhile" {
  set_time_limit(120s)
  (key, button) =
    each(("z", ""), ("r", ""), ("t", ""), ("enter", "Let me try"), ("enter", "Take over"))
  tab = open_page("/?tent=1", [muted])
  fly(tab, "G1 E1")
  kept = kept_moves(tab)
  watch(tab, 1)
  if button != "" { tab.focus(button) }
  tab.key_down(key)
  expect kept is not none and tab.is_visible("Show me")
  for meanwhile in ["nothing", "point", "press a key", "show again"] {
    match meanwhile {
      "point" => tab.hover("Fly to C1")
      "press a key" => tab.press("right")
      "show again" => watch(tab, 0)
      else => {}
    }

    before = tab.screen()
    repeat(tab, key, 500ms)
    expect tab.screen() == before and kept_moves(tab) == kept
  }
}

test "no double tap that ends a showing costs a move, wherever it lands on whatever screen" {
  set_time_limit(240s)
  screen = each(
    Screen(1280, 800),
    Screen(390, 740),
    Screen(844, 390),
    Screen(667, 375),
    Screen(568, 320),
    Screen(320, 568),
  )
  tab = open_page("/?tent=1", on: :phone(screen))
  fly_by_touch(tab, "G1 E1")
  kept = kept_moves(tab)

  // Once its mosquito is out, a showing has one wide button.
  for (button, shown) in [("Let me try", 1), ("Let me try", 3), ("Take over", 1)] {
    for (across, gap) in [(0.02, 950ms), (0.35, 500ms), (0.6, 950ms), (0.98, 500ms)] {
      watch(tab, shown)
      tap_twice(tab, button, across, gap)
      expect kept is not none and kept_moves(tab) == kept

      // The second tap may have begun another showing.
      if tab.is_visible("Let me try") { tab.press("z") }
      expect is_at(tab, "E1", if button == "Take over" { 1 } else { 2 })
      wait(1s)
    }
  }
}

test "Undo and Restart are back a second after Let me try, and their keys never wait" {
  tab = open_page("/?tent=1", [muted])
  fly(tab, "G1 E1 C1")
  watch(tab, 1)
  tab.click("Let me try")
  tab.press("z")
  wait(990ms)
  for button in ["Undo", "Restart"] { tab.click(button) }
  expect moves(tab) == "2"
  wait(20ms)
  tab.click("Undo")
  expect moves(tab) == "1"
}

test "Undo and Restart wait only after Let me try, and not after Z or after each other" {
  begin_at("2027-03-10T12:00:00Z")
  tab = open_page("/?tent=1")
  fly(tab, "G1 E1")
  tab.click("Show me")
  wait(1s)
  tab.press("z")
  expect is_at(tab, "E1", 2)
  tab.click("Undo")
  expect is_at(tab, "G1", 1)
  tab.click("Restart")
  fly(tab, "E1")
  tab.click("Undo")
  expect is_at(tab, "F2", 0)
}
