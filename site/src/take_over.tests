// Stopping "Show me" partway, and playing on from there.
import test_tabs { css, wait }
import ./helpers {
  advice, buttons, dots, fly, hands, headline, is_at, muted, open_page, press_on_card, reload,
  route_out, saved_nights, stars_shown, watch,
}

with test_tabs

const usual_buttons: List<Text> = ["Undo", "Restart", "Hint", "Show me"]

test "the board stays as it's taken over, and the game goes on from there" {
  set_time_limit(120s)
  tab = open_page("/?tent=19", [muted])
  watch(tab, 3)
  expect buttons(tab) == ["Let me try", "Take over"]
  tab.click("Take over")
  for time in [0s, 10s] {
    wait(time)
    expect is_at(tab, "D2", 3) and hands(tab) == ["D1", "D3", "C2", "G5"]
  }

  expect dots(tab) == ["C1", "C3", "D4", "E1", "E3", "F2"] and buttons(tab) == usual_buttons
  expect advice(tab).starts_with("You took over, so this try earns no stars")
  tab.click("Hint")
  expect advice(tab) == "Try E1. You could be out in 8 moves in all."
  fly(tab, "E1")
  expect is_at(tab, "E1", 4) and hands(tab)[2] == "C1"
}

test "after T there are swats and dead ends, and Undo goes back through the moves that were shown" {
  set_time_limit(120s)
  tab = open_page("/?tent=19", [muted])
  watch(tab, 3)
  tab.press("t")
  fly(tab, "C1")
  expect is_at(tab, "C1", 4) and advice(tab).starts_with("Swatted!")
  tab.click("Undo")
  expect is_at(tab, "D2", 3)
  tab.click("Undo")
  expect is_at(tab, "D4", 2)
  fly(tab, "D6")
  tab.click("Hint")
  expect advice(tab) == "There's no way out from here. Undo 1 move."
  for _ in 0..3 { tab.click("Undo") }
  expect is_at(tab, "D4", 0) and tab.is_disabled("Undo")
}

test "taking over is offered from the start of a showing until its mosquito is out" {
  tab = open_page("/?tent=1", [muted])
  tab.press("t")
  expect is_at(tab, "F2", 0) and buttons(tab) == usual_buttons
  watch(tab, 0)
  expect buttons(tab) == ["Let me try", "Take over"]
  tab.press("t")
  wait(10s)
  expect is_at(tab, "F2", 0) and buttons(tab) == usual_buttons
  watch(tab, 3)
  tab.press("t")
  expect is_at(tab, "B0", 3) and buttons(tab) == ["Let me try"] and tab.count(css(".ending")) == 0
}

test "neither the move that has begun nor the preview is cut short, and a second T does nothing" {
  tab = open_page("/?tent=1", [muted])
  watch(tab, 1)
  tab.hover("Look at C1")
  for _ in 0..2 {
    tab.press("t")
    expect is_at(tab, "E1", 1) and tab.count(css(".scene.moved")) == 1
    expect headline(tab) == "If you whine at C1…"
  }

  tab.press("enter")
  expect is_at(tab, "C1", 2)
}

test "from the start again, an escape is the player's own" {
  (shown, way_back) = each((1, "Restart"), (1, "Undo"), (0, ""))
  tab = open_page("/?tent=1", [muted])
  watch(tab, shown)
  tab.press("t")
  if shown > 0 {
    expect is_at(tab, "E1", 1)
    tab.click(way_back)
  }

  expect is_at(tab, "F2", 0) and advice(tab).starts_with("You can't work a zipper")
  fly(tab, "E1 C1 B0")
  expect tab.count(css(".ending .earned")) == 3 and stars_shown(tab) == 3
  expect tab.is_visible("Share")
}

test "an escape with any shown move in it earns no stars, no night and nothing to share" {
  set_time_limit(120s)
  (shown, undone) = each((1, 0), (4, 0), (3, 2))
  tab = open_page("/?tent=20270301", [muted])
  route = route_out(:medium, 20270301)
  watch(tab, shown)
  tab.press("t")
  for _ in 0..undone { tab.click("Undo") }
  fly(tab, route[shown - undone..].join(" "))
  expect tab.texts(css(".ending p"))
    == ["Out in 5 moves, with help. Only an escape that's all your own earns stars."]
  expect tab.count(css(".earned")) == 0 and saved_nights(tab).is_empty()
  expect not tab.is_visible("Share")

  press_on_card(tab, "Play again")
  fly(tab, route.join(" "))
  expect stars_shown(tab) == 3 and saved_nights(tab) == ["2027-03-01"]
  expect tab.count(css(".ending .run")) == 1

  // The next card has nothing left over from that one.
  watch(tab, 4)
  tab.press("t")
  fly(tab, route[4])
  expect tab.count(css(".ending")) == 1 and tab.count(css(".ending :is(.run, .earned)")) == 0
  expect stars_shown(tab) == 3
}

test "a later showing returns to the game that was taken over, which still earns nothing" {
  tab = open_page("/?tent=1", [muted])
  watch(tab, 1)
  tab.press("t")
  fly(tab, "C1")
  watch(tab, 1)
  match each("button", "z", "r") {
    "button" => tab.click("Let me try")
    key => tab.press(key)
  }

  expect is_at(tab, "C1", 2)
  fly(tab, "B0")
  expect tab.count(css(".ending")) == 1 and tab.count(css(".earned")) == 0
}

test "a reload returns to the player's own moves, unless they've gone back to the start" {
  (route, key, name, count) = each(
    ("", "h", "G1", 1),
    ("C1", "h", "G1", 1),
    ("C1", "z", "G1", 1),
    ("C1 B0", "h", "G1", 1),
    ("", "z", "F2", 0),
    ("C1", "r", "F2", 0),
  )
  tab = open_page("/?tent=1", [muted])
  fly(tab, "G1")
  watch(tab, 1)
  tab.press("t")
  fly(tab, route)
  tab.press(key)
  reload(tab)
  expect is_at(tab, name, count) and stars_shown(tab) == 0
}
