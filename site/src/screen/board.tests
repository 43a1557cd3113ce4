import test_tabs { BrowserTab, css, wait }
import ../helpers {
  Device, button_over, fly, headline, moves, muted, open_page, reload, save, style,
}
import ../rules/grid { Square, square }

with test_tabs

test "a click on a dot flies there, and the hand answers" {
  tab = open_page("/?tent=1")
  expect tab.count(css(".flight")) == 11
  expect tab.count(css(".flyable")) == 11
  fly(tab, "E1")
  expect moves(tab) == "1"
  expect style(tab, ".mosquito").contains("translate(450px, 50px)")

  // From D3, the hand goes straight up to D1.
  expect style(tab, ".swivel").contains("rotate(270deg)")
  expect style(tab, ".hand").contains("translateX(200px)")
}

test "a click on a square that's too far, or a second click on the same one, isn't a move" {
  tab = open_page("/?tent=1")
  tab.click("Look at A6")
  expect moves(tab) == "0"
  fly(tab, "E1")
  tab.click("Look at E1")
  expect moves(tab) == "1"
}

test "a finger looks with its first tap, and flies with its second" {
  tab = open_page("/?tent=1")
  tab.tap("Fly to F1")
  tab.tap("Fly to E1")
  expect moves(tab) == "0" and headline(tab) == "If you whine at E1…"
  tab.tap("Fly to E1")
  expect moves(tab) == "1"
  tab.tap("Undo")
  tab.tap("Fly to E1")
  expect moves(tab) == "0"
}

test "a finger isn't told to tap again while the page is showing its own escape" {
  tab = open_page("/?tent=1", on: :tablet)
  tab.tap("Fly to E1")
  expect tab.is_visible("Tap again to go")
  tab.tap("Show me")
  tab.tap("Look at E1")
  expect not tab.is_visible("Tap again to go")
}

test "a finger is told to tap again on a touch screen that also has a mouse" {
  tab = open_page("/?tent=1")
  tab.tap("Fly to E1")
  expect tab.is_visible("Tap again to go") and moves(tab) == "0"
}

test "a mouse is never told to tap again, even on a tablet, and flies with one click" {
  tab = open_page("/?tent=1", on: each(Device.tablet, Device.laptop))
  if each(true, false) { tab.tap("Fly to E1") }
  tab.hover("Fly to E2")
  expect headline(tab) == "If you whine at E2…" and not tab.is_visible("Tap again to go")
  tab.click("Fly to E2")
  expect headline(tab) == "You whined at E2"
}

// The squares are safe, fatal, too far, a head, the mosquito's own and beyond the shut door.
test "a finger is told to tap again just when that would make a move" {
  set_time_limit(120s)
  lead_up =
    each("", "Show me", "Show me, Let me try", "Fly to F1, Fly to F1", "Fly to F1, Fly to F1, Undo")
  tab = open_page("/?tent=1", on: :tablet)
  for name in "E1 F1 A6 D3 F2 C0".words() {
    save(tab, "moves.1", none)
    reload(tab)
    for label in lead_up.split_text(", ").filter(it => not it.is_empty()) {
      tab.tap(label)
      wait(1s)
    }

    target = button_over(square(name))
    tab.tap(target)
    (is_invited, moves_before) = (tab.is_visible("Tap again to go"), moves(tab))
    tab.tap(target)
    expect is_invited == (moves(tab) != moves_before)
  }
}

table Key | name_on_keyboard: Str {
  up      | "up"
  down    | "down"
  left    | "left"
  right   | "right"
  undo    | "z"
  restart | "r"
  hint    | "h"
}

// A square near the mosquito's start in tent 1, so that many of them can be flown to.
type Near = Square where it.column >= 4 and 0 <= it.row <= 2
type Step = press(Key) | point(Near) | click(Near) | point_away | enter | space
type Steps = List<Step> where it.size <= 12

fn take_step(tab: BrowserTab, step: Step) {
  match step {
    :press(key) => tab.press(key.name_on_keyboard)
    :point(square) => tab.hover(button_over(square))
    :click(square) => {
      // With the square looked at first, the press redraws nothing, so this needn't run in
      // Chromium.
      tab.hover(css("h1"))
      tab.hover(button_over(square))
      tab.click(button_over(square))
    }
    :point_away => tab.hover(css("h1"))
    :enter => tab.press("enter")
    :space => tab.press("space")
  }
}

test "however keys and mouse are mixed, a key flies just where the panel says" (steps: Steps) {
  set_time_limit(120s)
  tab = open_page("/?tent=1", [muted])
  for step in steps + [Step.enter] {
    (offer, moves_before) = (headline(tab), moves(tab))

    // Space presses a square as it would any button. With none focused, it's left to scroll.
    is_go = step is :enter or (step is :space and tab.count(css(".squares :focus")) == 1)
    take_step(tab, step)
    if is_go and offer.starts_with("If you ") {
      told = offer
        .replace("If you whine at", "You whined at")
        .replace("If you fly out here", "You whined from outside")
      expect "{headline(tab)}…" == told and moves(tab) != moves_before
    } else if step is :enter | :space {
      expect moves(tab) == moves_before
    }

    if tab.count(css(".ending")) == 1 { return }
  }
}

type Input = tap(Square) | other(Step)

// Tapping E1 ends each run, to find out what a tap there would do after any two inputs.
test "however finger, mouse and keys are mixed, a tap flies just when the panel asks for it" {
  set_time_limit(120s)
  tab = open_page("/?tent=1", on: each(Device.tablet, Device.laptop))
  (dot, next_dot) = (square("E1"), square("G1"))
  inputs: List<Input> = [
    :tap(dot),
    :tap(next_dot),
    :tap(square("A6")),
    :other(:point(dot)),
    :other(:point(next_dot)),
    :other(:point_away),
    :other(:press(:left)),
    :other(:press(:up)),
    :other(:press(:hint)),
  ]

  first = inputs[each(0..9)]
  for second in inputs {
    for input in [first, second, Input.tap(dot)] {
      (was_asked, offer, moves_before) = (asks_for_a_tap(tab), headline(tab), moves(tab))
      match input {
        :tap(square) => {
          could_fly = tab.count(css(".flyable[aria-label$='{square.name()}']")) == 1
          goes = was_asked and offer == "If you whine at {square.name()}…"
          tab.tap(button_over(square))
          expect (moves(tab) != moves_before) == goes
          expect asks_for_a_tap(tab) == (could_fly and not goes)
        }
        :other(step) => {
          take_step(tab, step)
          expect asks_for_a_tap(tab) == (was_asked and headline(tab) == offer)
        }
      }
    }

    take_step(tab, :point_away)
    tab.press("r")
  }
}

fn asks_for_a_tap(tab: BrowserTab) -> Bool { tab.is_visible("Tap again to go") }
