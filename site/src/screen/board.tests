import test_tabs { BrowserTab, css }
import ../helpers { Device, headline, moves, muted, open_page }
import ../rules/grid { Square, square }

with test_tabs

test "Enter flies to the square that the mouse is on, and not to one that the keys left behind" {
  tab = open_page("/?tent=1")
  tab.press("up")
  tab.hover("Fly to E1")
  expect headline(tab) == "If you whine at E1…"
  tab.press("enter")
  expect headline(tab) == "You whined at E1"
}

test "after an undo, Enter looks at the square that has the focus before it flies there again" {
  tab = open_page("/?tent=1")
  for key in ["up", "enter", "z", "enter"] { tab.press(key) }
  expect moves(tab) == "0" and headline(tab) == "If you whine at F1…"
  tab.press("enter")
  expect moves(tab) == "1"
}

table Key | name_on_keyboard: Str {
  up      | "up"
  down    | "down"
  left    | "left"
  right   | "right"
  undo    | "z"
  restart | "r"
  hint    | "h"
}

// A square near the mosquito's start in tent 1, so that many of them can be flown to.
type Near = Square where it.column >= 4 and 0 <= it.row <= 2
type Step = press(Key) | point(Near) | click(Near) | point_away | enter | space
type Steps = List<Step> where it.size <= 12

fn button(square: Square) -> Text { css("#square-{square.column}-{square.row}") }

fn take_step(tab: BrowserTab, step: Step) {
  match step {
    :press(key) => tab.press(key.name_on_keyboard)
    :point(square) => tab.hover(button(square))
    :click(square) => {
      // With the square looked at first, the press redraws nothing, so this needn't run in
      // Chromium.
      tab.hover(css("h1"))
      tab.hover(button(square))
      tab.click(button(square))
    }
    :point_away => tab.hover(css("h1"))
    :enter => tab.press("enter")
    :space => tab.press("space")
  }
}

test "however keys and mouse are mixed, a key flies just where the panel says" (steps: Steps) {
  set_time_limit(120s)
  tab = open_page("/?tent=1", [muted])
  for step in steps + [Step.enter] {
    (offer, moves_before) = (headline(tab), moves(tab))

    // Space presses a square as it would any button. With none focused, it's left to scroll.
    is_go = step is :enter or (step is :space and tab.count(css(".squares :focus")) == 1)
    take_step(tab, step)
    if is_go and offer.starts_with("If you ") {
      told = offer
        .replace("If you whine at", "You whined at")
        .replace("If you fly out here", "You whined from outside")
      expect "{headline(tab)}…" == told and moves(tab) != moves_before
    } else if step is :enter | :space {
      expect moves(tab) == moves_before
    }

    if tab.count(css(".ending")) == 1 { return }
  }
}

type Input = tap(Square) | other(Step)

// Tapping E1 ends each run, to find out what a tap there would do after any two inputs.
test "however finger, mouse and keys are mixed, a tap flies just when the panel asks for it" {
  set_time_limit(120s)
  tab = open_page("/?tent=1", on: each(Device.tablet, Device.laptop))
  (dot, next_dot) = (square("E1"), square("G1"))
  inputs: List<Input> = [
    :tap(dot),
    :tap(next_dot),
    :tap(square("A6")),
    :other(:point(dot)),
    :other(:point(next_dot)),
    :other(:point_away),
    :other(:press(:left)),
    :other(:press(:up)),
    :other(:press(:hint)),
  ]

  first = inputs[each(0..9)]
  for second in inputs {
    for input in [first, second, Input.tap(dot)] {
      (was_asked, offer, moves_before) = (asks_for_a_tap(tab), headline(tab), moves(tab))
      match input {
        :tap(square) => {
          could_fly = tab.count(css(".flyable[aria-label$='{square.name()}']")) == 1
          goes = was_asked and offer == "If you whine at {square.name()}…"
          tab.tap(button(square))
          expect (moves(tab) != moves_before) == goes
          expect asks_for_a_tap(tab) == (could_fly and not goes)
        }
        :other(step) => {
          take_step(tab, step)
          expect asks_for_a_tap(tab) == (was_asked and headline(tab) == offer)
        }
      }
    }

    take_step(tab, :point_away)
    tab.press("r")
  }
}

fn asks_for_a_tap(tab: BrowserTab) -> Bool { tab.is_visible("Tap again to go") }
