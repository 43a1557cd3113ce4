import test_tabs { css }
import ../helpers { camper_lines, fly, headline, moves, open_page, place_of }

with test_tabs

test "pointing at a square shows where the hand would land, and how a tie is settled" {
  tab = open_page("/?tent=1")
  expect camper_lines(tab) == ["Ada can reach 2 squares away."]
  tab.hover("Fly to E1")
  expect headline(tab) == "If you whine at E1…" and moves(tab) == "0"
  expect camper_lines(tab) == [
    "Ada grabs the zipper at D1. D1 ties with F1 and E2. It's further left than F1, and higher than E2.",
  ]
  expect place_of(tab, ".landing") == "translate(350 50)"
  expect tab.texts(css(".place")) == ["1st", "2nd", "3rd"]
  expect place_of(tab, ".place:last-child").starts_with("translate(450 150)")
  expect tab.count(css(".ghost.fatal")) == 0
  expect tab.count(css(".reach")) == 16
}

test "the order of ties is stated beside the board, and in the rules" {
  tab = open_page("/?tent=1")
  expect tab.has_text(css(".ties"), "Ties go in reading order: higher first, then left.")
  tab.click("How to play")
  expect tab.has_text(css("dialog"), "the higher square first, and then the left one.")
}

test "a tie with a square that's lower and further left is explained truly" {
  tab = open_page("/?tent=47")
  fly(tab, "E5")
  tab.hover("Fly to G5")
  tie = "F3 ties with H3 and E4. It's further left than H3, and higher than E4."
  expect camper_lines(tab)[0] == "Ada slaps F3. The way to G4 is blocked. {tie}"
}

test "each square of a four-way tie has its own place" {
  tab = open_page("/?tent=10")
  fly(tab, "C2")
  tab.hover("Fly to C3")
  expect tab.texts(css(".place")) == ["1st", "2nd", "3rd", "4th"]

  // These are D1, E2, E4 and D5.
  for at, center in ["350 50", "450 150", "450 350", "350 450"] {
    expect place_of(tab, ".place:nth-child({at + 1})").starts_with("translate({center})")
  }
}

test "a fatal square is marked before it's too late" {
  tab = open_page("/?tent=1")
  tab.hover("Fly to F1")
  expect camper_lines(tab) == ["Ada swats you!"] and tab.count(css(".ghost.fatal")) == 1
}

test "pointing at a camper shows their reach, and at anything else says why it can't be flown to" {
  tab = open_page("/?tent=1")
  tab.hover("Look at D3")
  expect tab.count(css(".reach")) == 16
  tab.hover("Look at C4")
  expect headline(tab) == "You can't stop on an arm"
  tab.hover("Look at C0")
  expect headline(tab) == "The door isn't open yet"
  tab.hover("Look at H6")
  expect headline(tab) == "Too far for now, but from H6…"
    and camper_lines(tab) == ["Ada is out of earshot."]
}

test "after a move, the panel tells what happened, and a light lengthens an arm" {
  tab = open_page("/?tent=7")
  fly(tab, "E2")
  expect headline(tab) == "You whined at E2"
  expect camper_lines(tab) == ["Ada slaps D2.", "Bo slaps F2, and lights up Ada."]
  expect tab.count(css(".flashlight.on")) == 1
  tab.hover("Look at C3")
  expect camper_lines(tab)
    == ["Ada can reach 2 squares away, now the light's on.", "Bo can reach 1 square away."]
}
