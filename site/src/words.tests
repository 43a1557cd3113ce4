import ./rules/grid { floor, square }
import ./rules/look { look_at }
import ./rules/swings { swings }
import ./rules/tent { Tent, camper, tent }
import ./rules/trail { build }
import ./rules/whine { whine }

fn explained(start: Tent, at: Str) -> Text { reason(swings(start, square(at))[0]) }

test "a tie is explained by whichever part of the order settled it" {
  expect explained(tent([camper("C3", "C4")], "H6"), "F3") == ""
  expect explained(tent([camper("C3", "C4")], "H6"), "E4")
    == "E3 ties with D4 and E5, and is higher."
  expect explained(tent([camper("C3", "C4")], "H6"), "D0")
    == "C1 ties with E1, and is further left."
  expect explained(tent([camper("C3", "C4")], "H6"), "D1")
    == "C1 ties with E1 and D2. It's further left than E1, and higher than D2."
}

test "each thing that a hand does with the zipper has its own words" {
  var now = tent([camper("C2", "C3", arm_length: 1)], "H6"), told = List<Text>()
  for at in ["C5", "A1", "A1", "C0", "E1", "C0", "C5"].map(square) {
    told.push(deed(swings(now, at)[0], at))
    now = whine(now, at)
  }

  expect told == [
    "slaps C3.",
    "grabs the zipper at B1.",
    "keeps hold of the zipper.",
    "drags the zipper to C1.",
    "drags the zipper open.",
    "drags the zipper back to C1.",
    "lets go of the zipper and slaps C3.",
  ]
}

test "pointing at a square says what keeps the mosquito from it" {
  start = tent([camper("C3", "C4")], "H6", backpacks: ["G6"])
  said = ["G6", "C4", "C0", "H0"].map(at => headline(look_at(start, square(at)), 0, start.mosquito))
  expect said == [
    "A backpack stops arms, and you",
    "You can't stop on an arm",
    "The door isn't open yet",
    "The only way out is the door",
  ]
}

test "a camper who's kept from the nearest square says which it was" {
  expect explained(tent([camper("B3", "B4"), camper("D3", "D4")], "H6"), "E3")
    == "The way to D3 is blocked."
}

// Reads a sentence about a tie back, as a pair for each square that lost and the reason it's given.
fn stated_reasons(sentence: Str) -> List<(Text, Text)> {
  (_, some(rest)) = sentence.cut_text(" ties with ") else return []
  if rest.cut_text(", and is ") is (losers, some(edge)) {
    return losers.split_text(" and ").map(loser => (Text(loser), edge.replace(".", "")))
  }

  (_, some(clauses)) = rest.cut_text(". It's ") else panic("no reason is given in {sentence}")
  clauses.replace(".", "").split_text(", and ").flat_map(clause => {
    (edge, some(losers)) = clause.cut_text(" than ") else panic("nothing is compared in {sentence}")
    losers.split_text(" and ").map(loser => (Text(loser), Text(edge)))
  })
}

// The rule as the page states it, on names such as "F3": higher first, and then left.
fn deciding_reason(winner: Str, loser: Str) -> Text {
  if winner[1] < loser[1] { return "higher" }
  if winner[1] == loser[1] and winner[0] < loser[0] { "further left" } else { "the wrong winner" }
}

test "every square that loses a tie is given the reason that it lost by" {
  set_time_limit(120s)
  puzzle = build(each(1, 9, 12, 16, 21, 47))
  var now = copy puzzle.start, ties = 0
  for step in puzzle.escape {
    for swing in floor.flat_map(at => swings(now, at)) {
      (winner, losers) = (swing.hand.name(), swing.runners_up.map(it => it.name()))
      expect stated_reasons(reason(swing))
        == losers.map(loser => (loser, deciding_reason(winner, loser)))
      ties += losers.size
    }

    now = whine(now, step)
  }

  expect ties > 10
}
