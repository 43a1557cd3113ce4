// A link gives a friend the same tent, and stars are saved by number, so a number has to go on
// standing for the same tent. numbers.txt has the tents that people have been given. If a change
// fails here, mend the change and not that file.
import ./grades { Grade, build_in }
import ./grid
import ./puzzle { Puzzle }
import ./tent { Camper }
import ./trail { parse_number }

const published: Str = embed "numbers.txt"

fn described(puzzle: Puzzle) -> Text {
  (tent, zipper) = (puzzle.start, puzzle.start.zipper)
  door = "{grid.column_letter(zipper.shut)}-{grid.column_letter(zipper.open)}"
  var parts: List<Text> = ["par {puzzle.par()}", "from {tent.mosquito.name()}", "door {door}"]
  parts.append(tent.campers.map(described_camper))
  parts.append(tent.backpacks.map(square => "pack {square.name()}"))
  parts.join(", ")
}

// The head, the hand, the feet and the arm's length, and then any flashlight.
fn described_camper(camper: Camper) -> Text {
  body = "{camper.arm.shoulder.name()} {camper.arm.hand.name()} {camper.feet.name()}"
  light = camper.flashlight.map(square => " light {square.name()}") else ""
  "{body} {camper.arm_length}{light}"
}

test "a number and a grade stand for the tent that they always have" {
  set_time_limit(120s)
  line = each(published.lines())
  name = line.cut(':').0
  (digits, word) = name.cut(' ')
  number = parse_number(digits) else panic("each line begins with a tent's number")
  grade = Grade.from_name(word else "medium") else panic("only a grade comes after the number")
  puzzle = build_in(grade, number)
  expect "{name}: {described(puzzle)}" == line
  expect puzzle.start.zipper.pull == puzzle.start.zipper.shut
  expect puzzle.start.campers.all(camper => not camper.is_lit)
}
