// A second version of a whine, which walks each arm out square by square. It shares no geometry
// with the real one, so it checks the definitions that the proofs take for granted.
import ./grid { Square, floor }
import ./tent { Camper, Tent }
import ./trail { build }
import ./whine { whine }

type Point = (Int, Int)

fn point(square: Square) -> Point { (square.column, square.row) }

// The squares from a shoulder to a hand, with both ends.
fn squares_between(from: Point, to: Point) -> List<Point> {
  var at = from, all: List<Point> = [from]
  while at != to {
    at = (at.0 + (to.0 - at.0).clamp(-1, 1), at.1 + (to.1 - at.1).clamp(-1, 1))
    all.push(at)
  }

  all
}

fn reachable(camper: Camper, other_arms: [List<Point>], backpacks: [Point]) -> List<Point> {
  var found = List<Point>()
  for (across, down) in [(-1, -1), (0, -1), (1, -1), (-1, 0), (1, 0), (-1, 1), (0, 1), (1, 1)] {
    var at = point(camper.arm.shoulder)
    for _ in 0..camper.arm_length + Int(camper.is_lit) {
      next = (at.0 + across, at.1 + down)
      if not (0 <= next.0 < 8 and 0 <= next.1 < 6) or backpacks.has(next) { break }
      if other_arms.any(
        arm => arm.has(next) or (arm.has((at.0, next.1)) and arm.has((next.0, at.1)))
      ) {
        break
      }

      found.push(next)
      at = next
    }
  }

  found
}

fn distance(a: Point, b: Point) -> F64 { F64((a.0 - b.0).pow(2) + (a.1 - b.1).pow(2)).sqrt() }

data Outcome { hands: List<Point>, pull: Int, lit: List<Bool> }

fn modeled(tent: Tent, sound: Point) -> Outcome {
  heads = tent.campers.map(it => point(it.arm.shoulder))
  door = squares_between((tent.zipper.shut, 0), (tent.zipper.open, 0))
  var hands = tent.campers.map(it => point(it.arm.hand)), pull: Int = tent.zipper.pull
  for who, camper in tent.campers {
    if distance(heads[who], sound) > 3.75 { continue }
    var others = List.filled_by(heads.size, other => squares_between(heads[other], hands[other]))
    _ = others.remove(who)
    var choices = reachable(camper, others, tent.backpacks.map(point))
    choices.sort_by(it => ((distance(it, sound) * 1000.0).to_int_clamped(0, 99_999), it.1, it.0))
    if hands[who] == (pull, 0) and door.has(choices[0]) { pull = choices[0].0 }
    hands[who] = choices[0]
  }

  lit = tent.campers.map(
    it => it.is_lit or (it.flashlight is some(lamp) and hands.has(point(lamp)))
  )
  Outcome { hands, pull, lit }
}

fn outcome(tent: Tent) -> Outcome {
  Outcome {
    hands: tent.campers.map(it => point(it.arm.hand)),
    pull: tent.zipper.pull,
    lit: tent.campers.map(it => it.is_lit),
  }
}

test "every whine, from each step of an escape, does what the model says" {
  set_time_limit(120s)
  puzzle = build(each(3, 6, 9, 11, 15, 16, 17, 19, 20, 21, 23, 24))
  var tent = copy puzzle.start
  for step in puzzle.escape {
    for square in floor {
      expect outcome(whine(tent, square)) == modeled(tent, point(square))
    }

    tent = whine(tent, step)
  }
}
