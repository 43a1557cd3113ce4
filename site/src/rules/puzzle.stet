// A tent that's fit to be played, because it comes with an escape that works.
import ./grid { Square }
import ./tent { Tent }
import ./whine { can_fly, fate, whine }

pub type Puzzle { pub readonly start: Tent, pub readonly escape: List<Square> }
  claim leads_out(@start, @escape)
  // No escape is shorter, which is what par rests on.
  claim takes_more_than(@start, @escape.size - 1)

// The brief's third rule: each flight is allowed, no arm is on the mosquito after any whine, and
// the last flight ends outside.
pub spec fn leads_out(tent: Tent, route: [Square]) -> Bool {
  if tent.campers.any(camper => camper.arm.covers(tent.mosquito)) { return false }
  next = route.first() else return not tent.mosquito.is_inside()
  can_fly(tent, next) and leads_out(whine(tent, next), route[1..])
}

// Whether there's no escape in this many moves, or in fewer.
pub spec fn takes_more_than(tent: Tent, moves: Int) -> Bool {
  every route: List<Square> {
    if leads_out(tent, route) { route.size > moves }
  }
}

// Replays the escape, and returns none unless it works. There's no other way to make a Puzzle, so a
// mistake in the solver or the builder can't put a hopeless tent on the page.
pub fn Puzzle.of(take start: Tent, take escape: List<Square>) -> Puzzle? {
  proved require if leads_out(start, escape) { takes_more_than(start, escape.size - 1) }
  claim (result is not none) == leads_out(start, escape)
  claim if result is some(puzzle) { puzzle.start == start and puzzle.escape == escape }

  var tent = start
  for at, square in escape {
    invariant leads_out(start, escape) == leads_out(tent, escape[at..])

    if is_under_an_arm(tent) or not can_fly(tent, square) { return none }
    tent = whine(tent, square)
  }

  if is_under_an_arm(tent) or fate(tent) != :free { return none }
  Puzzle { start, escape }
}

pub fn is_under_an_arm(tent: Tent) -> Bool { tent.campers.any(it => it.arm.covers(tent.mosquito)) }

// Par is the count to beat, so it's one more than the escape takes.
pub fn Puzzle.par(self) -> Int {
  claim result == @escape.size + 1

  @escape.size + 1
}

pub type Stars = Int where 1 <= it <= 3

pub fn stars(moves: Int, par: Int) -> Stars {
  claim (result == 3) == (moves < par) and (result == 1) == (moves > par)

  if moves < par { 3 } else if moves == par { 2 } else { 1 }
}
