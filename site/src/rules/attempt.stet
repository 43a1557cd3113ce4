// One try at a puzzle: the moves made so far, which can be taken back.
import ./grid { Square }
import ./puzzle { Puzzle }
import ./tent { Tent }
import ./whine { can_fly, whine }

// `tents` has the start, and then the tent after each move.
pub type Attempt { pub readonly puzzle: Puzzle, pub readonly tents: List<Tent> }
  // However the page is clicked, what it shows was reached from the start by fair moves.
  claim @tents.size > 0 and @tents[0] == @puzzle.start
  claim every move in 1..@tents.size { follows(@tents[move - 1], @tents[move]) }

spec fn follows(before: Tent, after: Tent) -> Bool {
  can_fly(before, after.mosquito) and after == whine(before, after.mosquito)
}

pub fn Attempt.new(take puzzle: Puzzle) -> Attempt { Attempt { tents: [puzzle.start], puzzle } }

pub fn Attempt.moves(self) -> Size { @tents.size - 1 }

pub fn Attempt.now(self) -> read Tent { @tents[@moves()] }

// The tent before the latest move.
pub fn Attempt.previous(self) -> read Tent? { @tents.get(@moves() - 1) }

// Returns false, and does nothing, if the mosquito can't fly there.
pub fn Attempt.fly(edit self, to: Square) -> Bool {
  claim result == can_fly((old self).now(), to)
  claim if result { @tents == old @tents + [whine((old self).now(), to)] }
  claim if not result { identical(self, old self) }

  if not can_fly(@now(), to) { return false }
  @tents.push(whine(@now(), to))
  true
}

pub fn Attempt.undo(edit self) {
  claim @tents == (old @tents)[..max(old @moves(), 1)]

  if @moves() > 0 { @tents.truncate(@moves()) }
}

pub fn Attempt.restart(edit self) {
  claim @moves() == 0

  @tents.truncate(1)
}
