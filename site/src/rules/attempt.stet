// One try at a puzzle: the moves made so far, which can be taken back.
import ./grid { Square }
import ./puzzle { Puzzle, is_under_an_arm, leads_out, stars }
import ./tent { Tent }
import ./whine { an_arm_on_the_mosquito_is_a_swat, can_fly, fate, whine }

// `tents` has the start, and then the tent after each move.
pub type Attempt { pub readonly puzzle: Puzzle, pub readonly tents: List<Tent> }
  // However the page is clicked, what it shows was reached from the start by fair moves.
  claim @tents.size > 0 and @tents[0] == @puzzle.start
  claim every move in 1..@tents.size { follows(@tents[move - 1], @tents[move]) }

spec fn follows(before: Tent, after: Tent) -> Bool {
  can_fly(before, after.mosquito) and after == whine(before, after.mosquito)
}

pub fn Attempt.new(take puzzle: Puzzle) -> Attempt {
  claim result.puzzle == puzzle and result.moves() == 0

  Attempt { tents: [puzzle.start], puzzle }
}

pub fn Attempt.moves(self) -> Size { @tents.size - 1 }

pub fn Attempt.now(self) -> read Tent { @tents[@moves()] }

// The square of each whine so far.
pub fn Attempt.route(self) -> List<Square> { @tents[1..].map(tent => tent.mosquito) }

// The tent before the latest move.
pub fn Attempt.previous(self) -> read Tent? { @tents.get(@moves() - 1) }

// Returns false, and does nothing, if the mosquito can't fly there.
pub fn Attempt.fly(edit self, to: Square) -> Bool {
  claim result == can_fly((old self).now(), to)
  claim if result { @tents == old @tents + [whine((old self).now(), to)] }
  claim if not result { identical(self, old self) }

  if not can_fly(@now(), to) { return false }
  @tents.push(whine(@now(), to))
  true
}

pub fn Attempt.undo(edit self) {
  claim @tents == (old @tents)[..max(old @moves(), 1)]

  if @moves() > 0 { @tents.truncate(@moves()) }
}

pub fn Attempt.restart(edit self) {
  claim @moves() == 0

  @tents.truncate(1)
}

// Nobody who plays gets out more than one move under par, and three stars are for doing just that.
pub proof fn three_stars_are_for_a_shortest_escape(attempt: Attempt) {
  require fate(attempt.now()) == :free

  spec shortest = attempt.puzzle.par() - 1
  claim attempt.moves() >= shortest
  claim (stars(attempt.moves(), attempt.puzzle.par()) == 3) == (attempt.moves() == shortest)

  route = attempt.tents[1..].map(tent => tent.mosquito)
  rest_leads_out(attempt, route, 0)
}

proof fn rest_leads_out(attempt: Attempt, route: [Square], move: Size) {
  require fate(attempt.now()) == :free and move <= attempt.moves()
  require route == attempt.tents[1..].map(tent => tent.mosquito)
  claim leads_out(attempt.tents[move], route[move..])
  decreases attempt.moves() - move

  every_hit_is_a_swat(attempt, move)
  if move < attempt.moves() { rest_leads_out(attempt, route, move + 1) }
}

pub proof fn every_hit_is_a_swat(attempt: Attempt, move: Size) {
  require move <= attempt.moves()
  claim is_under_an_arm(attempt.tents[move]) == (fate(attempt.tents[move]) == :swatted)

  if move > 0 {
    an_arm_on_the_mosquito_is_a_swat(attempt.tents[move - 1], attempt.tents[move].mosquito)
  }
}
