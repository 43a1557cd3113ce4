// The player's own attempt at a tent, and the page's showing of the escape, which is kept apart.
import ./attempt { Attempt }
import ./grid { Square }
import ./whine { can_fly, whine }

pub type Play { pub readonly own: Attempt, pub readonly shown: Attempt? = none }

pub fn Play.new(take own: Attempt) -> Play { Play { own } }

pub fn Play.on_board(self) -> read Attempt {
  if @shown is some(shown) { shown } else { @own }
}

// This is the only way to add to the player's own moves, and it's refused during a showing.
pub fn Play.fly(edit self, to: Square) -> Bool {
  claim result == (old @shown is none and can_fly((old @own).now(), to))
  claim if result { @own.tents == old @own.tents + [whine((old @own).now(), to)] }
  claim if result { @shown is none } else { identical(self, old self) }

  @shown is none and @own.fly(to)
}

pub fn Play.begin_showing(edit self) {
  claim identical(@own, old @own)
  claim @shown is some(shown) and shown.tents == [@own.puzzle.start]

  @shown = Attempt(@own.puzzle)
}

pub fn Play.show_move(edit self, to: Square) -> Bool {
  claim identical(@own, old @own) and (@shown is none) == (old @shown is none)

  edit @shown is some(shown) and shown.fly(to)
}

// During a showing, this and `restart` only end it. Each returns whether it took back any move.
pub fn Play.undo(edit self) -> Bool {
  claim @shown is none and result == (old @shown is none and (old @own).moves() > 0)
  claim if result { @own.tents == (old @own.tents)[..(old @own).moves()] }
  claim if not result { identical(@own, old @own) }

  if @shown.take() is not none or @own.moves() == 0 { return false }
  @own.undo()
  true
}

pub fn Play.restart(edit self) -> Bool {
  claim @shown is none and result == (old @shown is none and (old @own).moves() > 0)
  claim if result { @own.moves() == 0 } else { identical(@own, old @own) }

  if @shown.take() is not none or @own.moves() == 0 { return false }
  @own.restart()
  true
}
