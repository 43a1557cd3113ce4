// The attempt that's being played, and the page's showing of the escape, which is kept apart.
import ./attempt { Attempt }
import ./grid { Square }
import ./whine { can_fly, fate, whine }

// `is_helped` says that `played` begins with moves that were taken over from a showing.
pub type Play { played: Attempt, is_helped: Bool = false, pub readonly shown: Attempt? = none }
  // Whatever is taken over was reached from the same tent's start.
  claim if @shown is some(shown) { shown.puzzle == @played.puzzle }
  // Whoever is back at the start can earn stars again.
  claim if @is_helped { @played.moves() > 0 }

pub fn Play.new(take own: Attempt) -> Play { Play { played: own } }

pub fn Play.on_board(self) -> read Attempt {
  if @shown is some(shown) { shown } else { @played }
}

// The attempt that's being played, if the player made every move of it. No other is kept or earns
// anything.
pub fn Play.own(self) -> read Attempt? {
  if @is_helped { none } else { @played }
}

// This is the only way to add to the player's own moves, and it's refused during a showing.
pub fn Play.fly(edit self, to: Square) -> Bool {
  claim result == (old @shown is none and can_fly((old @played).now(), to))
  claim if result {
    @played.tents == old @played.tents + [whine((old @played).now(), to)]
  }

  claim if result { @shown is none } else { identical(self, old self) }
  claim @is_helped == old @is_helped

  @shown is none and @played.fly(to)
}

pub fn Play.begin_showing(edit self) {
  claim identical(@played, old @played) and @is_helped == old @is_helped
  claim @shown is some(shown) and shown.tents == [@played.puzzle.start]

  @shown = Attempt(@played.puzzle)
}

pub fn Play.show_move(edit self, to: Square) -> Bool {
  claim identical(@played, old @played) and @is_helped == old @is_helped
  claim (@shown is none) == (old @shown is none)

  edit @shown is some(shown) and shown.fly(to)
}

// Ends the showing, and returns to the game as it was before.
pub fn Play.call_off_showing(edit self) {
  claim identical(@played, old @played) and @is_helped == old @is_helped
  claim @shown is none

  @shown = none
}

pub fn Play.can_take_over(self) -> Bool { @shown is some(shown) and fate(shown.now()) != :free }

// Ends the showing where it is, to be played on from there. Returns whether there was one to take.
pub fn Play.take_over(edit self) -> Bool {
  claim result == (old @shown is some(shown) and shown.now().mosquito.is_inside())
  claim identical(@on_board(), (old self).on_board())
  claim if result { @shown is none } else { identical(self, old self) }

  // No move of a showing ever becomes the player's own.
  claim if result { (@own() is not none) == (@on_board().moves() == 0) }

  if not @can_take_over() { return false }
  @played = @shown.take() else panic("there's a showing")
  @is_helped = @played.moves() > 0
  true
}

// This and `restart` are refused during a showing. Each returns whether it took back any move.
pub fn Play.undo(edit self) -> Bool {
  claim result == (old @shown is none and (old @played).moves() > 0)
  claim if result {
    @played.tents == (old @played.tents)[..(old @played).moves()]
  }

  claim if result { @shown is none } else { identical(self, old self) }
  claim @is_helped == (old @is_helped and @played.moves() > 0)

  if @shown is not none or @played.moves() == 0 { return false }
  @played.undo()
  if @played.moves() == 0 { @is_helped = false }
  true
}

pub fn Play.restart(edit self) -> Bool {
  claim result == (old @shown is none and (old @played).moves() > 0)
  claim if result { @shown is none and @played.moves() == 0 } else { identical(self, old self) }
  claim @is_helped == (old @is_helped and not result)

  if @shown is not none or @played.moves() == 0 { return false }
  @played.restart()
  @is_helped = false
  true
}
