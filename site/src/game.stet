// The tent that's being played.
import browser
import ./building { build }
import ./cursor
import ./kept_moves
import ./rules/attempt { Attempt }
import ./rules/grades { TentName }
import ./rules/grid { Square }
import ./rules/hint { Hint, hint_for }
import ./rules/look { Look, look_at }
import ./rules/play { Play }
import ./rules/puzzle { Puzzle }
import ./rules/swings { swings }
import ./rules/whine { fate }
import ./score
import ./sound

pub var name = TentName { number: 1 }

pub live number = @name.number

// This is none while the tent is being built.
pub var play: Play? = none

// How many times a tent has been opened. Each time has a new board, so that no motion is replayed.
pub var openings = 0

// What's on the board.
pub live attempt: Attempt? = @play?.on_board()

// Whether that's the page's own showing of the escape, which earns no stars.
pub live is_showing = @play?.shown is not none

// Whether the game that's being played has moves from a showing, so that it earns nothing.
pub live is_helped = @play is some(current) and current.own() is none

// Whether the latest change was a move, which is shown swing by swing. Any other is shown at once.
pub var has_just_moved = false

// The hint that was asked for, which lasts until the position changes.
pub var hint: Hint? = none

// What the cursor's square has to show.
pub live look = if @attempt is some(attempt) {
  look_at(attempt.now(), cursor.square)
} else {
  Look.nothing
}

pub action open(wanted: TentName) {
  restart if running

  @name = wanted
  @play = none
  settle()
  open_as_kept(await build(wanted))
}

fn open_as_kept(puzzle: Puzzle) {
  @play = Play(kept_moves.attempt_at(@name, puzzle))
  @openings += 1
  settle()
}

// Back and Forward can wake a page as it was left, though a later page has played its tent since.
task reopen_on_waking {
  loop {
    arrival = await window.next_pageshow()
    if arrival.persisted and @attempt is some(stale) { open_as_kept(stale.puzzle) }
  }
}

// Changes the game, and leaves all else as it is. Returns none while the tent is being built.
pub fn change<R: Owned>(how: fn(edit Play) -> R) -> R? {
  if edit @play is some(current) { how(edit current) } else { none }
}

// Tries a move, and returns whether it was made. It's then seen and heard, swing by swing.
pub fn make_move(how: fn(edit Play) -> Bool) -> Bool {
  if change(how) != true { return false }
  @has_just_moved = true
  @hint = none
  if @attempt is some(current) and current.previous() is some(before) {
    sound.play_move(swings(before, current.now().mosquito), fate(current.now()))
  }

  true
}

// Clears away whatever belonged to the position that's been left behind, so that the new one is
// shown at once.
pub fn settle() {
  cursor.point_at(none)
  @has_just_moved = false
  @hint = none
}

pub fn fly(to: Square) {
  if not make_move(it => it.fly(to)) { return }
  keep_own_moves()
  if @play?.own() is some(own) and fate(own.now()) == :free { score.record_escape(@name, own) }
}

pub fn undo() {
  if change(it => it.undo()) == true { keep_own_moves() }
  settle()
}

pub fn restart() {
  if change(it => it.restart()) == true { keep_own_moves() }
  settle()
}

fn keep_own_moves() {
  if @play?.own() is some(own) { kept_moves.keep(@name, own) }
}

pub fn ask_for_hint() {
  if @is_showing { return }
  current = @attempt else return
  @hint = hint_for(current)
}
