// "Show me": the page plays the tent's escape, apart from the player's game.
//
// A showing lasts until it's called off, by "Let me try", Z or R, or taken over, by "Take over" or
// T, or until its tent is left. Whatever ends it mustn't run on into the player's own moves, since
// there's no redo. So the rest of that key's press is ignored, and so is a second tap.
import ./cursor
import ./game

pub live can_take_over = game.play?.can_take_over() else false

pub fn begin() {
  _ = game.change(play => play.begin_showing())
  game.settle()
}

task play_the_escape {
  run while game.is_showing

  escape = game.attempt?.puzzle.escape else return
  await sleep(700ms)
  for square in escape {
    _ = game.make_move(play => play.show_move(square))
    await sleep(1800ms)
  }
}

fn call_off() {
  _ = game.change(play => play.call_off_showing())
  game.settle()
}

// This doesn't settle the board, so a move that has begun is seen to its end.
pub fn take_over() {
  if game.change(play => play.take_over()) == true { cursor.forget_tap() }
}

// Undo and Restart take the place of "Let me try", so for a second they'd get a second tap that was
// meant for it. Each row of buttons has its own guard, so a new row doesn't inherit the wait.
pub helper second_tap_guard() {
  pub var is_up = false

  pub action let_me_try() {
    restart if running

    call_off()
    @is_up = true
    await sleep(1s)
    @is_up = false
  }
}

// The keys whose latest press is spent on a showing, so that their repeats do nothing.
var spent_keys = Set<Text>()

fn spend(key: KeyEvent) { _ = @spent_keys.add(key.code) }

pub fn call_off_by(key: KeyEvent) {
  call_off()
  spend(key)
}

pub fn take_over_by(key: KeyEvent) {
  if not @can_take_over { return }
  take_over()
  spend(key)
}

// Hears each key before the game does, and returns whether the game should hear it too.
pub fn lets_through(key: KeyEvent) -> Bool {
  if not key.repeat { _ = @spent_keys.swap_remove(key.code) }
  if @spent_keys.has(key.code) { return false }

  // Enter may be about to press "Let me try" or "Take over", which aren't told what pressed them.
  if game.is_showing and key.key == "Enter" { spend(key) }
  true
}
