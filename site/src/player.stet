// What the page remembers about the person who's playing.
import json
import locale
import storage
import widgets/toasts
import ./rules/attempt { Attempt }
import ./rules/kept { resume, text_to_keep }
import ./rules/progress { Progress, is_damaged }
import ./rules/puzzle { Puzzle, Stars }
import ./rules/trail { TentNumber, tent_of_the_night, trail_length }

const progress_key = "whine-in-the-tent.progress"

live saved = storage.slot(progress_key, Progress(), from_text: Progress.read)

pub live progress = @saved.value

pub fn record(tent: TentNumber, stars: Stars) {
  mend_stars()
  @saved.change(it => it.record(tent, stars))
}

task check_stars { mend_stars() }

var has_told_of_loss = false

// Tells of a damaged save, sets its text aside, and saves the good stars by themselves, so that the
// next visit has nothing to tell. The slot wouldn't write those, since they're its value already.
fn mend_stars() {
  save = Storage.get(:local, progress_key) else return
  if not is_damaged(save) { return }
  if not @has_told_of_loss {
    toasts.show("Some saved stars couldn't be read.", kind: :warning, duration: 0s)
    @has_told_of_loss = true
  }

  if Storage.set(:local, "{progress_key}.unread", save) {
    _ = Storage.set(:local, progress_key, json.encode(Progress.read(save) else Progress()))
  }
}

// Each tent has a key of its own, so that no other tab or tent can spoil its moves.
fn moves_key(tent: TentNumber) -> Text { "whine-in-the-tent.moves.{tent}" }

pub fn keep_moves(tent: TentNumber, attempt: Attempt) {
  // If there's no room, the older moves have to go too, since they aren't where the tent was left.
  if not Storage.set(:local, moves_key(tent), text_to_keep(attempt)) { drop_moves(tent) }
}

pub fn kept_attempt(tent: TentNumber, puzzle: Puzzle) -> Attempt {
  if Storage.get(:local, moves_key(tent)) is some(text) {
    if resume(puzzle, text) is some(attempt) { return attempt }
    drop_moves(tent)
  }

  Attempt(puzzle)
}

fn drop_moves(tent: TentNumber) { _ = Storage.set(:local, moves_key(tent), none) }

pub var tonight: TentNumber = tent_for_now()

// The page may be left open past midnight.
task follow_the_date {
  loop {
    await sleep(1m)
    @tonight = tent_for_now()
  }
}

fn tent_for_now() -> TentNumber {
  date = locale.local_date(Clock.now()) else return trail_length + 1
  tent_of_the_night(date) else trail_length + 1
}

// Where to begin, if the address doesn't say. It's chosen once in a visit, so that Back returns
// there even after that tent has been escaped.
pub var first_tent: TentNumber = @progress.suggested_tent(@tonight)
