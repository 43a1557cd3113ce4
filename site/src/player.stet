// What the page remembers about the person who's playing.
import json
import storage
import widgets/toasts
import ./nights
import ./rules/attempt { Attempt }
import ./rules/grades { Grade, TentName, in_grade }
import ./rules/kept { resume, text_to_keep }
import ./rules/progress { Progress, is_damaged }
import ./rules/puzzle { Puzzle, Stars }
import ./rules/trail { TentNumber }

// Medium and the trail keep the save from before there were grades. The others have their own,
// since a tab that's still running the older page would drop whatever was added to that one.
const medium_key = "whine-in-the-tent.progress"
const easy_key = "whine-in-the-tent.progress.easy"
const hard_key = "whine-in-the-tent.progress.hard"

live easy = storage.slot(easy_key, Progress(), from_text: Progress.read)
live medium = storage.slot(medium_key, Progress(), from_text: Progress.read)
live hard = storage.slot(hard_key, Progress(), from_text: Progress.read)

pub live stars_on_trail = @medium.value.stars_on_trail()

pub fn stars(tent: TentName) -> Int {
  match tent.grade {
    :easy => @easy.value.stars(tent.number)
    :medium => @medium.value.stars(tent.number)
    :hard => @hard.value.stars(tent.number)
  }
}

pub fn record(tent: TentName, earned: Stars) {
  mend_stars()
  match tent.grade {
    :easy => @easy.change(it => it.record(tent.number, earned))
    :medium => @medium.change(it => it.record(tent.number, earned))
    :hard => @hard.change(it => it.record(tent.number, earned))
  }
}

task check_stars { mend_stars() }

fn mend_stars() {
  for key in [easy_key, medium_key, hard_key] { mend_save(key) }
}

var has_told_of_loss = false

// Tells of a damaged save, sets its text aside, and saves the good stars by themselves, so that the
// next visit has nothing to tell. The slot wouldn't write those, since they're its value already.
fn mend_save(key: Str) {
  save = Storage.get(:local, key) else return
  if not is_damaged(save) { return }
  if not @has_told_of_loss {
    toasts.show("Some saved stars couldn't be read.", kind: :warning, duration: 0s)
    @has_told_of_loss = true
  }

  if Storage.set(:local, "{key}.unread", save) {
    _ = Storage.set(:local, key, json.encode(Progress.read(save) else Progress()))
  }
}

// Each tent has a key of its own, so that no other tab or tent can spoil its moves.
fn moves_key(tent: TentName) -> Text {
  key = "whine-in-the-tent.moves.{tent.number}"
  if tent.grade == :medium { key } else { "{key}.{tent.grade.name}" }
}

pub fn keep_moves(tent: TentName, attempt: Attempt) {
  // If there's no room, the older moves have to go too, since they aren't where the tent was left.
  if not Storage.set(:local, moves_key(tent), text_to_keep(attempt)) { drop_moves(tent) }
}

pub fn kept_attempt(tent: TentName, puzzle: Puzzle) -> Attempt {
  if Storage.get(:local, moves_key(tent)) is some(text) {
    if resume(puzzle, text) is some(attempt) { return attempt }
    drop_moves(tent)
  }

  Attempt(puzzle)
}

fn drop_moves(tent: TentName) { _ = Storage.set(:local, moves_key(tent), none) }

live saved_grade = storage.slot("whine-in-the-tent.grade", Grade.medium)

pub live chosen_grade = @saved_grade.value

pub fn choose_grade(grade: Grade) { @saved_grade.set(grade) }

// A number's tent, in the grade that was last chosen on the switch.
pub fn in_chosen_grade(number: TentNumber) -> TentName { in_grade(number, @chosen_grade) }

// Where to begin, if the address doesn't say. It's chosen once in a visit, so that Back returns
// there even after that tent has been escaped.
pub var first_tent = in_chosen_grade(@medium.value.suggested_tent(nights.tonight))
