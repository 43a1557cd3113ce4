// What the page remembers about the person who's playing.
import json
import ./nights
import ./rules/attempt { Attempt }
import ./rules/grades { Grade, TentName, in_grade }
import ./rules/kept { resume, text_to_keep }
import ./rules/progress { Progress, is_damaged }
import ./rules/puzzle { Puzzle, Stars }
import ./rules/trail { TentNumber }
import ./saves

pub live stars_on_trail = saves.read_stars(:medium, it => it.stars_on_trail())

pub fn stars(tent: TentName) -> Int { saves.read_stars(tent.grade, it => it.stars(tent.number)) }

pub fn record(tent: TentName, earned: Stars) {
  mend_stars()
  saves.record_stars(tent, earned)
}

task check_stars { mend_stars() }

// A damaged save's good stars are saved by themselves, so that the next visit has nothing to tell.
// The slot wouldn't write those, since they're its value already.
fn mend_stars() {
  for grade in Grade.all {
    key = saves.stars_key(grade)
    save = Storage.get(:local, key) else continue
    if is_damaged(save) and saves.set_aside(:stars, save, saves.unread_stars_key(grade)) {
      _ = Storage.set(:local, key, json.encode(Progress.read(save) else Progress()))
    }
  }
}

pub fn keep_moves(tent: TentName, attempt: Attempt) {
  // If there's no room, the older moves have to go too, since they aren't where the tent was left.
  if not Storage.set(:local, saves.moves_key(tent), text_to_keep(attempt)) { drop_moves(tent) }
}

pub fn kept_attempt(tent: TentName, puzzle: Puzzle) -> Attempt {
  if Storage.get(:local, saves.moves_key(tent)) is some(text) {
    if resume(puzzle, text) is some(attempt) { return attempt }
    drop_moves(tent)
  }

  Attempt(puzzle)
}

fn drop_moves(tent: TentName) { _ = Storage.set(:local, saves.moves_key(tent), none) }

// A number's tent, in the grade that was last chosen on the switch.
pub fn in_chosen_grade(number: TentNumber) -> TentName { in_grade(number, saves.chosen_grade) }

// Where to begin, if the address doesn't say. It's chosen once in a visit, so that Back returns
// there even after that tent has been escaped.
pub var first_tent =
  in_chosen_grade(saves.read_stars(:medium, it => it.suggested_tent(nights.tonight)))
