// What an escape earns, and the stars that the player has so far.
import json
import ./nights
import ./rules/attempt { Attempt }
import ./rules/grades { Grade, TentName }
import ./rules/progress { Progress, is_damaged }
import ./rules/puzzle
import ./rules/trail { TentNumber }
import ./saves

pub live stars_on_trail = saves.read_stars(:medium, it => it.stars_on_trail())

pub fn stars(tent: TentName) -> Int { saves.read_stars(tent.grade, it => it.stars(tent.number)) }

pub fn suggested_tent(tonight: TentNumber) -> TentNumber {
  saves.read_stars(:medium, it => it.suggested_tent(tonight))
}

// Whether the player's latest escape was on time.
pub var was_on_time = false

// Takes an attempt that got out, and was all the player's own.
pub fn record_escape(tent: TentName, own: Attempt) {
  @was_on_time = nights.log_escape(tent.number)
  mend_stars()
  saves.record_stars(tent, puzzle.stars(own.moves(), own.puzzle.par()))
}

task check_stars { mend_stars() }

// A damaged save's good stars are saved by themselves, so that the next visit has nothing to tell.
// The slot wouldn't write those, since they're its value already.
fn mend_stars() {
  for grade in Grade.all {
    key = saves.stars_key(grade)
    save = Storage.get(:local, key) else continue
    if is_damaged(save) and saves.set_aside(:stars, save, saves.unread_stars_key(grade)) {
      _ = Storage.set(:local, key, json.encode(Progress.read(save) else Progress()))
    }
  }
}
