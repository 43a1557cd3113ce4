// Each tent's unfinished moves, which are kept through reloads and visits to other tents.
import ./rules/attempt { Attempt }
import ./rules/grades { TentName }
import ./rules/kept { resume, text_to_keep }
import ./rules/puzzle { Puzzle }
import ./saves

pub fn keep(tent: TentName, attempt: Attempt) {
  // If there's no room, the older moves have to go too, since they aren't where the tent was left.
  if not Storage.set(:local, saves.moves_key(tent), text_to_keep(attempt)) { forget(tent) }
}

pub fn attempt_at(tent: TentName, puzzle: Puzzle) -> Attempt {
  if Storage.get(:local, saves.moves_key(tent)) is some(text) {
    if resume(puzzle, text) is some(attempt) { return attempt }
    forget(tent)
  }

  Attempt(puzzle)
}

fn forget(tent: TentName) { _ = Storage.set(:local, saves.moves_key(tent), none) }
