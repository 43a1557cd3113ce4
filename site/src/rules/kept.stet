// An unfinished attempt, as it's kept between visits. Only its flights are kept, and they're flown
// again by the rules, so no text can put the mosquito anywhere that it couldn't have got to.
import json { Json }
import ./attempt { Attempt }
import ./grid { Square }
import ./puzzle { Puzzle }
import ./whine { fate }

data Kept { flights: List<Square> }
Kept is Json { is_saved = true }

// Returns none if the tent should next open fresh.
pub fn text_to_keep(attempt: Attempt) -> Text? {
  claim (result is none) == (attempt.moves() == 0 or fate(attempt.now()) == :free)

  if attempt.moves() == 0 or fate(attempt.now()) == :free { return none }
  json.encode(Kept { flights: attempt.route() })
}

// Returns none if the text is unreadable, or isn't an unfinished attempt at this puzzle.
pub fn resume(puzzle: Puzzle, text: Str) -> Attempt? {
  // It has all of the kept moves, and never comes back escaped.
  claim if result is some(attempt) {
    attempt.puzzle == puzzle
      and json.try_decode<Kept>(text)?.flights == attempt.route()
      and fate(attempt.now()) != :free
  }

  attempt = try fly_again(puzzle, (try json.try_decode<Kept>(text)).flights)
  if fate(attempt.now()) == :free { none } else { attempt }
}

fn fly_again(puzzle: Puzzle, flights: [Square]) -> Attempt? {
  claim if result is some(attempt) { attempt.puzzle == puzzle and attempt.route() == flights }
  claim every left: Attempt {
    if left.puzzle == puzzle and left.route() == flights { result == left }
  }

  var attempt = Attempt(puzzle)
  for at, to in flights {
    invariant attempt.puzzle == puzzle and attempt.route() == flights[..at]
    invariant every left: Attempt {
      if left.puzzle == puzzle and left.route() == flights { attempt.tents == left.tents[..at + 1] }
    }

    if not attempt.fly(to) { return none }
  }

  attempt
}

// Whatever is kept comes back exactly, with every position that Undo could return to.
pub proof fn an_attempt_comes_back_as_it_was_left(left: Attempt) {
  claim if text_to_keep(left) is some(text) { resume(left.puzzle, text) == left }
}
