import ./attempt { Attempt }
import ./grid { Square }
import ./solver { shortest_escape }

pub type Hint =
  // The next move of a shortest escape from here, and what the score would be at the end of it.
  | fly(to: Square, total_moves: Int)
  // There's no escape from here, until this many moves are taken back.
  | undo(moves: Int)

// Returns none once the mosquito is out.
pub fn hint_for(attempt: Attempt) -> Hint? {
  for moves, tent in reverse attempt.tents {
    escape = shortest_escape(tent) else continue
    if moves < attempt.moves() { return :undo(attempt.moves() - moves) }
    return :fly(try escape.first(), moves + escape.size)
  }

  panic("every puzzle has an escape from its start")
}
