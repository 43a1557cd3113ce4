import ./attempt { Attempt, every_hit_is_a_swat }
import ./grid { Square }
import ./puzzle { leads_out, takes_more_than }
import ./solver { shortest_escape }
import ./tent { Tent }

pub type Hint =
  // The next move of a shortest escape from here, and what the score would be at the end of it.
  | fly(to: Square, total_moves: Int)
  // There's no escape from here, until this many moves are taken back.
  | undo(moves: Int)

// Returns none once the mosquito is out.
pub fn hint_for(attempt: Attempt) -> Hint? {
  claim (result is none) == not attempt.now().mosquito.is_inside()
  claim if result is some(:fly(to, total_moves)) {
    begins_shortest_escape(attempt.now(), to, total_moves - attempt.moves())
  }

  // Taking back that many moves is enough, and taking back fewer isn't.
  claim if result is some(:undo(count)) {
    1 <= count <= attempt.moves()
      and has_way_out(attempt.tents[attempt.moves() - count])
      and every fewer in 0..count { not has_way_out(attempt.tents[attempt.moves() - fewer]) }
  }

  // The escape is empty just if the mosquito is out already.
  proof every_hit_is_a_swat(attempt, attempt.moves())
  prove leads_out(attempt.now(), []) == not attempt.now().mosquito.is_inside()
  for moves, tent in reverse attempt.tents {
    escape = shortest_escape(tent) else continue
    if moves < attempt.moves() { return :undo(attempt.moves() - moves) }
    return :fly(try escape.first(), moves + escape.size)
  }

  panic("every puzzle has an escape from its start")
}

spec fn has_way_out(tent: Tent) -> Bool {
  any route: List<Square> { leads_out(tent, route) }
}

spec fn begins_shortest_escape(tent: Tent, to: Square, length: Int) -> Bool {
  takes_more_than(tent, length - 1) and any route: List<Square> {
    leads_out(tent, route) and route.size == length and route.first() == to
  }
}
