// Searches for the shortest way out of a tent.
import ./grid { Square, columns, rows }
import ./puzzle { is_under_an_arm, leads_out, takes_more_than }
import ./tent { Tent }
import ./whine { an_arm_on_the_mosquito_is_a_swat, can_fly, fate, flights, whine }

part proofs/solver

// A tent that the search has reached, and the move that led there from an earlier one.
type Visit { tent: Tent, previous: Size?, moves: Int }

// Returns the squares of a shortest escape, or none if there's no escape within `max_moves`.
pub fn shortest_escape(start: Tent, max_moves: Int = Int.max_value()) -> List<Square>? {
  claim if result is some(route) {
    takes_more_than(start, route.size - 1) and (is_under_an_arm(start) or leads_out(start, route))
  } else {
    takes_more_than(start, max_moves)
  }

  claim if fate(start) == :swatted { result is none }

  if fate(start) == :free { return [] }

  var visits: List<Visit> = [Visit { tent: start, previous: none, moves: 0 }]
  var seen = Set.of([fingerprint(start)])
  var at = 0
  while at < visits.size and visits[at].moves < max_moves {
    invariant has_searched(start, visits, seen, at)
    invariant if fate(start) == :swatted { visits.size == 1 }

    spec from = visits[at]
    squares = flights(visits[at].tent)
    for tried, square in squares {
      invariant has_searched(start, visits, seen, at) and at < visits.size and visits[at] == from
      invariant every earlier in 0..tried { is_tried(visits, from, squares[earlier]) }

      prove can_fly(from.tent, square)
      proof an_arm_on_the_mosquito_is_a_swat(from.tent, square)
      if not square.is_inside() {
        // Every visit of fewer moves has been explored, and none had a way out.
        proof none_is_shorter(start, visits, from.moves)
        prove leads_out(whine(from.tent, square), [])
        prove is_under_an_arm(start) or leads_out(from.tent, [square])
        return route_to(visits, at) + [square]
      }

      tent = whine(visits[at].tent, square)
      proof seen_means_visited(start, visits, seen, tent)
      if fate(tent) == :swatted or not seen.add(fingerprint(tent)) { continue }
      visits.push(Visit { tent, previous: at, moves: visits[at].moves + 1 })
    }

    at += 1
  }

  proof none_is_shorter(start, visits, max_moves)
  none
}

fn route_to(visits: [Visit], last: Size) -> List<Square> {
  proved require last < visits.size and is_tree_from(visits[0].tent, visits)
  claim result.size == visits[last].moves
  claim every rest: List<Square> {
    if leads_out(visits[last].tent, rest) {
      is_under_an_arm(visits[0].tent) or leads_out(visits[0].tent, result + rest)
    }
  }

  var route = List<Square>(), at = last
  while visits[at].previous is some(previous) {
    invariant at < visits.size and route.size + visits[at].moves == visits[last].moves
    invariant every rest: List<Square> {
      if leads_out(visits[last].tent, rest) {
        is_under_an_arm(visits[at].tent) or leads_out(visits[at].tent, route.reversed() + rest)
      }
    }

    route.push(visits[at].tent.mosquito)
    at = previous
  }

  route.reversed()
}

// One number for everything that a move can change. It has room for seven campers.
fn fingerprint(tent: Tent) -> Int {
  claim result == digits(tent, tent.campers.size)

  var number = tent.zipper.pull * square_count + position(tent.mosquito)
  for camper in tent.campers {
    number = (number * square_count + position(camper.arm.hand)) * 2 + Int(camper.is_lit)
  }

  number
}

const square_count = columns * (rows + 1)

fn position(square: Square) -> Int { (square.row + 1) * columns + square.column }
