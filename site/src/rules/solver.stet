// Searches for the shortest way out of a tent.
import ./grid { Square, columns, rows }
import ./tent { Tent }
import ./whine { fate, flights, whine }

// A tent that the search has reached, and the move that led there from an earlier one.
type Visit { tent: Tent, previous: Size?, moves: Int }

// Returns the squares of a shortest escape, or none if there's no escape within `max_moves`.
pub fn shortest_escape(start: Tent, max_moves: Int = Int.max_value()) -> List<Square>? {
  if fate(start) == :free { return [] }

  var visits: List<Visit> = [Visit { tent: start, previous: none, moves: 0 }]
  var seen = Set.of([fingerprint(start)])
  var at = 0
  while at < visits.size and visits[at].moves < max_moves {
    for square in flights(visits[at].tent) {
      if not square.is_inside() { return route_to(visits, at) + [square] }
      tent = whine(visits[at].tent, square)
      if fate(tent) == :swatted or not seen.add(fingerprint(tent)) { continue }
      visits.push(Visit { tent, previous: at, moves: visits[at].moves + 1 })
    }

    at += 1
  }

  none
}

fn route_to(visits: [Visit], last: Size) -> List<Square> {
  var route = List<Square>(), at = last
  while visits[at].previous is some(previous) {
    route.push(visits[at].tent.mosquito)
    at = previous
  }

  route.reversed()
}

// One number for everything that a move can change. It has room for seven campers.
fn fingerprint(tent: Tent) -> Int {
  var number = tent.zipper.pull * square_count + position(tent.mosquito)
  for camper in tent.campers {
    number = (number * square_count + position(camper.arm.hand)) * 2 + Int(camper.is_lit)
  }

  number
}

const square_count = columns * (rows + 1)

fn position(square: Square) -> Int { (square.row + 1) * columns + square.column }
