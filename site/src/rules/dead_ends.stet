// Whether a tent can always be escaped, however the mosquito has wandered.
import ./grid { Square }
import ./puzzle { is_under_an_arm, leads_out }
import ./solver { shortest_escape }
import ./tent { Tent }
import ./whine { an_arm_on_the_mosquito_is_a_swat, can_fly, fate, flights, whine }

pub spec fn has_no_dead_end(start: Tent) -> Bool {
  every route: List<Square> { not strands(start, route) }
}

// Whether each of these flights is allowed, and they leave the mosquito alive with no way out.
spec fn strands(tent: Tent, route: [Square]) -> Bool {
  next = route.first() else return fate(tent) == :trapped and not has_way_out(tent)
  can_fly(tent, next) and strands(whine(tent, next), route[1..])
}

// Unlike a List, a Route has no limit on its length, so a proof can always add a move to one.
spec data Route { squares: List<Square> }

spec fn has_way_out(tent: Tent) -> Bool {
  any route: Route { leads_out(tent, route.squares) }
}

// Visits every position that the mosquito can get to alive. Most are one move from a position that
// has already been cleared, so few need a search of their own.
pub fn is_forgiving(start: Tent) -> Bool {
  proved require not is_under_an_arm(start)
  claim if result { has_no_dead_end(start) }

  var waiting: List<Tent> = [start], cleared = Set<Tent>()
  while waiting.pop() is some(tent) {
    invariant cleared.has(start) or waiting.has(start)
    invariant every it in waiting { not is_under_an_arm(it) }
    invariant is_closed(cleared, waiting)

    if cleared.has(tent) { continue }
    onward = safe_moves(tent)
    if onward.first_where(next => cleared.has(next)) is some(next) {
      proof way_out_through(tent, next.mosquito)
    } else {
      escape = shortest_escape(tent) else return false
      proof is_a_way_out(tent, Route { squares: escape })
    }

    _ = cleared.add(tent)
    waiting.append(onward)
  }

  prove every route: List<Square> { not strands(start, route) } by {
    never_strands(cleared, start, route)
  }

  true
}

// The tent after each whine that the mosquito can make inside, and live.
fn safe_moves(tent: Tent) -> List<Tent> {
  claim every next in result {
    can_fly(tent, next.mosquito)
      and next == whine(tent, next.mosquito)
      and not is_under_an_arm(next)
  }

  claim every to: Square {
    if can_fly(tent, to) and fate(whine(tent, to)) == :trapped { result.has(whine(tent, to)) }
  }

  prove every to in flights(tent) {
    is_under_an_arm(whine(tent, to)) == (fate(whine(tent, to)) == :swatted)
  } by {
    an_arm_on_the_mosquito_is_a_swat(tent, to)
  }

  flights(tent).map(to => whine(tent, to)).filter(next => fate(next) == :trapped)
}

// Each cleared position has a way out, and each safe move from it is cleared or waiting to be.
spec fn is_closed(cleared: Set<Tent>, waiting: [Tent]) -> Bool {
  every tent in cleared {
    has_way_out(tent) and every to: Square {
      next = whine(tent, to)
      if can_fly(tent, to) and fate(next) == :trapped { cleared.has(next) or waiting.has(next) }
    }
  }
}

proof fn way_out_through(tent: Tent, to: Square) {
  require not is_under_an_arm(tent) and can_fly(tent, to) and has_way_out(whine(tent, to))
  claim has_way_out(tent)

  prove every route: Route {
    if leads_out(whine(tent, to), route.squares) { has_way_out(tent) }
  } by {
    is_a_way_out(tent, Route { squares: [to] + route.squares })
  }
}

proof fn is_a_way_out(tent: Tent, route: Route) {
  require leads_out(tent, route.squares)
  claim has_way_out(tent)
}

proof fn never_strands(cleared: Set<Tent>, tent: Tent, route: [Square]) {
  require is_closed(cleared, []) and (cleared.has(tent) or fate(tent) != :trapped)
  claim not strands(tent, route)
  decreases route.size

  if route.size > 0 and can_fly(tent, route[0]) {
    never_strands(cleared, whine(tent, route[0]), route[1..])
  }
}
