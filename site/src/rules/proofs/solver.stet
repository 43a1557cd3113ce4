// Why the search finds a shortest escape: it goes breadth first, and skips only the tents that it
// has already reached in as few moves.
part of solver

// What's true whenever the search has explored the visits before `at`.
spec fn has_searched(start: Tent, visits: [Visit], seen: Set<Int>, at: Int) -> Bool {
  0 <= at <= visits.size
    and is_tree_from(start, visits)
    and are_all_inside(start, visits)
    and is_breadth_first(visits, at)
    and are_all_visited(seen, visits)
    and every done in 0..at { is_explored(visits, visits[done]) }
}

// The first visit is the start, and each other is one safe move on from an earlier one.
spec fn is_tree_from(start: Tent, visits: [Visit]) -> Bool {
  visits.size > 0
    and visits[0] == Visit { tent: start, previous: none, moves: 0 }
    and every at in 1..visits.size {
      visits[at].previous is some(previous)
        and previous < at
        and is_safe_move(visits[previous].tent, visits[at].tent)
        and visits[at].moves == visits[previous].moves + 1
    }
}

spec fn is_safe_move(before: Tent, after: Tent) -> Bool {
  can_fly(before, after.mosquito)
    and after == whine(before, after.mosquito)
    and not is_under_an_arm(after)
}

spec fn are_all_inside(start: Tent, visits: [Visit]) -> Bool {
  every visit in visits {
    visit.tent.mosquito.is_inside() and visit.tent.has_layout_of(start)
  }
}

// The visits are in order of moves, and none is more than one move further than the one at `at`.
spec fn is_breadth_first(visits: [Visit], at: Int) -> Bool {
  every later in 0..visits.size {
    (every earlier in 0..later { visits[earlier].moves <= visits[later].moves })
      and if 0 <= at < visits.size { visits[later].moves <= visits[at].moves + 1 }
  }
}

spec fn are_all_visited(seen: Set<Int>, visits: [Visit]) -> Bool {
  every number: Int {
    if seen.has(number) {
      any visit in visits { digits(visit.tent, visit.tent.campers.size) == number }
    }
  }
}

// Whether a flight from a visit ends in a swat, or in a tent that's been reached as quickly.
spec fn is_tried(visits: [Visit], from: Visit, to: Square) -> Bool {
  fate(whine(from.tent, to)) == :swatted or any visit in visits {
    visit.tent == whine(from.tent, to) and visit.moves <= from.moves + 1
  }
}

spec fn is_explored(visits: [Visit], from: Visit) -> Bool {
  every to: Square {
    if can_fly(from.tent, to) { is_tried(visits, from, to) }
  }
}

// If each visit of under `depth` moves has been explored, no escape takes `depth` moves or fewer.
proof fn none_is_missed(visits: [Visit], depth: Int, from: Visit, route: [Square]) {
  require every visit in visits { visit.tent.mosquito.is_inside() }
  require every visit in visits { visit.moves >= depth or is_explored(visits, visit) }
  require visits.has(from)
  claim if leads_out(from.tent, route) { from.moves + route.size > depth }
  decreases route.size

  if route.size > 0 and from.moves < depth and can_fly(from.tent, route[0]) {
    if visits.first_where(
      it => it.tent == whine(from.tent, route[0]) and it.moves <= from.moves + 1
    ) is some(next) {
      none_is_missed(visits, depth, next, route[1..])
    }
  }
}

proof fn none_is_shorter(start: Tent, visits: [Visit], depth: Int) {
  require is_tree_from(start, visits) and are_all_inside(start, visits)
  require every visit in visits { visit.moves >= depth or is_explored(visits, visit) }
  claim takes_more_than(start, depth)

  prove every route: List<Square> {
    if leads_out(start, route) { route.size > depth }
  } by {
    none_is_missed(visits, depth, visits[0], route)
  }
}

// The fingerprint of a tent's first `count` campers, with no limit on its size.
spec fn digits(tent: Tent, count: Int) -> Int {
  if count <= 0 or count > tent.campers.size {
    return tent.zipper.pull * square_count + position(tent.mosquito)
  }

  camper = tent.campers[count - 1]
  (digits(tent, count - 1) * square_count + position(camper.arm.hand)) * 2 + Int(camper.is_lit)
}

proof fn digits_differ(a: Tent, b: Tent, count: Int) {
  require a.has_layout_of(b) and 0 <= count <= a.campers.size
  require digits(a, count) == digits(b, count)
  claim a.zipper == b.zipper and a.mosquito == b.mosquito
  claim every who in 0..count { a.campers[who] == b.campers[who] }

  if count > 0 { digits_differ(a, b, count - 1) }
}

// So the search never takes a new tent for one that it has seen.
proof fn seen_means_visited(start: Tent, visits: [Visit], seen: Set<Int>, tent: Tent) {
  require are_all_inside(start, visits)
    and are_all_visited(seen, visits)
    and tent.has_layout_of(start)
  claim if seen.has(digits(tent, tent.campers.size)) {
    any visit in visits { visit.tent == tent }
  }

  count = tent.campers.size
  if visits.first_where(it => digits(it.tent, count) == digits(tent, count)) is some(twin) {
    digits_differ(twin.tent, tent, count)
  }
}
