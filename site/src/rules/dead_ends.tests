import random
import ./layout { Contents, scatter }
import ./tent { camper, tent }
import ./trail { build }

// Lists every position that can be reached alive, and then works back from the door.
pub fn count_dead_ends(start: Tent) -> Int {
  var tents: List<Tent> = [start], sources = Map<Tent, List<Tent>>(), open = List<Tent>(), at = 0
  sources[start] = []
  while at < tents.size {
    from = copy tents[at]
    for to in flights(from) {
      next = whine(from, to)
      if not to.is_inside() {
        open.push(from)
      } else if not next.has_hand_on(to) {
        if not sources.has(next) { tents.push(next) }
        sources.get_or_insert(next, []).push(from)
      }
    }

    at += 1
  }

  var hopeful = Set<Tent>()
  while open.pop() is some(next) {
    if hopeful.add(next) { open.extend(sources[next]) }
  }

  tents.size - hopeful.size
}

test "the first tent forgives any move, and a tent with no escape forgives none" {
  expect is_forgiving(build(1).start)
  expect not is_forgiving(tent([camper("G5", "G4")], "A6"))
}

// Tent 9453 boxes the mosquito in at H6. In tent 19 it can go on flying, but never get out.
test "a tent that has an escape isn't forgiving if a wrong move can spoil it" {
  expect not is_forgiving(build(each(9453, 19)).start)
}

test "a tent is forgiving just when working back from the door reaches every position" {
  set_time_limit(120s)
  var forgiving = 0, spoilable = 0
  for layout in 0..3000 {
    var rng = random.stream(1, layout)
    start = scatter(edit rng, Contents { campers: 3, backpacks: 4 }) else continue
    if shortest_escape(start) is none { continue }
    has_dead_end = count_dead_ends(start) > 0
    expect is_forgiving(start) == not has_dead_end
    if has_dead_end { spoilable += 1 } else { forgiving += 1 }
  }

  expect forgiving >= 5 and spoilable >= 5
}
