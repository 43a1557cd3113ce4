import ./grid { square }
import ./trail { build }
import ./whine { Fate, fate, flights }

test "hints lead out, in the moves that they promise, after any wandering" (choices: List<u8>) {
  set_time_limit(120s)
  var attempt = Attempt(build(11))
  for choice in choices {
    open = flights(attempt.now())
    if not open.is_empty() { expect attempt.fly(open[Int(choice) % open.size]) }
  }

  if hint_for(attempt) is some(:undo(moves)) {
    for _ in 0..moves { attempt.undo() }
  }

  var promised = Set<Int>()
  while hint_for(attempt) is some(:fly(to, total_moves)) {
    expect attempt.fly(to)
    _ = promised.add(total_moves)
  }

  expect fate(attempt.now()) == Fate.free and promised.all(total => total == attempt.moves())
}

test "at a dead end, the hint counts back to the last place with a way out" {
  // In tent 19, there's no way out after the third of these moves, and the last is a swat.
  var attempt = Attempt(build(19)), to_undo = List<Int>()
  for name in "E5 D4 D6 E6 F6 G5".words() {
    expect attempt.fly(square(name))
    to_undo.push(if hint_for(attempt) is some(:undo(moves)) { moves } else { 0 })
  }

  expect to_undo == [0, 0, 1, 2, 3, 4] and fate(attempt.now()) == :swatted
}
