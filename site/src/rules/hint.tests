import ./trail { build }
import ./whine { Fate, fate, flights }

test "hints lead out, in the moves that they promise, after any wandering" (choices: List<u8>) {
  set_time_limit(120s)
  var attempt = Attempt(build(11))
  for choice in choices {
    open = flights(attempt.now())
    if not open.is_empty() { expect attempt.fly(open[Int(choice) % open.size]) }
  }

  if hint_for(attempt) is some(:undo(moves)) {
    for _ in 0..moves { attempt.undo() }
  }

  var promised = Set<Int>()
  while hint_for(attempt) is some(:fly(to, total_moves)) {
    expect attempt.fly(to)
    _ = promised.add(total_moves)
  }

  expect fate(attempt.now()) == Fate.free and promised.all(total => total == attempt.moves())
}
