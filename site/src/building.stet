// Builds a tent, a few layouts at a time.
import ./rules/grades { TentName, try_tent }
import ./rules/puzzle { Puzzle }

// How many layouts are tried between pauses, which keep the page responsive.
const layouts_at_a_time = 40

pub fn build(wanted: TentName) -> Puzzle {
  // It's the first layout that suits, so the tent depends on nothing but its number and grade.
  claim any tried: Int {
    try_tent(wanted, tried) == result
      and every earlier in 0..tried { try_tent(wanted, earlier) is none }
  }

  var tried = 0
  loop {
    if try_tent(wanted, tried) is some(puzzle) { return puzzle }
    tried += 1
    if tried % layouts_at_a_time == 0 { await sleep(1ms) }
  }
}
