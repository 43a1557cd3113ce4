// The tent that's being played.
import ./rules/attempt { Attempt }
import ./rules/builder { try_layout }
import ./rules/puzzle { Puzzle }
import ./rules/trail { TentNumber, recipe_for }

pub var number: TentNumber = 1

// This is none while the tent is being built.
pub var attempt: Attempt? = none

pub action open(wanted: TentNumber) {
  restart if running

  @number = wanted
  @attempt = none
  @attempt = Attempt(await build(wanted))
}

// How many layouts are tried between pauses, which keep the page responsive.
const layouts_at_a_time = 40

fn build(wanted: TentNumber) -> Puzzle {
  recipe = recipe_for(wanted)
  var tried = 0
  loop {
    if try_layout(recipe, wanted, tried) is some(puzzle) { return puzzle }
    tried += 1
    if tried % layouts_at_a_time == 0 { await sleep(1ms) }
  }
}
