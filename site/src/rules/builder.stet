// Builds tents to order, by trying layouts until one has an escape of the right kind.
import random
import ./layout { Contents, scatter }
import ./puzzle { Puzzle }
import ./solver { shortest_escape }
import ./swings { Swing, swings }
import ./whine { whine }

pub data Recipe {
  contents: Contents,
  fewest_moves: Int,
  most_moves: Int,
  // Whether the escape has to whine within someone's reach, with another camper in their way.
  needs_shield: Bool = false,
}

// Tries one layout. The same seed and attempt always give the same answer.
pub fn try_layout(recipe: Recipe, seed: Int, attempt: Int) -> Puzzle? {
  claim if result is some(puzzle) {
    recipe.fewest_moves <= puzzle.escape.size <= recipe.most_moves
  }

  var rng = random.stream(seed, attempt)
  tent = try scatter(edit rng, recipe.contents)
  escape = try shortest_escape(tent, max_moves: recipe.most_moves)
  if not (recipe.fewest_moves <= escape.size <= recipe.most_moves) { return none }

  puzzle = try Puzzle.of(tent, escape)
  all = swings_on_the_way_out(puzzle)
  has_bystander = Set.of(all.map(swing => swing.who)).size < tent.campers.size
  lacks_shield = recipe.needs_shield and not all.any(swing => swing.is_shielded)
  if has_bystander or lacks_shield { none } else { puzzle }
}

fn swings_on_the_way_out(puzzle: Puzzle) -> List<Swing> {
  var tent = copy puzzle.start, all = List<Swing>()
  for square in puzzle.escape.filter(square => square.is_inside()) {
    all.append(swings(tent, square))
    tent = whine(tent, square)
  }

  all
}
