// Builds tents to order, by trying layouts until one has an escape of the right kind.
import random
import ./layout { Contents, scatter }
import ./puzzle { Puzzle }
import ./solver { shortest_escape }
import ./swings { Swing, swings }
import ./whine { whine }

pub data Recipe { contents: Contents, fewest_moves: Int, most_moves: Int, trick: Trick = :anything }

pub fn Recipe.new(
  fewest_moves: Int,
  most_moves: Int,
  contents: Contents,
  trick: Trick = :anything,
) -> Recipe {
  Recipe { contents, fewest_moves, most_moves, trick }
}

// What the escape has to do. Without a trick, it's often just a stroll along the door.
pub type Trick =
  | anything
  // It flies away from the door at some point.
  | detour
  // It whines within someone's reach, with another camper in their way.
  | shield

// Tries one of a seed's layouts, which are numbered from 0. Each always gives the same answer.
pub fn try_layout(recipe: Recipe, seed: Int, layout_number: Int) -> Puzzle? {
  claim if result is some(puzzle) {
    recipe.fewest_moves <= puzzle.escape.size <= recipe.most_moves
  }

  var rng = random.stream(seed, layout_number)
  tent = try scatter(edit rng, recipe.contents)
  escape = try shortest_escape(tent, max_moves: recipe.most_moves)
  if not (recipe.fewest_moves <= escape.size <= recipe.most_moves) { return none }

  puzzle = try Puzzle.of(tent, escape)
  all = swings_on_the_way_out(puzzle)
  has_bystander = Set.of(all.map(swing => swing.who)).size < tent.campers.size
  has_trick = match recipe.trick {
    :anything => true
    :detour => turns_away_from_door(puzzle)
    :shield => all.any(swing => swing.is_shielded)
  }

  if has_trick and not has_bystander { puzzle } else { none }
}

fn turns_away_from_door(puzzle: Puzzle) -> Bool {
  for at in 1..puzzle.escape.size {
    if puzzle.escape[at].row > puzzle.escape[at - 1].row { return true }
  }

  false
}

fn swings_on_the_way_out(puzzle: Puzzle) -> List<Swing> {
  var tent = copy puzzle.start, all = List<Swing>()
  for square in puzzle.escape.filter(square => square.is_inside()) {
    all.append(swings(tent, square))
    tent = whine(tent, square)
  }

  all
}
