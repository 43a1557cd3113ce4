// Each number after the trail has three tents. A number and a grade together name one of them.
import json { Json }
import ./builder { Recipe, try_layout }
import ./dead_ends { has_no_dead_end, is_forgiving }
import ./layout { Contents }
import ./puzzle { Puzzle }
import ./relay { every_escape_takes_two, is_relay }
import ./trail { TentNumber, last_number, recipe, recipe_for, trail_length }

pub table Grade | title: Str {
  easy          | "Easy"
  medium        | "Medium"
  hard          | "Hard"
}

pub Grade is Json

// Medium is what a number meant before there were grades, so the trail's tents are filed under it.
pub data TentName { number: TentNumber, grade: Grade = :medium }
  where number > trail_length or grade == :medium

pub fn has_grades(number: TentNumber) -> Bool { number > trail_length }

// That grade of a number's tent, or its only tent if it's on the trail.
pub fn in_grade(number: TentNumber, grade: Grade) -> TentName {
  claim result.number == number and (result.grade == grade or number <= trail_length)

  TentName { number, grade: if has_grades(number) { grade } else { :medium } }
}

// Tries one layout. The same name and attempt always give the same answer.
pub fn try_tent(name: TentName, attempt: Int) -> Puzzle? {
  claim if name.grade == :medium {
    result == try_layout(recipe_for(name.number), name.number, attempt)
  }

  claim if name.grade == :easy and result is some(puzzle) {
    1 <= puzzle.start.campers.size <= 2
      and 4 <= puzzle.escape.size <= 5
      and has_no_dead_end(puzzle.start)
  }

  claim if name.grade == :hard and result is some(puzzle) {
    3 <= puzzle.start.campers.size <= 4
      and 10 <= puzzle.escape.size <= 14
      and every_escape_takes_two(puzzle.start)
  }

  // Each grade has seeds of its own, so that a number's three tents don't look alike.
  number = name.number
  puzzle = try match name.grade {
    :medium => try_layout(recipe_for(number), number, attempt)
    :easy => try_layout(easy_recipes[number % easy_recipes.size], -number, attempt)
    :hard => try_layout(hard_recipes[number % hard_recipes.size], last_number + number, attempt)
  }

  if is_up_to(name.grade, puzzle) { puzzle } else { none }
}

// The recipes only aim at a grade. This decides.
fn is_up_to(grade: Grade, puzzle: Puzzle) -> Bool {
  (campers, moves) = (puzzle.start.campers.size, puzzle.escape.size)
  match grade {
    :easy => 1 <= campers <= 2 and 4 <= moves <= 5 and is_forgiving(puzzle.start)
    :medium => true
    :hard => 3 <= campers <= 4 and 10 <= moves <= 14 and is_relay(puzzle.start)
  }
}

const easy_recipes: List<Recipe> = [
  recipe(4, 5, Contents { campers: 1, backpacks: 2 }, trick: :detour),
  recipe(4, 5, Contents { campers: 2, backpacks: 1 }),
  recipe(4, 5, Contents { campers: 2, flashlights: 1, backpacks: 1 }),
  recipe(4, 5, Contents { campers: 2, backpacks: 2 }, trick: :detour),
]

// Each of these suits at least one layout in about 3,000. Backpacks make that rarer, and so does a
// fourth camper, which is why the fullest tent has none.
const hard_recipes: List<Recipe> = [
  recipe(10, 14, Contents { campers: 3, needs_relay: true }),
  recipe(10, 14, Contents { campers: 3, flashlights: 2, backpacks: 1, needs_relay: true }),
  recipe(10, 14, Contents { campers: 3, flashlights: 1, needs_relay: true }),
  recipe(10, 14, Contents { campers: 4, flashlights: 2, needs_relay: true }),
  recipe(10, 14, Contents { campers: 3, flashlights: 2, backpacks: 2, needs_relay: true }),
]
