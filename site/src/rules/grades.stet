// Each number after the trail has three tents. A number and a grade together name one of them.
import json { Json }
import ./builder { Recipe, try_layout }
import ./dead_ends { has_no_dead_end, is_forgiving }
import ./layout { Contents }
import ./puzzle { Puzzle }
import ./relay { every_escape_takes_two, is_relay }
import ./trail { TentNumber, last_number, trail_length, trail_recipes }

pub table Grade | title: Str {
  easy          | "Easy"
  medium        | "Medium"
  hard          | "Hard"
}

pub Grade is Json

// Medium is what a number meant before there were grades, so the trail's tents are filed under it.
pub data TentName { number: TentNumber, grade: Grade = :medium }
  where number > trail_length or grade == :medium

pub fn has_grades(number: TentNumber) -> Bool { number > trail_length }

// That grade of a number's tent, or its only tent if it's on the trail.
pub fn in_grade(number: TentNumber, grade: Grade) -> TentName {
  claim result.number == number and (result.grade == grade or number <= trail_length)

  TentName { number, grade: if has_grades(number) { grade } else { :medium } }
}

// Tries one of a tent's layouts, which are numbered from 0. Each always gives the same answer.
pub fn try_tent(name: TentName, layout_number: Int) -> Puzzle? {
  claim if name.grade == :medium {
    result == try_layout(medium_recipe(name.number), name.number, layout_number)
  }

  claim if name.grade == :easy and result is some(puzzle) {
    1 <= puzzle.start.campers.size <= 2
      and 4 <= puzzle.escape.size <= 5
      and has_no_dead_end(puzzle.start)
  }

  claim if name.grade == :hard and result is some(puzzle) {
    3 <= puzzle.start.campers.size <= 4
      and 10 <= puzzle.escape.size <= 14
      and every_escape_takes_two(puzzle.start)
  }

  // Each grade has seeds of its own, so that a number's three tents don't look alike.
  number = name.number
  puzzle = try match name.grade {
    :medium => try_layout(medium_recipe(number), number, layout_number)
    :easy => try_layout(easy_recipes[number % easy_recipes.size], -number, layout_number)
    :hard =>
      try_layout(hard_recipes[number % hard_recipes.size], last_number + number, layout_number)
  }

  if is_up_to(name.grade, puzzle) { puzzle } else { none }
}

// The recipes only aim at a grade. This decides.
fn is_up_to(grade: Grade, puzzle: Puzzle) -> Bool {
  (campers, moves) = (puzzle.start.campers.size, puzzle.escape.size)
  match grade {
    :easy => 1 <= campers <= 2 and 4 <= moves <= 5 and is_forgiving(puzzle.start)
    :medium => true
    :hard => 3 <= campers <= 4 and 10 <= moves <= 14 and is_relay(puzzle.start)
  }
}

pub fn medium_recipe(number: TentNumber) -> Recipe {
  trail_recipes.get(number - 1) else medium_recipes[number % medium_recipes.size]
}

const easy_recipes: List<Recipe> = [
  Recipe(4, 5, Contents { campers: 1, backpacks: 2 }, trick: :detour),
  Recipe(4, 5, Contents { campers: 2, backpacks: 1 }),
  Recipe(4, 5, Contents { campers: 2, flashlights: 1, backpacks: 1 }),
  Recipe(4, 5, Contents { campers: 2, backpacks: 2 }, trick: :detour),
]

// Each of these suits about one layout in a thousand, or more, so that nobody waits long for a
// tent.
const medium_recipes: List<Recipe> = [
  Recipe(6, 8, Contents { campers: 3, flashlights: 1, backpacks: 1 }, trick: :detour),
  Recipe(5, 8, Contents { campers: 3, backpacks: 1 }, trick: :shield),
  Recipe(6, 8, Contents { campers: 4, flashlights: 1, backpacks: 1 }),
  Recipe(6, 8, Contents { campers: 3, backpacks: 2 }, trick: :detour),
  Recipe(6, 8, Contents { campers: 4, flashlights: 2, backpacks: 1 }, trick: :detour),
]

// Each of these suits at least one layout in about 3,000. Backpacks make that rarer, and so does a
// fourth camper, which is why the fullest tent has none.
const hard_recipes: List<Recipe> = [
  Recipe(10, 14, Contents { campers: 3, needs_relay: true }),
  Recipe(10, 14, Contents { campers: 3, flashlights: 2, backpacks: 1, needs_relay: true }),
  Recipe(10, 14, Contents { campers: 3, flashlights: 1, needs_relay: true }),
  Recipe(10, 14, Contents { campers: 4, flashlights: 2, needs_relay: true }),
  Recipe(10, 14, Contents { campers: 3, flashlights: 2, backpacks: 2, needs_relay: true }),
]
