// Which tent each number stands for. The first few make a trail that teaches one idea at a time,
// and every number after those is a tent in the wild.
import time
import ./builder { Recipe, Trick }
import ./layout { Contents }

pub const last_number = 99_999_999

pub type TentNumber = Int where 1 <= it <= last_number

pub fn parse_number(text: Str) -> TentNumber? { TentNumber.of(try text.parse_digits(10)) }

pub table Campground | title: Str     | tip: Str {
  backyard           | "The Backyard" | "You can't work a zipper, but Ada can. Make her miss you and hit the gold pull, then lure her hand to the green ring."
  lakeside           | "Lakeside"     | "Campers swing in number order, and only if your whine reaches their head."
  pines              | "Pine Hollow"  | "A hand switches on a flashlight. Whoever it shines on stretches further."
  creek              | "Bear Creek"   | "Nobody can swing through an arm or a head, so you can hide behind one."
  meadow             | "Long Meadow"  | "No one arm can work this whole zipper. Have one start it, and another finish."
  summit             | "The Summit"   | "A full tent. Mind who hears you, and where they leave their arms."
}

const tents_per_campground = 3

pub const trail_length = Campground.all.size * tents_per_campground

// Returns none for a tent in the wild.
pub fn campground_of(number: TentNumber) -> Campground? {
  Campground.all.get((number - 1) / tents_per_campground)
}

pub fn Campground.tents(self) -> List<TentNumber> {
  List.filled_by(tents_per_campground, at => Int(self) * tents_per_campground + at + 1)
}

// The wild tents that "Surprise me" picks from. Any number would do, but a short one is easier to
// tell a friend.
pub const surprises = 90_000

pub fn surprise_tent(draw: Int) -> TentNumber {
  require 0 <= draw < surprises
  claim campground_of(result) is none

  trail_length + 1 + draw
}

// Everyone gets the same tent on the same date. On 8 January 2027, it's number 20270108.
pub fn tent_of_the_night(date: time.Date) -> TentNumber? {
  TentNumber.of(Int(date.year) * 10_000 + Int(date.month) * 100 + Int(date.day))
}

// The date that a number spells, if it has eight digits and there's such a date.
pub fn night_of(number: TentNumber) -> time.Date? {
  claim every night: time.Date {
    (result == night) == (number >= 10_000_000 and tent_of_the_night(night) == number)
  }

  if number < 10_000_000 { return none }
  time.Date.of(number / 10_000, number / 100 % 100, number % 100)
}

// No two nights share a tent, or its stars, and no night's tent is one of the trail's.
pub proof fn each_night_has_its_own_tent(night: time.Date, other: time.Date) {
  claim if tent_of_the_night(night) is some(number) {
    number > trail_length and (night == other or tent_of_the_night(other) != number)
  }

  claim if 0 <= night.year <= 9999 { tent_of_the_night(night) is not none }
}

pub fn recipe_for(number: TentNumber) -> Recipe {
  trail_recipes.get(number - 1) else wild_recipes[number % wild_recipes.size]
}

const trail_recipes: List<Recipe> = [
  recipe(3, 3, Contents { campers: 1 }),
  recipe(4, 4, Contents { campers: 1 }, trick: :detour),
  recipe(6, 6, Contents { campers: 1, backpacks: 3 }, trick: :detour),

  recipe(4, 4, Contents { campers: 2 }),
  recipe(5, 5, Contents { campers: 2, backpacks: 1 }, trick: :detour),
  recipe(6, 6, Contents { campers: 2, backpacks: 1 }, trick: :detour),

  recipe(5, 5, Contents { campers: 2, flashlights: 1 }),
  recipe(6, 6, Contents { campers: 2, flashlights: 1, backpacks: 1 }, trick: :detour),
  recipe(6, 7, Contents { campers: 3, flashlights: 1, backpacks: 1 }, trick: :detour),

  recipe(4, 5, Contents { campers: 2, backpacks: 1 }, trick: :shield),
  recipe(5, 6, Contents { campers: 3, backpacks: 1 }, trick: :shield),
  recipe(7, 7, Contents { campers: 3, backpacks: 1 }, trick: :shield),

  recipe(6, 7, Contents { campers: 2, needs_relay: true }),
  recipe(7, 8, Contents { campers: 2, backpacks: 1, needs_relay: true }),
  recipe(7, 9, Contents { campers: 3, backpacks: 1, needs_relay: true }),

  recipe(6, 7, Contents { campers: 4, flashlights: 1, backpacks: 1 }, trick: :detour),
  recipe(8, 8, Contents { campers: 4, flashlights: 2, backpacks: 1 }, trick: :detour),
  recipe(7, 9, Contents { campers: 4, flashlights: 1, backpacks: 1 }, trick: :shield),
]

// Each of these suits about one layout in a thousand, or more, so that nobody waits long for a
// tent.
const wild_recipes: List<Recipe> = [
  recipe(6, 8, Contents { campers: 3, flashlights: 1, backpacks: 1 }, trick: :detour),
  recipe(5, 8, Contents { campers: 3, backpacks: 1 }, trick: :shield),
  recipe(6, 8, Contents { campers: 4, flashlights: 1, backpacks: 1 }),
  recipe(6, 8, Contents { campers: 3, backpacks: 2 }, trick: :detour),
  recipe(6, 8, Contents { campers: 4, flashlights: 2, backpacks: 1 }, trick: :detour),
]

pub fn recipe(
  fewest_moves: Int,
  most_moves: Int,
  contents: Contents,
  trick: Trick = :anything,
) -> Recipe {
  Recipe { contents, fewest_moves, most_moves, trick }
}
