// Each tent has a number. The first few make a trail that teaches one idea at a time, and every
// number after those is a tent in the wild.
import ./builder { Recipe }
import ./layout { Contents }

pub const last_number = 99_999_999

pub type TentNumber = Int where 1 <= it <= last_number

pub fn parse_number(text: Str) -> TentNumber? { TentNumber.of(try text.parse_digits(10)) }

pub table Campground | title: Str     | tip: Str {
  backyard           | "The Backyard" | "You can't work a zipper, but Ada can. Make her miss you and hit the gold pull, then lure her hand to the green ring."
  lakeside           | "Lakeside"     | "Campers swing in number order, and only if your whine reaches their head."
  pines              | "Pine Hollow"  | "A hand switches on a flashlight. Whoever it shines on stretches further."
  creek              | "Bear Creek"   | "Nobody can swing through an arm or a head, so you can hide behind one."
  meadow             | "Long Meadow"  | "No one arm can work this whole zipper. Have one start it, and another finish."
  summit             | "The Summit"   | "A full tent. Mind who hears you, and where they leave their arms."
}

const tents_per_campground = 3

pub const trail_length = Campground.all.size * tents_per_campground

// Returns none for a tent in the wild.
pub fn campground_of(number: TentNumber) -> Campground? {
  Campground.all.get((number - 1) / tents_per_campground)
}

pub fn Campground.tents(self) -> List<TentNumber> {
  List.filled_by(tents_per_campground, at => Int(self) * tents_per_campground + at + 1)
}

pub const trail_recipes: List<Recipe> = [
  Recipe(3, 3, Contents { campers: 1 }),
  Recipe(4, 4, Contents { campers: 1 }, trick: :detour),
  Recipe(6, 6, Contents { campers: 1, backpacks: 3 }, trick: :detour),

  Recipe(4, 4, Contents { campers: 2 }),
  Recipe(5, 5, Contents { campers: 2, backpacks: 1 }, trick: :detour),
  Recipe(6, 6, Contents { campers: 2, backpacks: 1 }, trick: :detour),

  Recipe(5, 5, Contents { campers: 2, flashlights: 1 }),
  Recipe(6, 6, Contents { campers: 2, flashlights: 1, backpacks: 1 }, trick: :detour),
  Recipe(6, 7, Contents { campers: 3, flashlights: 1, backpacks: 1 }, trick: :detour),

  Recipe(4, 5, Contents { campers: 2, backpacks: 1 }, trick: :shield),
  Recipe(5, 6, Contents { campers: 3, backpacks: 1 }, trick: :shield),
  Recipe(7, 7, Contents { campers: 3, backpacks: 1 }, trick: :shield),

  Recipe(6, 7, Contents { campers: 2, needs_relay: true }),
  Recipe(7, 8, Contents { campers: 2, backpacks: 1, needs_relay: true }),
  Recipe(7, 9, Contents { campers: 3, backpacks: 1, needs_relay: true }),

  Recipe(6, 7, Contents { campers: 4, flashlights: 1, backpacks: 1 }, trick: :detour),
  Recipe(8, 8, Contents { campers: 4, flashlights: 2, backpacks: 1 }, trick: :detour),
  Recipe(7, 9, Contents { campers: 4, flashlights: 1, backpacks: 1 }, trick: :shield),
]
