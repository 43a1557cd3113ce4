// Scatters campers and their gear over a tent's floor. Most layouts have no escape, or a dull one,
// so the builder tries many.
import random { Rng }
import ./arm { Arm }
import ./grid { Column, Square, columns, floor }
import ./tent { Camper, Tent, Zipper }

pub data Contents {
  campers: Size,
  // If there are any, the door can't be opened in the dark.
  flashlights: Size = 0,
  backpacks: Size = 0,
  // Whether one camper has to start the zipper, and another finish it.
  needs_relay: Bool = false,
}

// A sleeping bag runs this many squares on from its camper's head.
const bag_length = 2

// Every door that's from three to six squares wide, opening either way.
const doors = all_doors()

fn all_doors() -> List<Zipper> {
  var found = List<Zipper>()
  for shut in 0..columns {
    for open in 0..columns {
      if 2 <= (open - shut).abs() <= 5 { found.push(Zipper { shut, open, pull: shut }) }
    }
  }

  found
}

// Returns none if things didn't fit.
pub fn scatter(edit rng: Rng, contents: Contents) -> Tent? {
  // The row along the door is kept clear for the zipper.
  var free = floor.filter(square => square.row > 0)
  var campers = List<Camper>()
  for placed in 0..contents.campers {
    is_by_door = placed < 2
    campers.push(try lay_camper(edit rng, edit free, is_by_door))
  }

  for who in 0..contents.flashlights {
    campers[who].flashlight = try drop_flashlight(edit rng, edit free, campers, who)
  }

  var backpacks = List<Square>()
  for _ in 0..contents.backpacks {
    backpacks.push(try take_square(edit rng, edit free, _ => true))
  }

  zipper = try pick(edit rng, fitting_zippers(campers, backpacks, contents))
  for who in 0..campers.size {
    campers[who].arm.hand = try rest_hand(edit rng, edit free, campers[who])
  }

  mosquito = try take_square(edit rng, edit free, _ => true)
  rng.shuffle(edit campers)
  Tent.of(campers, backpacks, zipper, mosquito)
}

// Picks a free square that suits, which is then no longer free.
fn take_square(edit rng: Rng, edit free: List<Square>, suits: fn(Square) -> Bool) -> Square? {
  square = try pick(edit rng, free.filter(suits))
  free.retain(other => other != square)
  square
}

// `Rng.choice` doesn't promise the same picks in later releases of Stet, and `below` does.
fn pick<T: Copy>(edit rng: Rng, items: [T]) -> T? {
  if items.is_empty() { none } else { items[rng.below(items.size)] }
}

fn lay_camper(edit rng: Rng, edit free: List<Square>, is_by_door: Bool) -> Camper? {
  head = try take_square(edit rng, edit free, square => square.row <= 2 or not is_by_door)
  feet = try pick(edit rng, free.filter(square => has_room_for_bag(head, square, free)))
  bag = Arm { shoulder: head, hand: feet }
  free.retain(square => not bag.covers(square))

  // The arm lies along the bag until the gear is down, and it's given a place of its own.
  Camper { arm: bag, feet, arm_length: if rng.below(3) == 0 { 1 } else { 2 } }
}

fn has_room_for_bag(head: Square, feet: Square, free: [Square]) -> Bool {
  head.distance_squared(feet) == bag_length * bag_length
    and free.has(Square { column: (head.column + feet.column) / 2, row: (head.row + feet.row) / 2 })
}

// A flashlight lies near the face that it points at, where someone else can hit it.
fn drop_flashlight(
  edit rng: Rng,
  edit free: List<Square>,
  campers: [Camper],
  who: Size,
) -> Square? {
  face = campers[who].arm.shoulder
  take_square(edit rng, edit free, square => {
    4 <= face.distance_squared(square) <= 10
      and campers.any(other => other.arm.shoulder != face and other.spans(square, []))
  })
}

// The doors that these campers have a chance of opening, in the way that `contents` asks for.
fn fitting_zippers(campers: [Camper], backpacks: [Square], contents: Contents) -> List<Zipper> {
  in_the_dark = campers.flat_map(camper => columns_in_reach(camper, backpacks))
  reaches = campers.map(camper => {
    columns_in_reach(Camper { ..camper, is_lit: camper.flashlight is not none }, backpacks)
  })

  doors.filter(door => {
    is_for_one = reaches.any(reach => reach.has(door.shut) and reach.has(door.open))
    is_possible = if contents.needs_relay {
      not is_for_one and can_relay(door, reaches)
    } else {
      is_for_one
    }

    needs_light = not (in_the_dark.has(door.shut) and in_the_dark.has(door.open))
    is_possible and needs_light == (contents.flashlights > 0)
  })
}

fn columns_in_reach(camper: Camper, backpacks: [Square]) -> List<Column> {
  floor[..columns].filter(square => camper.spans(square, backpacks)).map(square => square.column)
}

// Whether someone can drag the pull from the shut end to where someone else can finish the job.
fn can_relay(door: Zipper, reaches: [List<Column>]) -> Bool {
  halfway = reaches.filter(reach => reach.has(door.shut)).flat_map(reach => reach)
  reaches.any(reach => reach.has(door.open) and reach.any(at => door.spans(at) and halfway.has(at)))
}

// Each arm starts out flopped on the floor beside its camper.
fn rest_hand(edit rng: Rng, edit free: List<Square>, camper: Camper) -> Square? {
  take_square(edit rng, edit free, square => camper.arm.shoulder.steps_to(square) == 1)
}
