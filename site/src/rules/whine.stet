// A move: a short flight, a whine, and all that the campers do about it.
import ./arm { Arm, are_apart }
import ./grid { Square, floor, outside }
import ./tent { Camper, Tent, Zipper }

// Both are squared distances. The mosquito flies up to two squares, or one diagonally, and is
// heard from a little under four.
pub const flight_range = 4
pub const earshot = 13

pub type Fate = trapped | swatted | free

pub fn fate(tent: Tent) -> Fate {
  if not tent.mosquito.is_inside() { return :free }
  if tent.has_hand_on(tent.mosquito) { :swatted } else { :trapped }
}

pub fn hears(camper: Camper, whine: Square) -> Bool {
  // A whine carries three squares one way, and two the other.
  spec across = (camper.arm.shoulder.column - whine.column).abs()
  spec down = (camper.arm.shoulder.row - whine.row).abs()
  claim result == (max(across, down) <= 3 and min(across, down) <= 2)

  camper.arm.shoulder.distance_squared(whine) <= earshot
}

// Why the mosquito can't fly to a square.
pub type Obstacle = camper(Size) | backpack | arm | wall | shut_door | already_there | too_far

// The mosquito flies over anything, so only the square where it stops has to be clear.
pub fn obstacle(tent: Tent, to: Square) -> Obstacle? {
  if tent.campers.find_where(it => it.arm.shoulder == to) is some(who) { return :camper(who) }
  if tent.backpacks.has(to) { return :backpack }
  if tent.campers.any(it => it.arm.covers(to)) { return :arm }
  if not to.is_inside() and not tent.zipper.spans(to.column) { return :wall }
  if not to.is_inside() and not tent.zipper.is_open() { return :shut_door }
  if to == tent.mosquito { return :already_there }
  if tent.mosquito.distance_squared(to) > flight_range { return :too_far }
  none
}

pub fn can_fly(tent: Tent, to: Square) -> Bool {
  claim result
    == (is_still_flying(tent) and is_short_flight(tent.mosquito, to) and is_clear(tent, to))

  // The only way out is through the door, once it's all the way open.
  claim if result and not to.is_inside() {
    tent.zipper.pull == tent.zipper.open and tent.zipper.spans(to.column)
  }

  tent.mosquito.distance_squared(to) <= flight_range
    and fate(tent) == :trapped
    and obstacle(tent, to) is none
}

spec fn is_still_flying(tent: Tent) -> Bool {
  tent.mosquito.row >= 0 and every camper in tent.campers { camper.arm.hand != tent.mosquito }
}

// One or two squares straight, or one diagonally. It's spelled out, so that it checks flight_range.
spec fn is_short_flight(from: Square, to: Square) -> Bool {
  (across, down) = ((to.column - from.column).abs(), (to.row - from.row).abs())
  (across, down) is (1, 0) | (2, 0) | (0, 1) | (0, 2) | (1, 1)
}

// Whether a square has no backpack, head or arm on it, and is inside or beyond the open door.
spec fn is_clear(tent: Tent, square: Square) -> Bool {
  Zipper { shut, open, pull } = tent.zipper
  is_doorway = pull == open and min(shut, open) <= square.column <= max(shut, open)
  (square.row >= 0 or is_doorway)
    and not tent.backpacks.has(square)
    and every camper in tent.campers { not camper.arm.covers(square) }
}

const everywhere = outside + floor

pub fn flights(tent: Tent) -> List<Square> {
  claim every to: Square { result.has(to) == can_fly(tent, to) }

  prove every to: Square { everywhere[(to.row + 1) * grid.columns + to.column] == to }
  everywhere.filter(to => can_fly(tent, to))
}

pub fn is_boxed_in(tent: Tent) -> Bool {
  claim result == (is_still_flying(tent) and every to: Square { not can_fly(tent, to) })

  fate(tent) == :trapped and flights(tent).is_empty()
}

// The tent after a whine at `square`. The campers swing one at a time, in the order of their
// numbers. A light that comes on makes no difference until the next whine.
pub fn whine(before: Tent, square: Square) -> Tent {
  claim result.mosquito == square and result.campers.size == before.campers.size
  claim every who in 0..before.campers.size { has_answered(before, result, who) }
  claim result.has_layout_of(before)

  // The pull goes with a hand that was on it and lands along the door, and otherwise stays put.
  claim has_zipper_followed(before, result)

  // A light is on if it was before, or if a hand is now on its flashlight.
  claim every who, camper in before.campers {
    result.campers[who].is_lit == (camper.is_lit or result.is_pressed(camper.flashlight))
  }

  var tent = copy before
  tent.place_mosquito(square)
  for who, camper in before.campers {
    invariant every later in who..before.campers.size {
      tent.campers[later] == before.campers[later]
    }

    invariant every earlier in 0..who { has_answered(before, tent, earlier) }

    // Only one hand can be on the pull, so it's dragged at most once in a whine.
    proof hands_never_share_a_square(before)
    proof hands_never_share_a_square(tent)

    if hears(camper, square) { tent.swing(who) }
  }

  tent.switch_on_flashlights()
  tent
}

// Whether a camper could reach a square when their turn came, by which time the campers before them
// had swung and the others hadn't.
pub spec fn could_reach(before: Tent, after: Tent, who: Size, square: Square) -> Bool {
  who < before.campers.size
    and after.campers.size == before.campers.size
    and before.campers[who].spans(square, before.backpacks)
    and every other in 0..before.campers.size {
      lying = if other < who { after.campers[other].arm } else { before.campers[other].arm }
      other == who
        or are_apart(Arm { shoulder: before.campers[who].arm.shoulder, hand: square }, lying)
    }
}

// The brief's first rule: the nearest reachable square, with ties settled in reading order.
spec fn took_nearest(before: Tent, after: Tent, who: Size) -> Bool {
  if who >= after.campers.size { return false }
  hand = after.campers[who].arm.hand
  could_reach(before, after, who, hand) and every square: Square {
    lead = square.distance_squared(after.mosquito) - hand.distance_squared(after.mosquito)
    if could_reach(before, after, who, square) and square != hand {
      lead > 0 or (lead == 0 and hand.reads_before(square))
    }
  }
}

// A camper in earshot has swung, and any other has left their arm where it was.
spec fn has_answered(before: Tent, after: Tent, who: Size) -> Bool {
  if who >= before.campers.size or who >= after.campers.size { return false }
  if hears(before.campers[who], after.mosquito) { return took_nearest(before, after, who) }
  after.campers[who].arm == before.campers[who].arm
}

spec fn has_zipper_followed(before: Tent, after: Tent) -> Bool {
  if after.campers.size != before.campers.size { return false }
  is_carried = every who, camper in before.campers {
    hand = after.campers[who].arm.hand
    if before.zipper.is_dragged(camper.arm.hand, hand) { after.zipper.pull == hand.column }
  }

  is_carried
    and (after.zipper.pull == before.zipper.pull or any who, camper in before.campers {
      before.zipper.is_dragged(camper.arm.hand, after.campers[who].arm.hand)
    })
}

// The brief's second rule, for every tent that there can be.
pub proof fn hands_never_share_a_square(tent: Tent) {
  claim every i, a in tent.campers {
    every j, b in tent.campers { i == j or a.arm.hand != b.arm.hand }
  }

  prove every camper in tent.campers { camper.arm.covers(camper.arm.hand) }
}

// No arm is longer than its owner's, or than one square more once their light is on.
pub proof fn arms_are_never_overstretched(tent: Tent) {
  claim every camper in tent.campers {
    camper.arm.length() <= camper.arm_length + Int(camper.is_lit)
  }
}

// The door never opens or shuts by itself. Someone who heard the whine had a hand on the pull, and
// still has.
pub proof fn only_a_hand_moves_the_zipper(before: Tent, square: Square) {
  spec after = whine(before, square)
  claim after.zipper == before.zipper or any who, camper in before.campers {
    hears(camper, square)
      and camper.arm.hand == before.zipper.square()
      and after.campers[who].arm.hand == after.zipper.square()
  }
}

// The mosquito is never under an arm without the page counting it as a swat.
pub proof fn an_arm_on_the_mosquito_is_a_swat(tent: Tent, to: Square) {
  require can_fly(tent, to)

  spec after = whine(tent, to)
  claim (fate(after) == :swatted) == any camper in after.campers { camper.arm.covers(to) }
}

// Nobody is swatted unfairly. A whine from a clear square is only ever hit by a camper who heard it
// and whose arm, as long as it was before the move, spans that square.
pub proof fn swats_are_fair(tent: Tent, to: Square) {
  require can_fly(tent, to)
  claim every who, camper in whine(tent, to).campers {
    if camper.arm.hand == to {
      hears(tent.campers[who], to) and tent.campers[who].spans(to, tent.backpacks)
    }
  }
}
