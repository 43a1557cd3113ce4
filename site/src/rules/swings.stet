// An account of what each arm does after a whine, and why. The page draws and explains it, and the
// builder uses it to tell an interesting tent from a dull one.
import ./grid { Square, floor }
import ./tent { Tent, Zipper }
import ./whine { could_reach, hears }

pub type ZipperDeed = nothing | grabs | holds | unzips | opens | zips_back | lets_go

pub data Swing {
  who: Size,
  // Where the hand could have gone when its turn came, and where it went.
  reachable: List<Square>,
  hand: Square,
  // The other reachable squares that were just as near, in the order in which they lost.
  runners_up: List<Square>,
  // The square that the hand would have taken, if another camper hadn't been in the way.
  blocked_from: Square?,
  // Whether that square is the mosquito's.
  is_shielded: Bool,
  zipper: ZipperDeed,
  // The camper whose flashlight this swing switches on.
  lights: Size?,
}

// The swings that a whine at `square` sets off, in the order in which they happen.
pub fn swings(before: Tent, square: Square) -> List<Swing> {
  // There's one for each camper who hears, and it tells what the whine would really do.
  spec after = whine.whine(before, square)
  claim every who, camper in before.campers {
    result.any(swing => swing.who == who) == hears(camper, square)
  }

  claim every at in 1..result.size { result[at - 1].who < result[at].who }
  claim every swing in result { swing.is_true_of(before, after) }

  var tent = copy before, found = List<Swing>()
  tent.place_mosquito(square)
  for who, camper in before.campers {
    invariant tent.mosquito == square and tent.has_layout_of(before)
    invariant every other, it in tent.campers {
      if other < who { it.arm == after.campers[other].arm } else { it == before.campers[other] }
    }

    invariant every swing in found { swing.who < who and swing.is_true_of(before, after) }
    invariant every at in 1..found.size { found[at - 1].who < found[at].who }

    prove every it: Square {
      tent.can_reach(who, it) == could_reach(before, after, who, it)
    }

    if hears(camper, square) { found.push(watch_swing(edit tent, who)) }
  }

  found
}

// Whether the hand, its choices and its ties are those of the whine that led to `after`.
spec fn Swing.is_true_of(self, before: Tent, after: Tent) -> Bool {
  if @who >= after.campers.size or @hand != after.campers[@who].arm.hand { return false }
  every square: Square {
    is_as_near = square.distance_squared(after.mosquito) == @hand.distance_squared(after.mosquito)
    @reachable.has(square) == could_reach(before, after, @who, square)
      and @runners_up.has(square) == (@reachable.has(square) and square != @hand and is_as_near)
  }
}

fn watch_swing(edit tent: Tent, who: Size) -> Swing {
  (camper, zipper, whine) = (tent.campers[who], tent.zipper, tent.mosquito)
  reachable = tent.reachable(who)
  tent.swing(who)

  hand = tent.campers[who].arm.hand
  distance = hand.distance_squared(whine)
  wanted =
    floor.filter(it => camper.spans(it, tent.backpacks)).min_by(it => it.distance_squared(whine))
  Swing {
    who,
    reachable,
    hand,
    runners_up: reachable.filter(it => it != hand and it.distance_squared(whine) == distance),
    blocked_from: if wanted == hand { none } else { wanted },
    is_shielded: wanted == whine and hand != whine,
    zipper: zipper_deed(zipper, tent.zipper, camper.arm.hand, hand),
    lights: tent.campers.find_where(it => it.flashlight == hand and not it.is_lit),
  }
}

fn zipper_deed(before: Zipper, after: Zipper, from: Square, to: Square) -> ZipperDeed {
  if from != before.square() {
    return if to == before.square() { :grabs } else { :nothing }
  }

  if to != after.square() { return :lets_go }
  if to == from { return :holds }
  if after.is_open() { return :opens }
  if after.squares_left() < before.squares_left() { :unzips } else { :zips_back }
}
