// Whether a tent's zipper takes two campers, however it's played.
import ./grid { Column, Square }
import ./puzzle { leads_out }
import ./tent { Camper, Tent }
import ./whine { only_a_hand_moves_the_zipper, whine }

pub spec fn every_escape_takes_two(start: Tent) -> Bool {
  every route: List<Square> {
    if leads_out(start, route) { has_two_draggers(start, route) }
  }
}

spec fn has_two_draggers(start: Tent, route: [Square]) -> Bool {
  any one in 0..start.campers.size {
    drags(start, route, one)
      and any other in 0..start.campers.size { other != one and drags(start, route, other) }
  }
}

// Whether a camper moves the pull at some whine along a route. The whine from outside is too late.
spec fn drags(tent: Tent, route: [Square], who: Size) -> Bool {
  to = route.first() else return false
  after = whine(tent, to)
  to.is_inside() and (moves_pull(tent, after, who) or drags(after, route[1..], who))
}

spec fn moves_pull(before: Tent, after: Tent, who: Size) -> Bool {
  after.zipper.pull != before.zipper.pull
    and before.campers.get(who)?.arm.hand == before.zipper.square()
    and after.campers.get(who)?.arm.hand == after.zipper.square()
}

// Someone has to take the pull from where it is, and someone has to bring it to the open end. If
// nobody can touch both, those are two campers, and there's no need to search.
pub fn is_relay(start: Tent) -> Bool {
  claim if result { every_escape_takes_two(start) }

  (pull, open) = (start.zipper.pull, start.zipper.open)
  if not start.mosquito.is_inside() or start.zipper.is_open() { return false }
  for who in 0..start.campers.size {
    if could_touch(start, who, pull) and could_touch(start, who, open) { return false }
  }

  prove every route: List<Square> {
    if leads_out(start, route) { has_two_draggers(start, route) }
  } by {
    someone_drags_at(start, route, pull)
    someone_drags_at(start, route, open)
  }

  true
}

// Whether a camper could ever have a hand on a column of the zipper, with their light on if need
// be.
fn could_touch(tent: Tent, who: Size, column: Column) -> Bool {
  camper = tent.campers.get(who) else return false
  stretched = Camper { ..camper, is_lit: camper.is_lit or camper.flashlight is not none }
  stretched.spans(Square { column, row: 0 }, tent.backpacks)
}

proof fn someone_drags_at(tent: Tent, route: [Square], column: Column) {
  require leads_out(tent, route) and tent.mosquito.is_inside() and not tent.zipper.is_open()
  require column == tent.zipper.pull or column == tent.zipper.open
  claim any who in 0..tent.campers.size {
    drags(tent, route, who) and could_touch(tent, who, column)
  }

  decreases route.size

  after = whine(tent, route[0])
  (from, to) = (tent.zipper.pull, after.zipper.pull)

  // No whine changes which columns a camper could ever touch.
  prove every who in 0..tent.campers.size {
    could_touch(after, who, column) == could_touch(tent, who, column)
  }

  if from != to and (column == from or column == to) {
    // This whine moves the pull from or to that column, and so someone's hand is there.
    only_a_hand_moves_the_zipper(tent, route[0])
  } else {
    someone_drags_at(after, route[1..], column)
  }
}
