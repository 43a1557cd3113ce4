// A tent at one moment: where everything lies, and where each arm could swing to.
import ./arm { Arm, are_apart }
import ./grid { Column, Square, floor }

// The pull slides along row 0, between the two ends of the door.
pub data Zipper { shut: Column, open: Column, pull: Column }
  where shut != open and min(shut, open) <= pull <= max(shut, open)

pub fn Zipper.square(self) -> Square { Square { column: @pull, row: 0 } }

pub fn Zipper.spans(self, column: Column) -> Bool {
  min(@shut, @open) <= column <= max(@shut, @open)
}

pub fn Zipper.is_open(self) -> Bool { @pull == @open }

pub fn Zipper.squares_left(self) -> Int { (@open - @pull).abs() }

pub fn Zipper.width(self) -> Int { (@open - @shut).abs() + 1 }

// Whether a hand that goes between these squares starts on the pull, and lands along the door.
pub spec fn Zipper.is_dragged(self, from: Square, to: Square) -> Bool {
  from == Square { column: @pull, row: 0 }
    and to.row == 0
    and (@shut <= to.column <= @open or @open <= to.column <= @shut)
}

pub type ArmLength = Int where 1 <= it <= 2

pub data Camper {
  arm: Arm,
  // The sleeping bag runs from the shoulder to here. It's in nobody's way.
  feet: Square,
  arm_length: ArmLength,
  // The flashlight that points at this camper's face, and whether it's on.
  flashlight: Square? = none,
  is_lit: Bool = false,
}

// Whether two campers differ in no more than where the hand is, and whether the light is on.
pub spec fn Camper.is_same_sleeper(self, other: Camper) -> Bool {
  @arm.shoulder == other.arm.shoulder
    and @feet == other.feet
    and @arm_length == other.arm_length
    and @flashlight == other.flashlight
}

// Light in the face makes a camper stretch one square further.
pub fn Camper.reach(self) -> Int {
  claim result == @arm_length + Int(@is_lit)

  if @is_lit { @arm_length + 1 } else { @arm_length }
}

// Whether a camper could put their hand on a square, if there were no other campers.
pub fn Camper.spans(self, square: Square, backpacks: [Square]) -> Bool {
  shoulder = @arm.shoulder
  square.is_inside()
    and shoulder.steps_to(square) <= @reach()
    and shoulder.is_in_line_with(square)
    and not backpacks.any(backpack => Arm { shoulder, hand: square }.covers(backpack))
}

pub type Tent {
  pub readonly campers: List<Camper>,
  pub readonly backpacks: List<Square>,
  pub readonly zipper: Zipper,
  pub readonly mosquito: Square,
}
  // No arm ever touches or crosses another arm or its owner.
  claim every i, a in @campers {
    every j, b in @campers { i == j or are_apart(a.arm, b.arm) }
  }
  // No arm is ever overstretched, outside the tent, or across a backpack.
  claim every camper in @campers { camper.spans(camper.arm.hand, @backpacks) }

// Whether two tents differ in no more than a move can change: the mosquito, the hands, the lights
// and the pull.
pub spec fn Tent.has_layout_of(self, other: Tent) -> Bool {
  @backpacks == other.backpacks
    and @zipper.shut == other.zipper.shut
    and @zipper.open == other.zipper.open
    and @campers.size == other.campers.size
    and every who, camper in @campers { camper.is_same_sleeper(other.campers[who]) }
}

// Returns none if the arms couldn't lie like that.
pub fn Tent.of(
  take campers: List<Camper>,
  take backpacks: List<Square>,
  zipper: Zipper,
  mosquito: Square,
) -> Tent? {
  for who, camper in campers {
    if not can_reach(campers, backpacks, who, camper.arm.hand) { return none }
  }

  Tent { campers, backpacks, zipper, mosquito }
}

fn can_reach(campers: [Camper], backpacks: [Square], who: Size, square: Square) -> Bool {
  require who < campers.size

  if not campers[who].spans(square, backpacks) { return false }
  arm = Arm { shoulder: campers[who].arm.shoulder, hand: square }
  for other, camper in campers {
    if other != who and arm.meets(camper.arm) { return false }
  }

  true
}

// Whether a camper could swing to a square, with the other arms lying where they are now.
pub fn Tent.can_reach(self, who: Size, square: Square) -> Bool {
  require who < @campers.size
  claim result
    == (@campers[who].spans(square, @backpacks) and every other, camper in @campers {
      other == who
        or are_apart(Arm { shoulder: @campers[who].arm.shoulder, hand: square }, camper.arm)
    })

  can_reach(@campers, @backpacks, who, square)
}

// Whether a hand that's after `whine` would rather land on `square` than on `rival`.
fn is_better(square: Square, rival: Square, whine: Square) -> Bool {
  (distance, to_beat) = (square.distance_squared(whine), rival.distance_squared(whine))
  distance < to_beat or (distance == to_beat and square.reads_before(rival))
}

// Whether no reachable square is nearer the mosquito than `hand`, or as near and ahead of it.
pub spec fn Tent.is_nearest(self, who: Size, hand: Square) -> Bool {
  who < @campers.size and @can_reach(who, hand) and every square: Square {
    lead = square.distance_squared(@mosquito) - hand.distance_squared(@mosquito)
    if @can_reach(who, square) and square != hand {
      lead > 0 or (lead == 0 and hand.reads_before(square))
    }
  }
}

// The square where a camper's hand would land, if they swung at the mosquito now.
pub fn Tent.aim(self, who: Size) -> Square {
  require who < @campers.size
  claim @is_nearest(who, result)

  // A hand can always stay where it is, so there's always an answer.
  camper = @campers[who]
  (shoulder, reach) = (camper.arm.shoulder, camper.reach())
  var best = camper.arm.hand
  for row in max(shoulder.row - reach, 0)..min(shoulder.row + reach + 1, grid.rows) {
    for column in max(shoulder.column - reach, 0)..min(shoulder.column + reach + 1, grid.columns) {
      invariant @is_best_before(who, best, column, row)

      square = Square { column, row }
      if is_better(square, best, @mosquito) and @can_reach(who, square) { best = square }
    }
  }

  best
}

// Whether `best` is the best of the squares that the search has passed.
spec fn Tent.is_best_before(self, who: Size, best: Square, column: Int, row: Int) -> Bool {
  who < @campers.size and @can_reach(who, best) and every square: Square {
    is_passed = square.row < row or (square.row == row and square.column < column)
    not (is_passed and @can_reach(who, square) and is_better(square, best, @mosquito))
  }
}

// The squares that a camper could swing to now, in reading order.
pub fn Tent.reachable(self, who: Size) -> List<Square> {
  require who < @campers.size
  claim every square: Square { result.has(square) == @can_reach(who, square) }

  prove every square: Square {
    square.row < 0 or floor[square.row * grid.columns + square.column] == square
  }

  floor.filter(square => @can_reach(who, square))
}

pub fn Tent.place_mosquito(edit self, square: Square) { @mosquito = square }

// Swings one arm at the mosquito. A hand that's on the zipper's pull drags it, if the hand comes
// down on the door again, and otherwise lets go.
pub fn Tent.swing(edit self, who: Size) {
  require who < @campers.size
  claim @campers.size == old @campers.size and @backpacks == old @backpacks
  claim @mosquito == old @mosquito
  claim every other, camper in old @campers { other == who or @campers[other] == camper }
  claim (old self).is_nearest(who, @campers[who].arm.hand)
  claim @campers[who].is_same_sleeper(old @campers[who])
  claim @campers[who].is_lit == old @campers[who].is_lit
  claim @zipper.shut == old @zipper.shut and @zipper.open == old @zipper.open
  claim if (old @zipper).is_dragged(old @campers[who].arm.hand, @campers[who].arm.hand) {
    @zipper.pull == @campers[who].arm.hand.column
  } else {
    @zipper.pull == old @zipper.pull
  }

  // The zipper never moves by itself. The same hand is on it before and after.
  claim @zipper == old @zipper
    or (old @campers[who].arm.hand == old @zipper.square()
      and @campers[who].arm.hand == @zipper.square())

  hand = @aim(who)
  is_holding = @campers[who].arm.hand == @zipper.square()
  if is_holding and hand.row == 0 and @zipper.spans(hand.column) { @zipper.pull = hand.column }
  @campers[who].arm.hand = hand
}

pub fn Tent.has_hand_on(self, square: Square) -> Bool {
  @campers.any(camper => camper.arm.hand == square)
}

// Whether there's a flashlight, with a hand on it.
pub spec fn Tent.is_pressed(self, flashlight: Square?) -> Bool {
  any camper in @campers { flashlight == camper.arm.hand }
}

// Switches on each flashlight that has a hand on it. Nothing switches one off.
pub fn Tent.switch_on_flashlights(edit self) {
  claim @campers.size == old @campers.size and @mosquito == old @mosquito
  claim @backpacks == old @backpacks and @zipper == old @zipper
  claim every who, camper in old @campers {
    @campers[who]
      == Camper { ..camper, is_lit: camper.is_lit or (old self).is_pressed(camper.flashlight) }
  }

  for who in 0..@campers.size {
    if @campers[who].flashlight is some(flashlight) and @has_hand_on(flashlight) {
      @campers[who].is_lit = true
    }
  }
}
