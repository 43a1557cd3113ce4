// An arm is a straight line of squares, and the question here is what it lies across.
import ./grid { Square }

pub data Arm { shoulder: Square, hand: Square } where shoulder.is_in_line_with(hand)

pub fn Arm.length(self) -> Int {
  claim result > 0 and @point_after(2 * result) == (2 * @hand.column, 2 * @hand.row)

  @shoulder.steps_to(@hand)
}

// Where a walk from the shoulder toward the hand has got to, in half squares.
spec fn Arm.point_after(self, half_steps: Int) -> (Int, Int) {
  across = (@hand.column - @shoulder.column).clamp(-1, 1)
  down = (@hand.row - @shoulder.row).clamp(-1, 1)
  (2 * @shoulder.column + across * half_steps, 2 * @shoulder.row + down * half_steps)
}

// Whether the arm passes through a point. Points are counted in half squares, since two diagonal
// arms can cross at a corner without sharing a square.
pub fn Arm.passes(self, x: Int, y: Int) -> Bool {
  spec half_steps = max((x - 2 * @shoulder.column).abs(), (y - 2 * @shoulder.row).abs())
  claim result == (half_steps <= 2 * @length() and (x, y) == @point_after(half_steps))

  (from_x, from_y) = (2 * @shoulder.column, 2 * @shoulder.row)
  (to_x, to_y) = (2 * @hand.column, 2 * @hand.row)
  min(from_x, to_x) <= x <= max(from_x, to_x)
    and min(from_y, to_y) <= y <= max(from_y, to_y)
    and (from_x == to_x or from_y == to_y or (x - from_x).abs() == (y - from_y).abs())
}

// Whether the arm lies on a square, counting the squares of its shoulder and its hand.
pub fn Arm.covers(self, square: Square) -> Bool { @passes(2 * square.column, 2 * square.row) }

pub spec fn are_apart(a: Arm, b: Arm) -> Bool {
  every x: Int {
    every y: Int { not (a.passes(x, y) and b.passes(x, y)) }
  }
}

// Whether two arms share a square or cross each other.
pub fn Arm.meets(self, other: Arm) -> Bool {
  claim result == not are_apart(self, other)

  for step in 0..2 * @length() + 1 {
    invariant every earlier in 0..step {
      not other.passes(@point_after(earlier).0, @point_after(earlier).1)
    }

    x = toward(2 * @shoulder.column, 2 * @hand.column, step)
    y = toward(2 * @shoulder.row, 2 * @hand.row, step)
    if other.passes(x, y) { return true }
  }

  false
}

fn toward(from: Int, to: Int, distance: Int) -> Int {
  if to > from { from + distance } else if to < from { from - distance } else { from }
}
