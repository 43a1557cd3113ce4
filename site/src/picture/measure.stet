// Where things go in the picture, whose origin is the top left corner of the floor.
import math { pi }
import ../rules/arm { Arm }
import ../rules/grid { Column, Square }

pub const square_size = 100

pub fn column_x(column: Column) -> Int { column * square_size + square_size / 2 }

pub fn center_x(square: Square) -> Int { column_x(square.column) }

pub fn center_y(square: Square) -> Int { square.row * square_size + square_size / 2 }

// A transform that moves the origin to the middle of a square.
pub fn at(square: Square) -> Text { "translate({center_x(square)} {center_y(square)})" }

pub fn span(from: Square, to: Square) -> F64 {
  F64(from.distance_squared(to)).sqrt() * F64(square_size)
}

// In degrees, clockwise from the right.
pub fn bearing(from: Square, to: Square) -> F64 {
  F64(to.row - from.row).atan2(F64(to.column - from.column)) * 180.0 / pi
}

// The bearing of the last of these poses, with whole turns added so that the arm always swings the
// short way round from one pose to the next.
pub fn swung_bearing(poses: [Arm]) -> F64 {
  var degrees = 0.0
  for pose in poses {
    turn = bearing(pose.shoulder, pose.hand) - degrees
    degrees += turn - 360.0 * (turn / 360.0).round()
  }

  degrees
}
