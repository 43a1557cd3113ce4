// The squares of a tent's floor, and the ways to measure between them.
import json { Json }

pub const columns = 8
pub const rows = 6

pub type Column = Int where 0 <= it < columns

// Row 0 runs along the door. Row -1 is the night outside it, where only the mosquito can go.
pub type Row = Int where -1 <= it < rows

pub data Square { column: Column, row: Row }
pub Square is Json

// The floor's squares in reading order: the top row first, and each row from the left.
pub const floor: List<Square> =
  List.filled_by(columns * rows, at => Square { column: at % columns, row: at / columns })

// The squares just outside the door's wall.
pub const outside: List<Square> = List.filled_by(columns, column => Square { column, row: -1 })

pub fn Square.at(column: Int, row: Int) -> Square? {
  Square { column: try Column.of(column), row: try Row.of(row) }
}

pub fn Square.is_inside(self) -> Bool { @row >= 0 }

// The square of the straight-line distance, which puts distances in order without any rounding.
pub fn Square.distance_squared(self, other: Square) -> Int {
  across = @column - other.column
  down = @row - other.row
  across * across + down * down
}

// How many steps apart two squares are, where a step may be diagonal.
pub fn Square.steps_to(self, other: Square) -> Int {
  max((@column - other.column).abs(), (@row - other.row).abs())
}

// Whether two different squares share a row, a column or a diagonal.
pub fn Square.is_in_line_with(self, other: Square) -> Bool {
  across = (@column - other.column).abs()
  down = (@row - other.row).abs()
  self != other and (across == 0 or down == 0 or across == down)
}

// Whether this square comes first in reading order, which is the order that settles ties.
pub fn Square.reads_before(self, other: Square) -> Bool {
  @row < other.row or (@row == other.row and @column < other.column)
}

// A name such as "C4", by the letters and numbers on the tent's edges. Outside is row 0.
pub fn Square.name(self) -> Text { "{column_letter(@column)}{@row + 1}" }

pub fn column_letter(column: Column) -> Char { Char(u8('A') + u8(column)) }
