// The parts of the picture that never move: the grass, the tent's walls and its floor.
import ../rules/grid { column_letter, columns, floor, rows }
import ./measure { at, column_x, square_size }

const tufts = [(40, -92), (178, -58), (310, -104), (452, -66), (590, -98), (700, -56), (790, -100)]
const fireflies = [(112, -84), (388, -70), (528, -104), (742, -88)]

const pegs = [
  (-20, -20, -42, -62), (820, -20, 842, -62), (-20, 620, -43, 643), (820, 620, 843, 643),
]

pub view Scenery() {
  for (x, y) in tufts key x {
    <path class="tuft" d="M{x} {y + 16}l-9-15m9 15v-20m0 20l10-14"/>
  }
  for (x, y) in fireflies key x {
    <circle class="firefly" cx={x} cy={y} r="3.5" style.animation-delay="{-x * 11}ms"/>
  }
  for i, (x, y, peg_x, peg_y) in pegs key i {
    <path class="rope" d="M{x} {y}L{peg_x} {peg_y}"/>
    <circle class="peg" cx={peg_x} cy={peg_y} r="5"/>
  }

  <clipPath id="tent-floor"><rect width="800" height="600" rx="10"/></clipPath>
  <rect class="wall" x="-28" y="-28" width="856" height="656" rx="30"/>
  <rect class="seam" x="-23" y="-23" width="846" height="646" rx="26"/>
  <rect class="floor" x="-2" y="-2" width="804" height="604" rx="10"/>
  for square in floor key square.name() {
    <rect
      class="patch"
      class.odd={(square.column + square.row) % 2 == 1}
      transform={at(square)}
      x="-48"
      y="-48"
      width="96"
      height="96"
      rx="10"
    />
  }

  for column in 0..columns {
    <text class="label" x={column_x(column)} y="618">"{column_letter(column)}"</text>
  }
  for row in 0..rows {
    <text class="label" x="-12" y={row * square_size + 56}>"{row + 1}"</text>
  }
}
