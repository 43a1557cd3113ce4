// The door in the top wall, with its flap and its zipper.
import ../rules/tent { Zipper }
import ./measure { column_x }

// The flap hangs from the wall to the zipper, which runs through the middle of the first row.
pub view Door(zipper: Zipper, turn: Int) {
  (shut_x, open_x) = (column_x(zipper.shut), column_x(zipper.open))
  left = min(shut_x, open_x) - 42
  width = (open_x - shut_x).abs() + 84
  length = (open_x - shut_x).abs()
  heading = if open_x > shut_x { 1 } else { -1 }
  unzipped = (column_x(zipper.pull) - shut_x).abs()

  <g class="door" class.open={zipper.is_open()} style.--turn={turn}>
    <linearGradient id="moonlight" x1="0" y1="0" x2="0" y2="1">
      <stop offset="0" stop-color="#8ff0c4" stop-opacity="0"/>
      <stop offset="1" stop-color="#8ff0c4" stop-opacity="0.4"/>
    </linearGradient>
    <rect class="doorway" x={left} y="-31" width={width} height="81"/>
    <rect class="moonlight" x={left} y="-90" width={width} height="140"/>
    <path
      class="tied-back"
      d="M{left} -29h34q-4 44-26 54l6 25h-14zM{left + width} -29h-34q4 44 26 54l-6 25h14z"
    />
    <g class="flap">
      <path d="M{left} -29h{width}v65q0 14-14 14h{28 - width}q-14 0-14-14z"/>
      <path class="stitches" d="M{left + 9} -20v50h{width - 18}v-50"/>
      for step in 0..zipper.width() - 1 {
        <path
          class="arrow"
          transform="translate({shut_x + heading * (step * 100 + 50)} 4) scale({heading} 1)"
          d="M-6-10l12 10-12 10"
        />
      }
    </g>
    <g transform="translate({shut_x} 50) scale({heading} 1)">
      <path class="tape" d="M-4 0H{length + 4}"/>
      <path class="teeth" d="M0 0H{length}"/>
      <rect
        class="slit"
        x="0"
        y="-7"
        width={length}
        height="14"
        style.transform="scaleX({F64(unzipped) / F64(length)})"
      />
      <circle class="goal" cx={length} r="21"/>
    </g>
  </g>
}

// This is drawn over the hands and the mosquito, so it moves aside if it would hide the mosquito.
pub view Pull(zipper: Zipper, turn: Int, is_aside: Bool) {
  heading = if zipper.open > zipper.shut { 1 } else { -1 }
  unzipped = (column_x(zipper.pull) - column_x(zipper.shut)).abs()

  <g transform="translate({column_x(zipper.shut)} 50) scale({heading} 1)" style.--turn={turn}>
    <g class="pull" class.aside={is_aside} style.transform="translateX({unzipped}px)">
      <rect class="slider" x="-19" y="-14" width="38" height="28" rx="9"/>
      <rect class="tab" x="-10" y="-4" width="20" height="46" rx="9"/>
      <circle class="eye" cy="30" r="4.5"/>
    </g>
  </g>
}
