// Marks that are drawn over the tent: where the mosquito can go, and what its whine just did.
import ../rules/grid { Square }
import ../rules/tent { Tent }
import ../rules/whine { earshot, hears }
import ./measure { at, square_size }

// The ring lies between the last squares that hear a whine and the first that don't.
pub const earshot_radius = (F64(earshot + 1).sqrt() * F64(square_size)).round()

pub view Flights(squares: [Square]) {
  for square in squares key square.name() {
    <g class="flight" class.exit={not square.is_inside()} transform={at(square)}>
      if square.is_inside() {
        <circle r="11"/>
      } else {
        <circle r="30"/>
        <path d="M0 14v-27m-12 11l12-12 12 12"/>
      }
    </g>
  }
}

// Marks the square that a hint suggests.
pub view Beacon(square: Square) {
  <g class="beacon" transform={at(square)}><circle r="36"/></g>
}

// The whine spreading out, and a puff of dust where each hand comes down.
pub view Commotion(tent: Tent) {
  <g transform={at(tent.mosquito)}>
    <circle class="ripple" r={earshot_radius}/>
    <circle class="ripple echo" r={earshot_radius}/>
  </g>
  for who, camper in tent.campers key who {
    if not hears(camper, tent.mosquito) { continue }
    <g transform={at(camper.arm.hand)} style.--turn={who}><circle class="thud" r="52"/></g>
  }
}
