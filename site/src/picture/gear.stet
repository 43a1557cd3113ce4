// The things that lie about on the floor.
import ../rules/grid { Square }
import ./measure { at, bearing, span }

pub view Backpack(square: Square) {
  <g
    class="backpack"
    transform="{at(square)} rotate({(square.column * 7 + square.row * 11) % 25 - 12})"
  >
    <path class="strap" d="M-11-32q11-18 22 0"/>
    <rect class="pocket" x="-39" y="-2" width="78" height="32" rx="9"/>
    <rect class="pack" x="-30" y="-33" width="60" height="72" rx="17"/>
    <path class="lid" d="M-30-6v-10q0-17 17-17h26q17 0 17 17v10Q0 6-30-6z"/>
    <rect class="pocket" x="-18" y="12" width="36" height="20" rx="6"/>
    <path class="buckles" d="M-14-8v12M14-8v12"/>
  </g>
}

// An unlit beam is still outlined, to show whose face the flashlight points at.
pub view Flashlight(square: Square, face: Square, is_on: Bool, turn: Int) {
  length = span(square, face).round()

  <g
    class="flashlight"
    class.on={is_on}
    transform="{at(square)} rotate({bearing(square, face)})"
    style.--turn={turn}
  >
    <path class="beam" d="M36-15L{length} -50a50 50 0 0 1 0 100L36 15z"/>
    <rect class="barrel" x="-38" y="-12" width="56" height="24" rx="7"/>
    <path class="barrel" d="M12-12l12-8h12v40H24l-12-8z"/>
    <rect class="lens" x="33" y="-18" width="8" height="36" rx="3"/>
    <circle class="switch" cx="-8" r="6"/>
  </g>
}
