import ../rules/grid { Square }
import ../rules/whine { Fate }
import ./measure { center_x, center_y }

// `turn` is the place in the order of whoever swats it, so that it's flattened as their hand lands.
pub view Mosquito(square: Square, fate: Fate, turn: Int) {
  <g
    class="mosquito {fate.name}"
    style.transform="translate({center_x(square)}px, {center_y(square)}px)"
    style.--turn={turn}
  >
    <g class="alive">
      <circle class="halo" r="40"/>
      <g class="hover"><Insect/></g>
    </g>
    <g class="flattened">
      <path
        class="burst"
        d="M0-52l11 24 25-12-6 27 26 9-24 14 12 25-28-5-9 26-13-24-25 13 5-28-27-8 24-14-12-25 28 4z"
      />
      <text y="8">"SLAP"</text>
    </g>
  </g>
}

pub view Insect() {
  <path class="legs" d="M-4 5l-12 11-3 14M1 6l-3 13 3 13M6 5l9 10 1 13"/>
  <ellipse class="wing" cx="-14" cy="-20" rx="8" ry="20" transform="rotate(-38 -14 -20)"/>
  <ellipse class="wing" cx="1" cy="-23" rx="8" ry="20" transform="rotate(4 1 -23)"/>
  <ellipse class="body" cx="-17" cy="5" rx="17" ry="8" transform="rotate(-22 -17 5)"/>
  <path class="bands" d="M-24 3l4 10M-16-1l4 11"/>
  <circle class="body" cx="1" cy="-1" r="9"/>
  <path class="nose" d="M21 0l19 11"/>
  <circle class="eye" cx="15" cy="-5" r="9"/>
  <circle class="pupil" cx="18" cy="-4" r="4"/>
}
