// Shows, before a move is made, who would hear it and where their hands would land.
import ../rules/grid { Square }
import ../rules/look { Look, Outlook }
import ../rules/swings { Swing }
import ../rules/tent { Tent }
import ./campers { Hand }
import ./marks { earshot_radius }
import ./measure { at, bearing, center_x, center_y }
import ./mosquito { Insect }

pub view Preview(tent: Tent, look: Look) {
  match look {
    :whine(outlook) => <Whine tent={tent} outlook={outlook}/>
    :blocked(square, _) => <path
      class="no-entry"
      transform={at(square)}
      d="M-14-14l28 28m0-28l-28 28"
    />
    :camper(_) | :nothing => {}
  }
}

// This part goes under the arms and the gear, which it would otherwise wash out.
pub view ReachTint(tent: Tent, look: Look) {
  if look is :camper(who) { <Reach who={who} squares={tent.reachable(who)}/> }
  if look is :whine(outlook) {
    <g class="faint">
      for swing in outlook.swings key swing.who {
        <Reach who={swing.who} squares={swing.reachable}/>
      }
    </g>
  }
}

view Reach(who: Int, squares: [Square]) {
  for square in squares key square.name() {
    <rect
      class="reach camper-{who}"
      transform={at(square)}
      x="-46"
      y="-46"
      width="92"
      height="92"
      rx="10"
    />
  }
}

view Whine(tent: Tent, outlook: Outlook) {
  <g clip-path="url(#tent-floor)">
    <circle class="earshot" transform={at(outlook.square)} r={earshot_radius}/>
  </g>
  for swing in outlook.swings key swing.who {
    <GhostArm shoulder={tent.campers[swing.who].arm.shoulder} swing={swing}/>
  }
  <g
    class="ghost"
    class.fatal={outlook.is_fatal()}
    class.far={not outlook.is_in_range}
    transform={at(outlook.square)}
  >
    <circle r="30"/>
    <g transform="scale(0.7)"><Insect/></g>
  </g>
}

view GhostArm(shoulder: Square, swing: Swing) {
  <g class="camper-{swing.who}">
    <path class="path" d={path_between(shoulder, swing.hand)}/>
    <circle class="landing" transform={at(swing.hand)} r="39"/>
    <g
      class="ghost-hand"
      transform="{at(swing.hand)} rotate({bearing(shoulder, swing.hand)}) scale(0.8)"
    >
      <Hand/>
    </g>
  </g>
}

const places = ["1st", "2nd", "3rd", "4th", "5th", "6th", "7th", "8th"]

// These go over every hand, since one camper may land on a square that ties for another.
pub view Ties(look: Look, pull: Square) {
  if look is :whine(outlook) {
    for swing in outlook.swings key swing.who { <Tie swing={swing} pull={pull}/> }
  }
}

view Tie(swing: Swing, pull: Square) {
  if swing.runners_up.is_empty() { return }

  <g class="camper-{swing.who}">
    for place, square in [swing.hand] + swing.runners_up key place {
      <Place who={swing.who} square={square} label={places[place]} has_pull={square == pull}/>
    }
  </g>
}

// A tied square's place in the order. Each camper has their own corner for it.
view Place(who: Int, square: Square, label: Str, has_pull: Bool) {
  // The pull's tab hangs down between the lower two corners.
  (side, is_lower) = (who % 2 * 2 - 1, who >= 2)
  across = side * if has_pull and is_lower { 38 } else { 24 }

  <g class="place" transform="{at(square)} translate({across} {if is_lower { 36 } else { -36 }})">
    <rect x="-24" y="-13" width="48" height="26" rx="13"/>
    <text y="6">{label}</text>
  </g>
}

// A line from the edge of the camper's head to the edge of the ring where the hand lands.
fn path_between(shoulder: Square, hand: Square) -> Text {
  steps = shoulder.steps_to(hand)
  (across, down) = ((hand.column - shoulder.column) / steps, (hand.row - shoulder.row) / steps)
  gap = if across != 0 and down != 0 { 28 } else { 39 }
  from = "{center_x(shoulder) + across * gap} {center_y(shoulder) + down * gap}"
  "M{from}L{center_x(hand) - across * gap} {center_y(hand) - down * gap}"
}
