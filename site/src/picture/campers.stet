// A camper is drawn in layers, so that every arm lies over every bag and under every head.
import ../rules/arm { Arm }
import ../rules/tent { Camper }
import ./measure { at, bearing, span, swung_bearing }

pub view SleepingBag(who: Int, camper: Camper) {
  head = camper.arm.shoulder

  <g class="camper-{who}" transform="{at(head)} rotate({bearing(head, camper.feet)})">
    <rect class="pillow" x="-46" y="-43" width="74" height="86" rx="18"/>
    <path class="bag" d="M22-42Q150-46 212-30q30 8 30 30t-30 30Q150 46 22 42z"/>
    <path class="quilting" d="M86-42q12 42 0 84M132-40q12 40 0 80M178-36q12 36 0 72"/>
    <rect class="fold" x="20" y="-44" width="26" height="88" rx="10"/>
  </g>
}

// `poses` has each way that the arm has lain, ending with the present one.
pub view CamperArm(who: Int, poses: [Arm]) {
  arm = poses.last() else return
  length = span(arm.shoulder, arm.hand)

  <g class="arm camper-{who}" transform={at(arm.shoulder)} style.--turn={who}>
    <g class="swivel" style.transform="rotate({swung_bearing(poses).round()}deg)">
      <g class="sleeve" style.transform="scaleX({((length - 24.0) / 100.0).round_to(2)})">
        <rect class="outline" y="-16" width="100" height="32"/>
        <rect class="cloth" y="-13" width="100" height="26"/>
        <path class="stripe" d="M0-5h100M0 5h100"/>
      </g>
      <g class="hand" style.transform="translateX({length.round()}px)">
        <Hand/>
        <rect class="cuff" x="-31" y="-18" width="13" height="36" rx="5"/>
      </g>
    </g>
  </g>
}

pub view Hand() {
  <path class="fingers outline" d={fingers}/>
  <circle class="palm outline" cx="-3" r="20"/>
  <path class="fingers" d={fingers}/>
  <circle class="palm" cx="-3" r="17"/>
}

const fingers = "M4-10l19-9M6-3l24-3M6 4l23 4M3 10l17 10M-7-11l5-17"

// The face stays upright, whichever way the camper lies, so that it's easy to read.
pub view Head(who: Int, camper: Camper, is_stirring: Bool) {
  <g class="head camper-{who}" class.stirring={is_stirring} transform={at(camper.arm.shoulder)}>
    <circle class="face" r="33"/>
    <path class="hair" d={hairdos[who % hairdos.size]}/>
    <circle class="cheek" cx="-19" cy="13" r="6"/>
    <circle class="cheek" cx="19" cy="13" r="6"/>
    if camper.is_lit {
      <path class="features" d="M-19-1l11 4-11 4M19-1l-11 4 11 4M-8 20q4-5 8 0t8 0"/>
    } else if is_stirring {
      <path class="features" d="M-19 5h12M7 5h12M-19-5l12 4M19-5l-12 4M-6 21q6-5 12 0"/>
    } else {
      <path class="features" d="M-19 3q6 7 12 0M7 3q6 7 12 0"/>
      <ellipse class="snore" cy="19" rx="4" ry="4.5"/>
      <text class="zzz" x="26" y="-24" style.animation-delay="{-who * 700}ms">"z"</text>
    }
  </g>
}

pub view CamperNumber(who: Int, camper: Camper) {
  <g class="camper-{who}" transform={at(camper.arm.shoulder)}>
    <circle class="number" cx="-32" cy="-31" r="14"/>
    <text class="digit" x="-32" y="-24">"{who + 1}"</text>
  </g>
}

const hairdos = [
  "M-34 6C-42-44 42-44 34 6Q26-10 8-17-8-6-28-8z",
  "M-33-4Q-40-20-27-25-24-39-10-35 0-44 11-35 25-39 27-25 40-20 33-4 22-17 0-15-22-17-33-4z",
  "M-34 12C-46-46 46-46 34 12L27-10H-27zM-10-32a11 11 0 1 1 20 0z",
  "M-33-6Q-32-28-16-31l-2-9 13 6 7-10 6 10 12-5-1 9Q32-24 33-6 10-22-33-6z",
]
