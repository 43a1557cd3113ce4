// The whole picture of a tent. It has no state, and only draws the attempt that it's given.
import ../rules/attempt { Attempt }
import ../rules/grid { Square }
import ../rules/hint { Hint }
import ../rules/look { Look }
import ../rules/tent { Tent }
import ../rules/whine { fate, flights, hears }
import ./campers { CamperArm, CamperNumber, Head, SleepingBag }
import ./door { Door, Pull }
import ./gear { Backpack, Flashlight }
import ./marks { Beacon, Commotion, Flights }
import ./mosquito { Mosquito }
import ./preview { Preview, ReachTint, Ties }
import ./scenery { Scenery }

pub view Scene(attempt: Attempt, look: Look, hint: Hint?, has_just_moved: Bool) {
  tent = attempt.now()
  (pull, dots) = (tent.zipper.square(), flights(tent))

  // style.css has this width and height too, to lay the page out around the picture.
  <svg viewBox="-50 -120 900 770" aria-hidden="true" class="scene" class.moved={has_just_moved}>
    <Scenery/>
    <Door zipper={tent.zipper} turn={turn_of_hand_on(tent, pull)}/>
    for who, camper in tent.campers key who { <SleepingBag who={who} camper={camper}/> }
    <ReachTint tent={tent} look={look}/>
    for square in tent.backpacks key square.name() { <Backpack square={square}/> }
    for who, camper in tent.campers key who {
      square = camper.flashlight else continue
      <Flashlight
        square={square}
        face={camper.arm.shoulder}
        is_on={camper.is_lit}
        turn={turn_of_hand_on(tent, square)}
      />
    }
    for who in 0..tent.campers.size {
      <CamperArm who={who} poses={attempt.tents.map(it => it.campers[who].arm)}/>
    }
    for who, camper in tent.campers key who {
      <Head
        who={who}
        camper={camper}
        is_stirring={attempt.moves() > 0 and hears(camper, tent.mosquito)}
      />
    }
    if has_just_moved {
      <Commotion tent={tent} key={attempt.moves()}/>
    }
    <Flights squares={dots.filter(it => it != pull)} key={attempt.moves()}/>
    if hint is some(:fly(to, _)) { <Beacon square={to}/> }
    <Mosquito square={tent.mosquito} fate={fate(tent)} turn={turn_of_hand_on(tent, tent.mosquito)}/>
    // This goes over the mosquito, since a hand may be about to land where that is now.
    <Preview tent={tent} look={look}/>
    <Pull zipper={tent.zipper} turn={turn_of_hand_on(tent, pull)} is_aside={tent.mosquito == pull}/>
    // The pull would hide a dot, and a dot leaves most of the pull showing.
    <Flights squares={dots.filter(it => it == pull)} key={attempt.moves()}/>
    <Ties look={look} pull={pull}/>
    // These come last, since a preview is read by the order in which the campers swing.
    for who, camper in tent.campers key who { <CamperNumber who={who} camper={camper}/> }
  </svg>
}

// The swings are shown one after another, so whatever a hand does has to wait for that hand's turn.
fn turn_of_hand_on(tent: Tent, square: Square) -> Int {
  tent.campers.find_where(camper => camper.arm.hand == square) else 0
}
