// What someone learns by pointing at a square, before they commit to a move.
import ./grid { Square }
import ./swings { Swing, swings }
import ./tent { Tent }
import ./whine { Obstacle, can_fly, fate, obstacle, whine }

pub data Outlook { square: Square, swings: List<Swing>, is_in_range: Bool }

pub fn Outlook.is_fatal(self) -> Bool { @swings.any(swing => swing.hand == @square) }

pub type Look = nothing | camper(Size) | blocked(Square, Obstacle) | whine(Outlook)

// A square that's too far for one flight still has an outlook, which helps with planning ahead.
pub fn look_at(tent: Tent, cursor: Square?) -> Look {
  // Every square that can be flown to has an outlook, which is fatal just if the move would be.
  claim if cursor is some(to) {
    can_fly(tent, to) == (result is :whine(outlook) and outlook.is_in_range)
  }

  claim if result is :whine(outlook) {
    outlook.square == cursor
      and outlook.swings == swings(tent, outlook.square)
      and outlook.is_fatal() == (fate(whine(tent, outlook.square)) == :swatted)
  }

  // Pointing at a head shows that camper's reach, and nobody else's.
  claim every who, camper in tent.campers {
    (result == :camper(who)) == (fate(tent) == :trapped and cursor == camper.arm.shoulder)
  }

  // No two heads share a square, since each is part of an arm.
  prove every camper in tent.campers { camper.arm.covers(camper.arm.shoulder) }

  square = cursor else return :nothing
  if fate(tent) != :trapped { return :nothing }
  match obstacle(tent, square) {
    none => :whine(Outlook { square, swings: swings(tent, square), is_in_range: true })
    some(:too_far) => :whine(Outlook { square, swings: swings(tent, square), is_in_range: false })
    some(:already_there) => :nothing
    some(:camper(who)) => :camper(who)
    some(other) => :blocked(square, other)
  }
}
