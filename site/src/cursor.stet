// Where on the board the player is looking, by mouse, finger or keys.
import ./rules/grid { Square }
import ./rules/look { Look }

pub var square: Square? = none

// Whether that square has had the first of the two taps that fly there.
var has_first_tap = false

pub fn point_at(to: Square?) {
  if to != @square { forget_tap() }
  @square = to
}

// Taps the cursor's square, and returns whether that's its second tap. The first only looks, even
// if the mouse or the keys had the cursor there.
pub fn tap() -> Bool {
  is_second = @has_first_tap
  @has_first_tap = true
  is_second
}

pub fn forget_tap() { @has_first_tap = false }

pub fn awaits_second_tap(look: Look) -> Bool {
  @has_first_tap and look is :whine(outlook) and outlook.is_in_range
}

// The id of the button that lies over a square, by which the keys move the focus with the cursor.
pub fn button_id(over: Square) -> HtmlName { "square-{over.column}-{over.row}" }
