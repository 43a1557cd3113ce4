// Puts what the campers do into words, and dates too.
import locale
import time { Date, YearMonth }
import ./rules/grid { Square }
import ./rules/look { Look }
import ./rules/swings { Swing }
import ./rules/tent { Camper }

const names = ["Ada", "Bo", "Cleo", "Dev"]

pub fn name_of(who: Int) -> Str { names[who] }

pub fn headline(look: Look, moves: Int, mosquito: Square) -> Text {
  match look {
    :nothing if moves == 0 => "Pick a dot to fly there and whine"
    :nothing if not mosquito.is_inside() => "You whined from outside"
    :nothing => "You whined at {mosquito.name()}"
    :camper(who) => "The squares that {name_of(who)} can reach now"
    :blocked(_, :backpack) => "A backpack stops arms, and you"
    :blocked(_, :arm) => "You can't stop on an arm"
    :blocked(_, :shut_door) => "The door isn't open yet"
    :blocked(_, _) => "The only way out is the door"
    :whine(outlook) if not outlook.square.is_inside() => if outlook.is_in_range {
      "If you fly out here…"
    } else {
      "Get closer to fly out here"
    }
    :whine(outlook) if outlook.is_in_range => "If you whine at {outlook.square.name()}…"
    :whine(outlook) => "Too far for now, but from {outlook.square.name()}…"
  }
}

pub fn at_rest(camper: Camper) -> Text {
  squares = camper.reach().with_noun("square", "squares")
  if camper.is_lit {
    "can reach {squares} away, now the light's on."
  } else {
    "can reach {squares} away."
  }
}

pub fn deed(swing: Swing, whine: Square) -> Text {
  if swing.hand == whine { return "swats you!" }
  hand = swing.hand.name()
  movement = match swing.zipper {
    :nothing => "slaps {hand}"
    :grabs => "grabs the zipper at {hand}"
    :holds => "keeps hold of the zipper"
    :unzips => "drags the zipper to {hand}"
    :opens => "drags the zipper open"
    :zips_back => "drags the zipper back to {hand}"
    :lets_go => "lets go of the zipper and slaps {hand}"
  }

  lit = swing.lights else return "{movement}."
  "{movement}, and lights up {name_of(lit)}."
}

// Why the hand lands where it does, if that isn't plain.
pub fn reason(swing: Swing) -> Text {
  var reasons = List<Text>()
  if swing.blocked_from is some(square) { reasons.push("The way to {square.name()} is blocked.") }
  if not swing.runners_up.is_empty() { reasons.push(tie(swing.hand, swing.runners_up)) }
  reasons.join(" ")
}

// Height settles a tie if it can, so being further left only counts against the same row.
fn tie(winner: Square, losers: [Square]) -> Text {
  level = losers.filter(square => square.row == winner.row)
  lower = losers.filter(square => square.row > winner.row)
  opening = "{winner.name()} ties with {listed(losers)}"
  if level.is_empty() { return "{opening}, and is higher." }
  if lower.is_empty() { return "{opening}, and is further left." }
  "{opening}. It's further left than {listed(level)}, and higher than {listed(lower)}."
}

fn listed(squares: [Square]) -> Text { squares.map(square => square.name()).join(" and ") }

pub fn month_title(month: YearMonth) -> Text { "{locale.month_name(month.month)} {month.year}" }

pub fn date_title(night: Date) -> Text { "{night.day} {month_title(night.year_month())}" }
