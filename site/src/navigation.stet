// Which tent to open: the one in the address, or else the one that the player has got to.
import router
import widgets/toasts
import ./game
import ./nights
import ./rules/address { address_of, read_address }
import ./rules/grades { Grade, TentName, in_grade }
import ./rules/trail { TentNumber }
import ./rules/wild { surprise_tent, surprises }
import ./saves
import ./score

// A number's tent, in the grade that was last chosen on the switch.
pub fn in_chosen_grade(number: TentNumber) -> TentName { in_grade(number, saves.chosen_grade) }

// Where to begin, if the address doesn't say. It's chosen once in a visit, so that Back returns
// there even after that tent has been escaped.
var first_tent = in_chosen_grade(score.suggested_tent(nights.tonight))

// The address says which tent to play, as in "?tent=7", so a link to one can be shared.
live address = read_address(router.query("tent"), router.query("grade"))
live wanted_tent = if @address is :names(tent) { tent } else { @first_tent }

task follow_address {
  restart on @wanted_tent

  game.open(@wanted_tent)
}

task tell_of_bad_address {
  run while @address == :bad
  restart on router.url

  toasts.show("There's no such tent.", kind: :warning, duration: 10s)
}

pub fn go_wild() {
  router.push(address_of(in_chosen_grade(surprise_tent(Random.below(surprises)))))
}

pub fn switch_to(grade: Grade) {
  saves.choose_grade(grade)
  if grade != game.name.grade { router.step(address_of(in_grade(game.number, grade))) }
}
