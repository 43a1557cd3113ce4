// The switch between the three tents of a number.
import ../game
import ../navigation
import ../rules/grades { Grade, in_grade }
import ../score
import ./star_row { StarRow }

// These aren't radio buttons, since pressing the one that a link opened is a choice to remember.
pub view GradeSwitch() {
  <div class="grades" role="group" aria-label="Grade">
    for grade in Grade.all {
      earned = score.stars(in_grade(game.number, grade))
      <button
        class="plain"
        aria-label="{grade.title}, {earned.with_noun("star", "stars")}"
        aria-pressed={grade == game.name.grade}
        on.click={navigation.switch_to(grade)}
      >
        {grade.title} <StarRow earned={earned}/>
      </button>
    }
  </div>
}
