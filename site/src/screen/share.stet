// The button that copies an escape's score, for a friend.
import browser
import router
import ../rules/address { address_of }
import ../rules/grades { TentName, has_grades }
import ../rules/puzzle { stars }

// It isn't given the attempt, so it can't give a square away.
fn boast(tent: TentName, moves: Int, par: Int) -> Text {
  grade = if has_grades(tent.number) { " ({tent.grade.title})" } else { "" }
  earned = stars(moves, par)
  row = "★".repeat(earned) + "☆".repeat(3 - earned)
  "Whine in the Tent {tent.number}{grade}: out in {moves}, par {par} {row}"
}

type Outcome = copied | refused(Text)

pub view Share(tent: TentName, moves: Int, par: Int) {
  var outcome: Outcome? = none

  action share() {
    skip if running

    link = "{window.origin}{router.url.cut('#').0.cut('?').0}{address_of(tent)}"
    text = "{boast(tent, moves, par)}\n{link}"
    @outcome = if await Clipboard.write(text) { :copied } else { :refused(text) }
  }

  <button on.click={share()}>"Share"</button>
  <div class="outcome">
    <div role="status">
      match @outcome {
        some(:copied) => "Copied."
        some(:refused(_)) => "It couldn't be copied, so select it here."
        none => {}
      }
    </div>
    if @outcome is some(:refused(text)) {
      // The game's shortcuts would otherwise take the arrow keys from a field that's read-only.
      <textarea
        aria-label="Text to share"
        readonly
        autofocus
        value={text}
        on.keydown={event.stop_propagation()}
      ></textarea>
    }
  </div>
}
