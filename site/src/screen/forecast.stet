// A line for each camper, in the order in which they swing. It tells what they'd do about the
// square that's pointed at, or else what they did about the last whine.
import ../rules/attempt { Attempt }
import ../rules/grid { Square }
import ../rules/look { Look }
import ../rules/swings { Swing, swings }
import ../words

pub view Forecast(attempt: Attempt, look: Look, awaits_second_tap: Bool) {
  tent = attempt.now()
  told = whine_to_tell(attempt, look)

  <section class="forecast" aria-live="polite">
    <h3>{words.headline(look, attempt.moves(), tent.mosquito)}</h3>
    if awaits_second_tap { <p class="again">"Tap again to go"</p> }
    <ol>
      for who, camper in tent.campers key who {
        <li class="camper-{who}">
          <span class="number">{who + 1}</span>
          <p>
            <b>"{words.name_of(who)} "</b>
            if told is some((square, all)) {
              <Deed swing={all.first_where(swing => swing.who == who)} whine={square}/>
            } else {
              "{words.at_rest(camper)}"
            }
          </p>
        </li>
      }
    </ol>
  </section>
  <TieOrder/>
}

fn whine_to_tell(attempt: Attempt, look: Look) -> (Square, List<Swing>)? {
  square = attempt.now().mosquito
  match look {
    :whine(outlook) => (outlook.square, outlook.swings)
    :nothing => (square, swings(try attempt.previous(), square))
    else => none
  }
}

view Deed(swing: read Swing?, whine: Square) {
  if swing is some(heard) {
    reason = words.reason(heard)
    <span class.fatal={heard.hand == whine}>{words.deed(heard, whine)}</span>
    if not reason.is_empty() { <small>" {reason}"</small> }
  } else {
    <span class="deaf">"is out of earshot."</span>
  }
}

view TieOrder() {
  <div class="ties">
    <div class="order" aria-hidden="true">
      for place in 1..=9 { <span>{place}</span> }
    </div>
    <p>
      "A hand takes the nearest square it can reach. " <b>"Ties go in reading order:"</b>
      " higher first, then left."
    </p>
  </div>
}
