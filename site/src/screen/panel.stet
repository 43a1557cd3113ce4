// What's beside the board: which tent this is, the score, the buttons and some advice.
import icons { Icon }
import ../cursor
import ../game
import ../nights
import ../rules/attempt { Attempt }
import ../rules/grades { has_grades }
import ../rules/hint { Hint }
import ../rules/trail { campground_of }
import ../rules/whine { fate, is_boxed_in }
import ../rules/wild { night_of }
import ../score
import ../showing
import ../words
import ./forecast { Forecast }
import ./grade_switch { GradeSwitch }
import ./star_row { StarRow }

// The heading and the switch stay while a tent is being built, so the switch keeps the focus.
pub view Panel() {
  <aside>
    <div class="heading">
      <hgroup>
        <h2>{@place}</h2>
        <p>"Tent {game.number}" <StarRow earned={score.stars(game.name)}/></p>
      </hgroup>
      if game.attempt is some(attempt) {
        <dl>
          <div><dt>"Moves"</dt><dd id="moves">{attempt.moves()}</dd></div>
          <div><dt>"Par"</dt><dd id="par">{attempt.puzzle.par()}</dd></div>
        </dl>
      }
    </div>
    if has_grades(game.number) { <GradeSwitch/> }
    if game.attempt is some(attempt) {
      <Controls attempt={attempt}/>
      <p class="advice" role="status">{advice_on(attempt, game.hint, game.is_showing, @tip)}</p>
      <Forecast attempt={attempt} look={game.look} awaits_second_tap={@awaits_second_tap}/>
    }
  </aside>
}

live awaits_second_tap = cursor.awaits_second_tap(game.look) and not game.is_showing

live campground = campground_of(game.number)
live date = night_of(game.number).map(night => words.date_title(night))

live wild_place = if game.number == nights.tonight {
  "Tonight's tent"
} else {
  @date else "In the wild"
}

live place = @campground?.title else @wild_place
live usual_tip = @campground?.tip else "Get the zipper dragged to the green ring, and then fly out."

live tip = if game.is_helped {
  "You took over, so this try earns no stars, and isn't kept. Restart to play for stars."
} else {
  @usual_tip
}

view Controls(attempt: Attempt) {
  live guard = showing.second_tap_guard()

  is_at_start = attempt.moves() == 0
  outcome = fate(attempt.now())
  is_stuck = outcome == :swatted or is_boxed_in(attempt.now())

  <div class="controls">
    if game.is_showing {
      <button class="primary" autofocus on.click={@guard.let_me_try()}>"Let me try"</button>
      if showing.can_take_over {
        <button on.click={showing.take_over()}>"Take over"</button>
      }
    } else {
      <button
        class.primary={is_stuck}
        disabled={is_at_start}
        on.click={if not @guard.is_up { game.undo() }}
      >
        <Icon name={icons.undo_2}/>"Undo"
      </button>
      <button disabled={is_at_start} on.click={if not @guard.is_up { game.restart() }}>
        <Icon name={icons.rotate_ccw}/>"Restart"
      </button>
      <button disabled={outcome == :free} on.click={game.ask_for_hint()}>
        <Icon name={icons.lightbulb}/>"Hint"
      </button>
      <button on.click={showing.begin()}><Icon name={icons.play}/>"Show me"</button>
    }
  </div>
}

fn advice_on(attempt: Attempt, hint: Hint?, is_showing: Bool, tip: Str) -> Text {
  if is_showing {
    return "Here's one way out, in {attempt.puzzle.escape.size} moves."
  }

  match hint {
    some(:fly(to, _)) if not to.is_inside() => return "Fly out of the door, at the arrow!"
    some(:fly(to, total)) => return "Try {to.name()}. You could be out in {total} moves in all."
    some(:undo(moves)) =>
      return "There's no way out from here. Undo {moves.with_noun("move", "moves")}."
    none => {}
  }

  match fate(attempt.now()) {
    :swatted => "Swatted! Undo that move, and try somewhere out of reach."
    :free => "You're out!"
    :trapped if is_boxed_in(attempt.now()) => "Boxed in! Undo that move."
    :trapped if attempt.now().zipper.is_open() =>
      "The door is open! Fly out before it's zipped back."
    :trapped => tip
  }
}
