// What's beside the board: which tent this is, the score, and the buttons.
import icons { Icon }
import ../game
import ../player
import ../rules/attempt { Attempt }
import ../rules/tent { Tent }
import ../rules/trail { Campground, campground_of }
import ../rules/whine { fate }
import ./forecast { Forecast }
import ./star_row { StarRow }

pub view Panel(attempt: Attempt) {
  campground = campground_of(game.number)
  is_at_start = attempt.moves() == 0

  <aside>
    <div class="heading">
      <hgroup>
        <h2>
          {
            campground?.title
              else if game.number == player.tonight { "Tonight's tent" } else { "In the wild" }
          }
        </h2>
        <p>"Tent {game.number}" <StarRow earned={player.progress.stars(game.number)}/></p>
      </hgroup>
      <dl>
        <div><dt>"Moves"</dt><dd id="moves">{attempt.moves()}</dd></div>
        <div><dt>"Par"</dt><dd id="par">{attempt.puzzle.par()}</dd></div>
      </dl>
    </div>
    <div class="controls">
      <button
        class.primary={fate(attempt.now()) == :swatted}
        disabled={is_at_start}
        on.click={game.undo()}
      >
        <Icon name={icons.undo_2}/>"Undo"
      </button>
      <button disabled={is_at_start} on.click={game.restart()}>
        <Icon name={icons.rotate_ccw}/>"Restart"
      </button>
    </div>
    <p class="advice" role="status">{advice(attempt.now(), campground)}</p>
    <Forecast attempt={attempt} look={game.look}/>
  </aside>
}

fn advice(tent: Tent, campground: Campground?) -> Text {
  match fate(tent) {
    :swatted => "Swatted! Undo that move, and try somewhere out of reach."
    :free => "You're out!"
    :trapped if tent.zipper.is_open() => "The door is open! Fly out before anyone zips it back."
    :trapped => campground?.tip else "Get the zipper dragged to the green ring, and then fly out."
  }
}
