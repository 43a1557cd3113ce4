// The card that covers the tent once the mosquito is out.
import ../game
import ../navigation
import ../nights
import ../rules/address { address_of }
import ../rules/attempt { Attempt }
import ../rules/grades { TentName }
import ../rules/puzzle { stars }
import ../rules/trail { trail_length }
import ../score
import ./share { Share }
import ./star_row { StarRow }

pub view Ending(attempt: Attempt) {
  // The card waits for the last swings to miss. It's inert until then, which also hides it.
  var has_appeared = Window.matches_media("(prefers-reduced-motion: reduce)")

  task wait_for_the_swings {
    await sleep(900ms)
    @has_appeared = true
  }

  (moves, par) = (attempt.moves(), attempt.puzzle.par())

  <div class="ending" inert={not @has_appeared}>
    if game.is_helped {
      <h2>"Fresh air!"</h2>
      <p>"Out in {moves} moves, with help. Only an escape that's all your own earns stars."</p>
    } else {
      <StarRow earned={stars(moves, par)}/>
      <h2>
        if moves < par { "A perfect getaway!" } else { "Fresh air!" }
      </h2>
      <p>{verdict(moves, par)}</p>
      if score.was_on_time {
        <p class="run">"On time! Your run is {nights.run.with_noun("night", "nights")}."</p>
      }
    }
    if game.number == trail_length {
      <p>"That's the end of the trail, but there are always more tents in the wild."</p>
    }
    <div class="choices">
      <button on.click={game.restart()}>"Play again"</button>
      if not game.is_helped { <Share tent={game.name} moves={moves} par={par}/> }
      if game.number < trail_length {
        next = TentName { number: game.number + 1 }
        <a class="button primary" autofocus={@has_appeared} href={address_of(next)}>"Next tent"</a>
      } else {
        <button class="primary" autofocus={@has_appeared} on.click={navigation.go_wild()}>
          "Find a wild tent"
        </button>
      }
    </div>
  </div>
}

fn verdict(moves: Int, par: Int) -> Text {
  if moves < par { return "Out in {moves} moves, which beats par." }
  if moves == par {
    return "Out in {moves} moves, level with par. There's a way in {par - 1}."
  }

  "Out in {moves} moves, {moves - par} over par."
}
