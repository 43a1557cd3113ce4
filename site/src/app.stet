import router
import ./game
import ./picture/scene { Scene }
import ./rules/trail { parse_number }

// The address says which tent to play, as in "?tent=7", so a link to one can be shared.
live linked_tent = parse_number(router.query("tent") else "")

task follow_address {
  restart on @linked_tent

  game.open(@linked_tent else 1)
}

view Page() {
  <main>
    <h1>"Whine in the Tent"</h1>
    if game.attempt is some(attempt) {
      <Scene attempt={attempt} key={game.number}/>
    } else {
      <p>"Pitching the tent…"</p>
    }
  </main>
}
