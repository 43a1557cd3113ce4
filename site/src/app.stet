import icons { Icon }
import router
import widgets/shortcuts
import ./game
import ./player
import ./rules/trail { parse_number }
import ./screen/board { Board }
import ./screen/keys { commands, run }
import ./screen/map { TrailMap }
import ./screen/panel { Panel }

// The address says which tent to play, as in "?tent=7", so a link to one can be shared.
live linked_tent = parse_number(router.query("tent") else "")

task follow_address {
  restart on @linked_tent

  game.open(@linked_tent else player.suggested_tent())
}

view Page() {
  var listener = shortcuts.Listener()
  var shows_map = false

  <div
    class="page dark"
    on.keydown={if @listener.press(event, commands) is some(command) { run(command) }}
  >
    <header>
      <h1>"Whine " <small>"in the"</small> " Tent"</h1>
      <button class="ghost" on.click={@shows_map = true}><Icon name={icons.tent}/>"Trail"</button>
    </header>
    <main>
      if game.attempt is some(attempt) {
        <Board attempt={attempt} key={game.number}/>
        <Panel attempt={attempt}/>
      } else {
        <p class="pitching" role="status">"Pitching the tent…"</p>
      }
    </main>
    if @shows_map { <TrailMap on.close={@shows_map = false}/> }
  </div>
}
