import router
import widgets/shortcuts
import ./game
import ./rules/trail { parse_number }
import ./screen/board { Board }
import ./screen/keys { commands, run }
import ./screen/panel { Panel }

// The address says which tent to play, as in "?tent=7", so a link to one can be shared.
live linked_tent = parse_number(router.query("tent") else "")

task follow_address {
  restart on @linked_tent

  game.open(@linked_tent else 1)
}

view Page() {
  var listener = shortcuts.Listener()

  <div
    class="page dark"
    on.keydown={if @listener.press(event, commands) is some(command) { run(command) }}
  >
    <header>
      <h1>"Whine " <small>"in the"</small> " Tent"</h1>
    </header>
    <main>
      if game.attempt is some(attempt) {
        <Board attempt={attempt} key={game.number}/>
        <Panel attempt={attempt}/>
      } else {
        <p class="pitching" role="status">"Pitching the tent…"</p>
      }
    </main>
  </div>
}
