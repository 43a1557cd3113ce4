import icons { Icon }
import widgets/toasts
import ./game
import ./navigation
import ./nights
import ./rules/play { Play }
import ./saves
import ./screen/board { Board }
import ./screen/help { Help }
import ./screen/keys
import ./screen/logbook { Logbook }
import ./screen/map { TrailMap }
import ./screen/panel { Panel }
import ./sound

// Only game.fly records stars and nights. That it does so for the player's own escapes alone is
// only tested.
claim never uses saves.record_stars except [game.fly]
claim never uses nights.log_escape except [game.fly]

// Any file can call game.change, but only these fly, undo and restart, since they keep the moves.
claim never uses Play.fly except [game.fly]
claim never uses Play.undo except [game.undo]
claim never uses Play.restart except [game.restart]

// Only the switch changes the grade that's remembered, so opening a link can't.
claim never uses saves.choose_grade except [navigation.switch_to]

// Every sound goes through sound.play_move, which is proved to start none while the sound is off.
claim never uses sound.play except [sound.play_move]

view Page() {
  var shows_map = false
  var shows_logbook = false
  var shows_help = false

  <div class="page dark" on.keydown={keys.press(event)}>
    <header>
      <h1>"Whine " <small>"in the"</small> " Tent"</h1>
      <button class="ghost" on.click={@shows_map = true}><Icon name={icons.tent}/>"Trail"</button>
      <button
        class="ghost"
        on.click={
          nights.catch_up()
          @shows_logbook = true
        }
      >
        <Icon name={icons.calendar_days}/>"Logbook"
      </button>
      <button
        class="ghost icon"
        aria-label={if sound.is_muted { "Turn sound on" } else { "Turn sound off" }}
        on.click={sound.toggle()}
      >
        <Icon name={if sound.is_muted { icons.volume_x } else { icons.volume_2 }}/>
      </button>
      <button class="ghost icon" aria-label="How to play" on.click={@shows_help = true}>
        <Icon name={icons.circle_question_mark}/>
      </button>
    </header>
    <main>
      if game.attempt is some(attempt) {
        <Board attempt={attempt} key={game.openings}/>
      } else {
        <p class="pitching" role="status">"Pitching the tent…"</p>
      }
      <Panel/>
    </main>
    if @shows_help { <Help on.close={@shows_help = false}/> }
    if @shows_map { <TrailMap on.close={@shows_map = false}/> }
    if @shows_logbook and nights.today is some(today) {
      <Logbook today={today} on.close={@shows_logbook = false}/>
    }
    <toasts.ToastList/>
  </div>
}
