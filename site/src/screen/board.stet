// The picture of the tent, with a button laid over each square.
import ../game
import ../picture/scene { Scene }
import ../rules/attempt { Attempt }
import ../rules/grid { Square, floor, outside }
import ../rules/whine { can_fly, fate }
import ./ending { Ending }

pub view Board(attempt: Attempt) {
  tent = attempt.now()

  <div class="board">
    <Scene
      attempt={attempt}
      look={game.look}
      hint={game.hint}
      has_just_moved={game.has_just_moved}
    />
    <div
      class="squares"
      role="group"
      aria-label="The tent"
      on.pointerleave={if not event.touch { game.point_at(none) }}
    >
      for square in outside + floor key square.name() {
        <SquareButton
          square={square}
          can_fly={can_fly(tent, square) and not game.is_showing}
          is_tab_stop={square == (game.cursor else tent.mosquito)}
        />
      }
    </div>
    if fate(tent) == :free and not game.is_showing { <Ending attempt={attempt}/> }
  </div>
}

view SquareButton(square: Square, can_fly: Bool, is_tab_stop: Bool) {
  // Not every browser says what made a click, so this is noted as the press begins.
  var is_tap = false

  <button
    id="square-{square.column}-{square.row}"
    class="plain"
    class.flyable={can_fly}
    tabindex={if is_tab_stop { 0 } else { -1 }}
    aria-label={if can_fly { "Fly to {square.name()}" } else { "Look at {square.name()}" }}
    on.pointerenter={if not event.touch { game.point_at(square) }}
    on.focus={game.point_at(square)}
    on.keydown={
      // The mouse and Undo both move the cursor, and leave the focus behind.
      if event.key is not "Enter" | " " { return }
      event.prevent_default()
      if game.cursor is none { game.point_at(square) } else { game.fly_to_cursor() }
    }
    on.pointerdown={@is_tap = event.touch}
    on.pointercancel={@is_tap = false}
    on.click={
      game.point_at(square)
      if @is_tap { game.tap() } else { game.fly(square) }
      @is_tap = false
    }
  ></button>
}

// Moves the cursor by one square, starting from the mosquito.
pub fn step_cursor(across: Int, down: Int) {
  attempt = game.attempt else return
  from = game.cursor else attempt.now().mosquito
  to = Square.at(from.column + across, from.row + down) else from
  game.point_at(to)
  Window.focus("square-{to.column}-{to.row}")
}
