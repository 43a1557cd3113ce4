// The picture of the tent, with a button laid over each square.
import ../cursor
import ../game
import ../picture/scene { Scene }
import ../rules/attempt { Attempt }
import ../rules/grid { Square, floor, outside }
import ../rules/whine { can_fly, fate }
import ./ending { Ending }
import ./keys

// Whether a finger or a stylus has been on the board since the mouse last was. Chromium has the
// mouse seem to enter and leave wherever a stylus goes, so only a move or a press shows it's back.
var is_using_touch = false

// Not every stylus can hover, so each is taken for a finger, and only a mouse looks by pointing.
fn is_mouse(pointer: PointerEvent) -> Bool { not pointer.touch and not pointer.pen }

pub view Board(attempt: Attempt) {
  tent = attempt.now()

  <div class="board">
    <Scene
      attempt={attempt}
      look={game.look}
      hint={game.hint}
      has_just_moved={game.has_just_moved}
    />
    <div
      class="squares"
      role="group"
      aria-label="The tent"
      on.pointerdown={@is_using_touch = not is_mouse(event)}
      on.pointerleave={if is_mouse(event) and not @is_using_touch { cursor.point_at(none) }}
    >
      for square in outside + floor key square.name() {
        <SquareButton
          square={square}
          can_fly={can_fly(tent, square) and not game.is_showing}
          is_tab_stop={square == (cursor.square else tent.mosquito)}
        />
      }
    </div>
    if fate(tent) == :free and not game.is_showing { <Ending attempt={attempt}/> }
  </div>
}

view SquareButton(square: Square, can_fly: Bool, is_tab_stop: Bool) {
  <button
    id={cursor.button_id(square)}
    class="plain"
    class.flyable={can_fly}
    tabindex={if is_tab_stop { 0 } else { -1 }}
    aria-label={if can_fly { "Fly to {square.name()}" } else { "Look at {square.name()}" }}
    on.pointerenter={if is_mouse(event) and not @is_using_touch { cursor.point_at(square) }}
    on.pointermove={
      if is_mouse(event) and @is_using_touch { cursor.point_at(square) }
      @is_using_touch = not is_mouse(event)
    }
    on.focus={cursor.point_at(square)}
    on.keydown={
      if event.key is not "Enter" | " " { return }

      // Otherwise the browser would click this square, and the page would hear the key again.
      event.prevent_default()
      event.stop_propagation()
      keys.press(event, square: square)
    }
    on.click={
      cursor.point_at(square)
      if not @is_using_touch or cursor.tap() { game.fly(square) }
    }
  ></button>
}
