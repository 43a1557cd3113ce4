// The picture of the tent, with a button laid over each square.
import ../game
import ../picture/scene { Scene }
import ../rules/attempt { Attempt }
import ../rules/grid { Square, floor, outside }
import ../rules/whine { can_fly }

pub view Board(attempt: Attempt) {
  tent = attempt.now()

  <div class="board">
    <Scene attempt={attempt} has_just_moved={game.has_just_moved}/>
    <div class="squares" role="group" aria-label="The tent">
      for square in outside + floor key square.name() {
        <SquareButton square={square} can_fly={can_fly(tent, square)}/>
      }
    </div>
  </div>
}

view SquareButton(square: Square, can_fly: Bool) {
  <button
    class="plain"
    class.flyable={can_fly}
    aria-label={if can_fly { "Fly to {square.name()}" } else { "Look at {square.name()}" }}
    on.click={game.fly(square)}
  ></button>
}
