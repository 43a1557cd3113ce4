import ./grid { square }
import ./trail { build }

// Tent 1, with a move of the player's own, and then this many moves of a showing.
fn showing(moves: Size) -> Play {
  puzzle = build(1)
  var play = Play(Attempt(puzzle))
  expect play.fly(square("G1")) and not play.take_over()
  play.begin_showing()
  for to in puzzle.escape[..moves] { expect play.show_move(to) }
  play
}

test "a showing can be taken over until its mosquito is out, and then makes no more moves" {
  moves = each(0..=3)
  var play = showing(moves)
  expect play.take_over() == (moves < 3)
  expect not play.show_move(square("G1")) and play.on_board().moves() == moves
}

test "a game that's taken over is the player's own only once it's back at the start" {
  var play = showing(1)
  expect play.take_over() and play.own() is none
  expect play.fly(square("C1")) and play.own() is none
  if each("undo", "restart") == "undo" {
    expect play.undo() and play.own() is none
    expect play.undo()
  } else {
    expect play.restart()
  }

  expect play.fly(square("E1")) and play.own()?.route() == [square("E1")]
}

test "Undo and Restart leave a showing alone, and calling it off returns to the player's move" {
  var play = showing(2)
  expect not play.undo() and not play.restart() and play.on_board().moves() == 2
  play.call_off_showing()
  expect play.shown is none and play.on_board().route() == [square("G1")]
}
