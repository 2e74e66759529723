import ./test_helpers/samples { clover, lineup }

fn new_game(bars: Size) -> Game {
  Game(Dance.checked(clover(), lineup("01S3s5!"), bars, [0]) else panic("it was refused"))
}

test "reuniting the couple on the last bar wins, and no more calls are taken" {
  var game = new_game(1)
  expect game.call(0) is not none
  expect game.dancers() == lineup("301Ss5!") and game.outcome() == :reunited
  expect game.call(1) is none
}

test "when the tune runs out, a call can still be taken back" {
  var game = new_game(1)
  ruling = game.call(2)
  expect game.outcome() == :out_of_tune and game.call(0) is none
  expect game.undo() == ruling
  expect game.dancers() == lineup("01S3s5!") and game.calls_left() == 1
  expect game.undo() is none
}
