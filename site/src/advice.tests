import ./dance { Dance }
import ./test_helpers/samples { clover, lineup }

fn game_after(bars: Size, calls: [Size]) -> Game {
  var game = Game(Dance.checked(clover(), lineup("01S3s5!"), bars, [0]) else panic("refused"))
  for ring in calls { _ = game.call(ring) }
  game
}

test "at the start, the advice is the recorded solution" {
  expect advise(game_after(1, [])) == Advice { take_back: 0, then_call: [0] }
}

test "a wrong call is only taken back if the tune has no time to make up for it" {
  // The last ring pulls the first backwards, so the first then needs two steps.
  expect advise(game_after(2, [2])) == Advice { take_back: 1, then_call: [0] }
  expect advise(game_after(3, [2])) == Advice { take_back: 0, then_call: [0, 0] }
}
