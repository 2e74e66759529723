// What the fiddler whispers to a player who asks for a hint.
import ./dance { after_calls }
import ./game { Game }
import ./solver { is_hopeless, reunites, shortest_way }

// Take back this many calls, which may be none, and then make these.
pub data Advice { take_back: Size, then_call: List<Size> }

// Whether the dance can't be won by any player who keeps its first `kept` calls.
spec fn is_lost_after(game: Game, kept: Int) -> Bool {
  require 0 <= kept <= game.calls.size

  dancers = after_calls(game.dance.floor, game.dance.start, game.calls[..kept])
  is_hopeless(game.dance.floor, dancers, game.dance.bars - kept)
}

pub fn advise(game: Game) -> Advice {
  spec kept_calls = game.calls.size - result.take_back
  spec resumed = after_calls(game.dance.floor, game.dance.start, game.calls[..kept_calls])

  // Following it wins within the tune, and it takes back no call that could have been kept.
  claim result.take_back <= game.calls.size
  claim reunites(game.dance.floor, resumed, result.then_call)
  claim kept_calls + result.then_call.size <= game.dance.bars
  claim every later in kept_calls + 1..=game.calls.size { is_lost_after(game, later) }

  dance = game.dance
  for take_back in 0..game.calls.size {
    kept = game.calls.size - take_back
    dancers = after_calls(dance.floor, dance.start, game.calls[..kept])
    if shortest_way(dance.floor, dancers, dance.bars - kept) is some(then_call) {
      return Advice { take_back, then_call }
    }
  }

  Advice { take_back: game.calls.size, then_call: dance.solution }
}

// The ring to call now, unless there are calls to take back first.
pub fn Advice.next_call(self) -> Size? {
  if @take_back == 0 { @then_call.first() } else { none }
}

// Advice to take calls back goes on applying while it's being followed.
pub fn Advice.after_undo(self) -> Advice? {
  if @take_back == 0 { none } else { Advice { ..self, take_back: @take_back - 1 } }
}
