// What the fiddler whispers to a player who asks for a hint.
import ./dance { after_calls }
import ./game { Game }
import ./solver { is_hopeless, reunites, shortest_way }

// Take back this many calls, which may be none, and then make these.
pub data Advice { take_back: Size, then_call: List<Size> }

// Whether the dance can't be won by any player who keeps its first `kept` calls.
spec fn is_lost_after(game: Game, kept: Int) -> Bool {
  require 0 <= kept <= game.calls.size

  dancers = after_calls(game.dance.floor, game.dance.start, game.calls[..kept])
  is_hopeless(game.dance.floor, dancers, game.dance.bars - kept)
}

// Following it wins within the tune, and it takes back no call that could have been kept. Its calls
// are the fewest that win, or from the very start, they're the recorded solution.
pub spec fn is_right_for(advice: Advice, game: Game) -> Bool {
  dance = game.dance
  kept = game.calls.size - advice.take_back
  if kept < 0 { return false }
  dancers = after_calls(dance.floor, dance.start, game.calls[..kept])
  reunites(dance.floor, dancers, advice.then_call)
    and kept + advice.then_call.size <= dance.bars
    and (is_hopeless(dance.floor, dancers, advice.then_call.size - 1)
      or (kept == 0 and advice.then_call == dance.solution()))
    and every later in kept + 1..=game.calls.size { is_lost_after(game, later) }
}

pub fn advise(game: Game) -> Advice {
  claim is_right_for(result, game)

  dance = game.dance
  for take_back in 0..game.calls.size {
    kept = game.calls.size - take_back
    dancers = after_calls(dance.floor, dance.start, game.calls[..kept])
    if shortest_way(dance.floor, dancers, dance.bars - kept) is some(then_call) {
      return Advice { take_back, then_call }
    }
  }

  Advice { take_back: game.calls.size, then_call: dance.solution() }
}

// The ring to call now, unless there are calls to take back first.
pub fn Advice.next_call(self) -> Size? {
  claim (result is not none) == (@take_back == 0 and not @then_call.is_empty())
  claim if result is some(ring) { ring == @then_call[0] }

  if @take_back == 0 { @then_call.first() } else { none }
}

// Advice to take calls back goes on applying while it's being followed. Advice to make a call
// was about the places before the undo, so it's dropped.
pub fn Advice.after_undo(self) -> Advice? {
  claim match result {
    some(rest) => rest.take_back + 1 == @take_back and rest.then_call == @then_call
    none => @take_back == 0
  }

  if @take_back == 0 { none } else { Advice { ..self, take_back: @take_back - 1 } }
}
