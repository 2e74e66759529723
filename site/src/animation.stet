// The dancers as they're drawn, which is a little behind the game while they step.
import ./calls { Ruling }
import ./evening
import ./game { Outcome }
import ./motion { Motion }

pub var movement = Motion {}

pub live is_still = @movement.is_still()
pub live poses = @movement.poses(evening.plan, evening.game)

// Good news and bad both wait until the dancers have arrived.
pub live shown_outcome = if @is_still { evening.game.outcome() } else { Outcome.dancing }
pub live joined_couples = @movement.joined_couples(evening.game)

task animate {
  run while not @is_still

  var last_frame = await Window.next_frame()
  loop {
    now = await Window.next_frame()
    @movement.advance((now - last_frame) / 1000.0)
    last_frame = now
  }
}

fn wants_motion() -> Bool { not Window.matches_media("(prefers-reduced-motion: reduce)") }

pub fn show_call(ruling: Ruling) {
  if wants_motion() { @movement.show_call(ruling) }
}

pub fn show_undo(ruling: Ruling) {
  if wants_motion() { @movement.show_undo(ruling) }
}

// Puts everyone where the game has them, at once.
pub fn stop() { @movement = Motion {} }
