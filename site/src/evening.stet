// The dance that's under way, and all that the player can do to it.
import router
import ./address
import ./band
import ./calls { Ruling }
import ./forecast
import ./game { Outcome }
import ./motion { Motion }
import ./presses
import ./tune
import ./visit { Press, Visit }

pub var listing = address.listing()
pub var tempo = address.tempo()
var visit = Visit(@listing.dance.at(@tempo))
pub var movement = Motion {}

// A `press` aims at a ring that was drawn as pulled. A pen counts as a `finger`.
pub type Aimer = pointer | focus | finger | press
data Aim { aimer: Aimer, ring: Size }

// The ring that each aimer is on, if any. The last to arrive is last.
var aims: List<Aim> = []

// The ring that's about to be called, while the solution is being shown.
var shown_ring: Size? = none

pub live game = @visit.game
pub live advice = @visit.advice
pub live was_helped = @visit.was_helped
pub live is_watching = @visit.is_watching
pub live shown_solution = @visit.shown_solution()
pub live plan = @listing.venue.plan()
pub live melody = tune.compose(@listing.number(), @game.dance.bars)
pub live is_dancing = @game.outcome() == :dancing
pub live is_still = @movement.is_still()

pub live poses = @movement.poses(@plan, @game)

// Good news and bad both wait until the dancers have arrived.
pub live shown_outcome = if @is_still { @game.outcome() } else { Outcome.dancing }
pub live joined_couples = @movement.joined_couples(@game)

// What would happen if the ring that's aimed at were called.
live previewed_ring = if @is_watching { @shown_ring } else { @aims.last()?.ring }

pub live preview = if @previewed_ring is some(ring) and @is_dancing and @is_still {
  some(@game.ruling(ring))
} else {
  none
}

// The ring whose last press only previewed it, for as long as that preview lasts.
pub live pressed_ring = @aims.first_where(aim => aim.aimer == :press)?.ring

pub live landings = if @preview is some(ruling) {
  forecast.landings(@game, ruling.called.ring)
} else {
  []
}

// What the notebook says of each ring's call.
pub live entries =
  List.filled_by(@game.dance.floor.rings.size, ring => @visit.notebook.entry(@game.calls + [ring]))

pub live ring_to_redo = @visit.notebook.next_ring(@game.calls)
pub live stars = @visit.stars()
pub live can_start_over = not @game.calls.is_empty() or @is_watching
pub live has_best_try = @visit.best_try() is not none
pub live can_hint = @visit.can_hint()

task follow_address {
  restart on router.url

  @listing = address.listing()
  @tempo = address.tempo()
  @visit = Visit(@listing.dance.at(@tempo))

  // A button that goes doesn't hear that it's been left, and one that stays isn't entered again.
  ring_count = @listing.dance.floor.rings.size
  @aims.retain(aim => aim.ring < ring_count)

  start_over()
  router.replace(@listing.billing.address(@tempo))
}

task animate {
  run while not @is_still

  var last_frame = await Window.next_frame()
  loop {
    now = await Window.next_frame()
    @movement.advance((now - last_frame) / 1000.0)
    last_frame = now
  }
}

task play_ending {
  restart on @shown_outcome

  match @shown_outcome {
    :dancing => return
    :reunited => band.play_flourish()
    :out_of_tune => band.play_sigh()
  }
}

fn wants_motion() -> Bool { not Window.matches_media("(prefers-reduced-motion: reduce)") }

pub fn aim_at(ring: Size, aimer: Aimer) {
  drop_aim(aimer)
  @aims.push(Aim { aimer, ring })
}

pub fn drop_aim(aimer: Aimer) { @aims.retain(aim => aim.aimer != aimer) }

pub fn stop_aiming_at(ring: Size, aimer: Aimer) { @aims.retain(aim => aim != Aim { aimer, ring }) }

pub fn press(ring: Size, preview: Ruling?, began_pulled: Bool) -> Press {
  @visit.press(ring, preview, began_pulled)
}

pub fn redo() {
  if @ring_to_redo is some(ring) { presses.press(ring) }
}

// Dances and plays the call that has just been made.
pub fn perform(ruling: Ruling) {
  if wants_motion() { @movement.show_call(ruling) }
  bar = @melody[@game.calls.size - 1]
  if ruling.pulled is none { band.play_bar(bar) } else { band.play_stumble(bar) }
}

pub fn undo() {
  ruling = @visit.undo() else return
  take_over()
  drop_aim(:press)
  if wants_motion() { @movement.show_undo(ruling) }
}

pub fn start_over() {
  clear_floor()
  @visit.start_over()
}

// This awards no stars. A winning line got its own when it was first danced, and help that has
// been taken since can only make them fewer.
pub fn go_to_best_try() {
  if not @has_best_try { return }
  clear_floor()
  @visit.go_to_best_try()
}

// Ends whatever is being shown, before the dancers are put somewhere else at once.
fn clear_floor() {
  take_over()
  drop_aim(:press)
  @movement = Motion {}
}

pub fn ask_for_hint() {
  if not @can_hint { return }
  take_over()
  @visit.ask_for_hint()
}

pub fn show_solution() {
  start_over()
  @visit.start_watching()
  play_solution()
}

// Each call is previewed for a moment, so that there's time to read its arrows.
action play_solution() {
  restart if running

  for ring in copy @shown_solution {
    @shown_ring = ring
    await sleep(1200ms)
    @shown_ring = none
    ruling = @visit.watch_next_call() else return
    perform(ruling)
    await sleep(1s)
  }
}

// Whatever the player does ends a showing of the solution.
pub fn take_over() {
  play_solution.stop()
  @shown_ring = none
}
