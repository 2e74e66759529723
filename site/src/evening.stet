// The dance that's under way, and all that the player can do to it.
import router
import ./address
import ./advice { Advice, advise }
import ./band
import ./game { Game, Outcome }
import ./motion { Motion }
import ./progress { stars_for }
import ./scorebook
import ./tune

pub var listing = address.listing()
pub var game = Game(@listing.dance)
pub var movement = Motion {}

// The ring whose button has the pointer or the keyboard's focus.
var aimed_ring: Size? = none

// The latest hint, for as long as it applies.
pub var advice: Advice? = none

// Once a hint or the solution has been seen, starting over doesn't make it unseen.
pub var was_helped = false

// Whether the calls so far were made by the page, to show the solution, and which is next.
pub var is_watching = false
var shown_ring: Size? = none

pub live plan = @listing.venue.plan()
pub live melody = tune.compose(@listing.number(), @game.dance.bars)
pub live is_dancing = @game.outcome() == :dancing
pub live is_still = @movement.is_still()

pub live poses = @movement.poses(@plan, @game)

// Good news and bad both wait until the dancers have arrived.
pub live shown_outcome = if @is_still { @game.outcome() } else { Outcome.dancing }
pub live joined_couples = @movement.joined_couples(@game)

// What would happen if the ring that's aimed at were called.
live previewed_ring = if @is_watching { @shown_ring } else { @aimed_ring }

pub live preview = if @previewed_ring is some(ring) and @is_dancing and @is_still {
  some(@game.ruling(ring))
} else {
  none
}

pub live stars = if @is_watching { 0 } else { stars_for(@game, @was_helped) }
pub live can_hint = @game.outcome() != :reunited

task follow_address {
  restart on router.url

  @listing = address.listing()
  @aimed_ring = none
  @was_helped = false
  start_over()
  router.replace(@listing.address())
}

task animate {
  run while not @is_still

  var last_frame = await Window.next_frame()
  loop {
    now = await Window.next_frame()
    @movement.advance((now - last_frame) / 1000.0)
    last_frame = now
  }
}

task play_ending {
  restart on @shown_outcome

  match @shown_outcome {
    :dancing => return
    :reunited => band.play_flourish()
    :out_of_tune => band.play_sigh()
  }
}

fn wants_motion() -> Bool { not Window.matches_media("(prefers-reduced-motion: reduce)") }

pub fn aim_at(ring: Size) { @aimed_ring = ring }

pub fn stop_aiming_at(ring: Size) {
  if @aimed_ring == ring { @aimed_ring = none }
}

pub fn call(ring: Size) {
  if not @is_dancing { return }
  take_over()
  @advice = none
  perform(ring)
  if @stars > 0 { scorebook.award(@listing, @stars) }
}

fn perform(ring: Size) {
  ruling = @game.call(ring) else return
  if wants_motion() { @movement.show_call(ruling) }
  bar = @melody[@game.calls.size - 1]
  if ruling.pulled is none { band.play_bar(bar) } else { band.play_stumble(bar) }
}

pub fn undo() {
  ruling = @game.undo() else return
  take_over()
  @advice = @advice?.after_undo()
  if wants_motion() { @movement.show_undo(ruling) }
}

pub fn start_over() {
  take_over()
  @game = Game(@listing.dance)
  @movement = Motion {}
  @advice = none
}

pub fn ask_for_hint() {
  if not @can_hint { return }
  take_over()
  @was_helped = true
  @advice = advise(@game)
}

pub fn show_solution() {
  start_over()
  @was_helped = true
  @is_watching = true
  play_solution()
}

// Each call is previewed for a moment, so that there's time to read its arrows.
action play_solution() {
  restart if running

  for ring in copy @game.dance.solution {
    @shown_ring = ring
    await sleep(1200ms)
    @shown_ring = none
    perform(ring)
    await sleep(1s)
  }
}

// Whatever the player does ends a showing of the solution.
fn take_over() {
  play_solution.stop()
  @is_watching = false
  @shown_ring = none
}
