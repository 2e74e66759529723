// The dance that's under way, and all that the player can do to it.
import router
import ./couples { are_side_by_side }
import ./game { Game, Outcome }
import ./motion { Motion }
import ./program { Listing }
import ./progress { stars_for }
import ./scorebook

pub var listing = listing_at_address()
pub var game = Game(@listing.dance)
pub var movement = Motion {}

// The ring whose button has the pointer or the keyboard's focus.
var aimed_ring: Size? = none

pub live plan = @listing.venue.plan()
pub live is_dancing = @game.outcome() == :dancing
pub live is_still = @movement.is_still()

live origin = @movement.origin(@game.dance.floor, @game.dancers())
pub live poses = @movement.poses(@plan, @origin)

// Good news and bad both wait until the dancers have arrived.
pub live shown_outcome = if @is_still { @game.outcome() } else { Outcome.dancing }

pub live joined_couples = @game.dance.couples().filter(
  couple => @game.is_together(couple) and are_side_by_side(@game.dance.floor, @origin, couple)
)

// What would happen if the ring that's aimed at were called.
pub live preview = if @aimed_ring is some(ring) and @is_dancing and @is_still {
  some(@game.ruling(ring))
} else {
  none
}

pub live stars = stars_for(@game, false)

// An address that names no dance leads to the first that's still to be won.
fn listing_at_address() -> Listing {
  if router.query("dance")?.to_int() is some(number) and program.numbered(number) is some(found) {
    return found
  }

  scorebook.first_unfinished()
}

task follow_address {
  restart on router.url

  @listing = listing_at_address()
  @aimed_ring = none
  start_over()
  router.replace(@listing.address())
}

task animate {
  run while not @is_still

  var last_frame = await Window.next_frame()
  loop {
    now = await Window.next_frame()
    @movement.advance((now - last_frame) / 1000.0)
    last_frame = now
  }
}

fn wants_motion() -> Bool { not Window.matches_media("(prefers-reduced-motion: reduce)") }

pub fn aim_at(ring: Size) { @aimed_ring = ring }

pub fn stop_aiming_at(ring: Size) {
  if @aimed_ring == ring { @aimed_ring = none }
}

pub fn call(ring: Size) {
  ruling = @game.call(ring) else return
  if wants_motion() { @movement.show_call(ruling) }
  if @stars > 0 { scorebook.award(@listing.id, @stars) }
}

pub fn undo() {
  ruling = @game.undo() else return
  if wants_motion() { @movement.show_undo(ruling) }
}

pub fn start_over() {
  @game = Game(@listing.dance)
  @movement = Motion {}
}
