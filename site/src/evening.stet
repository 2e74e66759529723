// The dance that's under way, and all that the player can do to it.
import ./game { Game }
import ./program

pub var listing = program.listings[0]
pub var game = Game(program.listings[0].dance)

pub live plan = @listing.venue.plan()
pub live is_dancing = @game.outcome() == :dancing

// The ring whose button has the pointer or the keyboard's focus.
var aimed_ring: Size? = none

// What would happen if that ring were called.
pub live preview = if @aimed_ring is some(ring) and @is_dancing {
  some(@game.ruling(ring))
} else {
  none
}

pub fn aim_at(ring: Size) { @aimed_ring = ring }

pub fn stop_aiming_at(ring: Size) {
  if @aimed_ring == ring { @aimed_ring = none }
}

pub fn call(ring: Size) { _ = @game.call(ring) }

pub fn undo() { _ = @game.undo() }

pub fn start_over() { @game = Game(@listing.dance) }
