// The dance that's under way, and all that the player can do to it.
import ./game { Game }
import ./program

pub var listing = program.listings[0]
pub var game = Game(program.listings[0].dance)

pub live plan = @listing.venue.plan()
