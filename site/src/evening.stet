// The dance that's under way. No other file may hold its Visit, so they read it and change it here.
// What else a change does to the page is in presses.stet, controls.stet and arrivals.stet.
import ./address
import ./calls { Ruling }
import ./dance { Tempo }
import ./program { Listing }
import ./visit { Press, Visit }

pub var listing = address.listing()
pub var tempo = address.tempo()
var visit = Visit(@listing.dance.at(@tempo))

pub live game = @visit.game
pub live advice = @visit.advice
pub live was_helped = @visit.was_helped
pub live is_watching = @visit.is_watching
pub live shown_solution = @visit.shown_solution()
pub live plan = @listing.venue.plan()
pub live is_dancing = @game.outcome() == :dancing

// What the notebook says of each ring's call.
pub live verdicts = List.filled_by(
  @game.dance.floor.rings.size,
  ring => @visit.notebook.verdict(@game.calls + [ring]),
)

pub live ring_to_redo = @visit.notebook.next_ring(@game.calls)
pub live stars = @visit.stars()

pub live can_undo = @visit.can_undo()
pub live can_redo = @ring_to_redo is not none
pub live can_start_over = @visit.can_start_over()
pub live can_go_to_best_try = @visit.can_go_to_best_try()
pub live can_hint = @visit.can_hint()

pub fn begin(take listing: Listing, tempo: Tempo) {
  @listing = listing
  @tempo = tempo
  @visit = Visit(@listing.dance.at(@tempo))
}

pub fn press(ring: Size, preview: Ruling?, began_pulled: Bool) -> Press {
  @visit.press(ring, preview, began_pulled)
}

pub fn undo() -> Ruling? { @visit.undo() }
pub fn start_over() -> Bool { @visit.start_over() }
pub fn go_to_best_try() -> Bool { @visit.go_to_best_try() }
pub fn ask_for_hint() -> Bool { @visit.ask_for_hint() }
pub fn start_watching() { @visit.start_watching() }
pub fn watch_next_call() -> Ruling? { @visit.watch_next_call() }
