// The dance that's under way, and all that the player can do to it.
import router
import ./address
import ./aiming
import ./animation
import ./calls { Ruling }
import ./presses
import ./showing
import ./visit { Press, Visit }

pub var listing = address.listing()
pub var tempo = address.tempo()
var visit = Visit(@listing.dance.at(@tempo))

pub live game = @visit.game
pub live advice = @visit.advice
pub live was_helped = @visit.was_helped
pub live is_watching = @visit.is_watching
pub live shown_solution = @visit.shown_solution()
pub live plan = @listing.venue.plan()
pub live is_dancing = @game.outcome() == :dancing

// What the notebook says of each ring's call.
pub live entries =
  List.filled_by(@game.dance.floor.rings.size, ring => @visit.notebook.entry(@game.calls + [ring]))

pub live ring_to_redo = @visit.notebook.next_ring(@game.calls)
pub live stars = @visit.stars()
pub live can_start_over = not @game.calls.is_empty() or @is_watching
pub live has_best_try = @visit.best_try() is not none
pub live can_hint = @visit.can_hint()

task follow_address {
  restart on router.url

  @listing = address.listing()
  @tempo = address.tempo()
  @visit = Visit(@listing.dance.at(@tempo))
  aiming.drop_missing_rings()
  start_over()
  router.replace(@listing.billing.address(@tempo))
}

pub fn press(ring: Size, preview: Ruling?, began_pulled: Bool) -> Press {
  @visit.press(ring, preview, began_pulled)
}

pub fn redo() {
  if @ring_to_redo is some(ring) { presses.press(ring) }
}

pub fn undo() {
  ruling = @visit.undo() else return
  showing.stop()
  aiming.drop_aim(:press)
  animation.show_undo(ruling)
}

pub fn start_over() {
  clear_floor()
  @visit.start_over()
}

// This awards no stars. A winning line got its own when it was first danced, and help that has
// been taken since can only make them fewer.
pub fn go_to_best_try() {
  if not @has_best_try { return }
  clear_floor()
  @visit.go_to_best_try()
}

// Ends whatever is being shown, before the dancers are put somewhere else at once.
fn clear_floor() {
  showing.stop()
  aiming.drop_aim(:press)
  animation.stop()
}

pub fn ask_for_hint() {
  if not @can_hint { return }
  showing.stop()
  @visit.ask_for_hint()
}

pub fn show_solution() {
  start_over()
  @visit.start_watching()
  showing.play()
}

pub fn watch_next_call() -> Ruling? { @visit.watch_next_call() }
