// What the card's six buttons do, and their keys. A disabled button's key comes here too, so each
// asks the visit first, and goes no further if that refuses.
import ./animation
import ./evening
import ./presses
import ./showing
import ./takeover { take_over }

pub fn undo() {
  ruling = evening.undo() else return
  take_over(:undo)
  animation.show_undo(ruling)
}

pub fn redo() {
  ring = evening.ring_to_redo else return
  presses.press(ring)
}

pub fn start_over() {
  if evening.start_over() { take_over(:start_over) }
}

// This awards no stars. A winning line got its own when it was first danced, and help that has
// been taken since can only make them fewer.
pub fn go_to_best_try() {
  if evening.go_to_best_try() { take_over(:best_try) }
}

pub fn ask_for_hint() {
  if evening.ask_for_hint() { take_over(:hint) }
}

pub fn show_solution() {
  evening.start_watching()
  take_over(:show_me)
  showing.play()
}
