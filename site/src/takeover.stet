// What's cut short by each thing that the player does. Every one of them stops Show me.
import ./aiming
import ./animation
import ./showing

// A step is ended where the dancers have to be somewhere else at once.
pub table Cause | ends_pressed_preview: Bool | ends_step: Bool {
  hint          | false                      | false
  press         | true                       | false
  undo          | true                       | false
  start_over    | true                       | true
  best_try      | true                       | true
  show_me       | true                       | true
  new_dance     | true                       | true
}

pub fn take_over(cause: Cause) {
  showing.stop()
  if cause.ends_pressed_preview { aiming.drop_aim(:press) }
  if cause.ends_step { animation.stop() }
}
