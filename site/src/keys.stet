// The keyboard's shortcuts.
import widgets/shortcuts { Command }
import ./band
import ./controls
import ./evening
import ./presses
import ./venues { ring_name }

pub type Action = call(Size) | undo | redo | start_over | best_try | hint | music

var listener = shortcuts.Listener()

live ring_commands = List.filled_by(evening.plan.circles.size, ring => Command {
  id: Action.call(ring),
  label: "Call ring {ring_name(ring)}",
  keys: ring_name(ring).lower_ascii(),
})

pub live commands = @ring_commands + [
  Command { id: Action.undo, label: "Undo", keys: "z" },
  Command { id: Action.redo, label: "Redo", keys: "y" },
  Command { id: Action.start_over, label: "Start over", keys: "r" },
  Command { id: Action.best_try, label: "Best try", keys: "t" },
  Command { id: Action.hint, label: "Hint", keys: "h" },
  Command { id: Action.music, label: "Music on or off", keys: "m" },
]

pub fn press(key: KeyEvent) {
  // A key that's held down would use up the whole tune.
  if key.repeat { return }
  chosen = @listener.press(key, @commands) else return
  match chosen {
    :call(ring) => presses.press(ring)
    :undo => controls.undo()
    :redo => controls.redo()
    :start_over => controls.start_over()
    :best_try => controls.go_to_best_try()
    :hint => controls.ask_for_hint()
    :music => band.toggle_mute()
  }
}
