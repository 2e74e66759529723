// Show me, which plays the recorded solution.
import ./animation
import ./band
import ./evening

// The ring that's about to be called.
pub var next_ring: Size? = none

// Each call is previewed for a moment, so that there's time to read its arrows.
pub action play() {
  restart if running

  for ring in copy evening.shown_solution {
    @next_ring = ring
    await sleep(1200ms)
    @next_ring = none
    ruling = evening.watch_next_call() else return
    animation.show_call(ruling)
    band.play_call(ruling)
    await sleep(1s)
  }
}

pub fn stop() {
  play.stop()
  @next_ring = none
}
