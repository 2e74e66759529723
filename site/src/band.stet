// What the fiddle and the bass play, and when.
import storage
import ./animation
import ./calls { Ruling }
import ./evening
import ./motion { seconds_per_turn }
import ./speaker { Instrument, Speaker, Tone }
import ./tune { Bar, compose, frequency }

const seconds_per_beat = seconds_per_turn / 3.0

live mute_setting = storage.slot("two-left-feet.muted", false)
pub live is_muted = @mute_setting.value

pub fn toggle_mute() { @mute_setting.set(not @is_muted) }

pub live melody = compose(evening.listing.number(), evening.game.dance.bars)

// Plays the bar of the call that has just been made.
pub fn play_call(ruling: Ruling) {
  bar = @melody[evening.game.calls.size - 1]
  if ruling.pulled is none { play_bar(bar) } else { play_stumble(bar) }
}

task play_ending {
  restart on animation.shown_outcome

  match animation.shown_outcome {
    :dancing => return
    :reunited => play_flourish()
    :out_of_tune => play_sigh()
  }
}

fn play_bar(bar: Bar) {
  play(:bass, bar.root - 7, beats: 2.0)
  for beat, note in bar.notes { play(:fiddle, note, at: F64(beat)) }
}

// When Barnaby stumbles, the bar comes out backwards, and the bow slips as the next ring is pulled.
fn play_stumble(bar: Bar) {
  play_bar(Bar { ..bar, notes: bar.notes.reversed() })
  play(:bass, bar.root - 8, at: 3.0, beats: 2.0)
  play(:fiddle, bar.root + 2, at: 3.0, beats: 2.5, bend: 0.7)
}

fn play_flourish() {
  for beat, note in [0, 2, 4, 7, 4, 7] { play(:fiddle, note, at: F64(beat) * 0.7) }
  for note in [4, 7, 9] { play(:fiddle, note, at: 4.5, beats: 6.0) }
  play(:bass, -7, at: 4.5, beats: 6.0)
}

fn play_sigh() {
  play(:fiddle, 1, beats: 2.0)
  play(:fiddle, -2, at: 2.0, beats: 4.0, bend: 0.94)
}

// The note starts `at` so many beats from now.
fn play(instrument: Instrument, note: Int, at: F64 = 0.0, beats: F64 = 1.0, bend: F64 = 1.0) {
  if @is_muted { return }
  Speaker.play(Tone {
    instrument,
    hertz: frequency(note),
    delay: at * seconds_per_beat,
    length: beats * seconds_per_beat,
    bend,
  })
}
