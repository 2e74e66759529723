// Sound leaves the page through this port, so that a test can listen in.
import browser

pub type Instrument = fiddle | bass

// Times are in seconds. The pitch slides to `bend` times what it started at.
pub data Tone { instrument: Instrument, hertz: F64, delay: F64, length: F64, bend: F64 = 1.0 }

pub port Speaker {
  play(tone: Tone)
}

pub data WebAudio {}

// A browser allows sound only after a click or a key press, so this is made for the first tone.
var audio: AudioContext? = none

pub WebAudio is Speaker {
  fn play(self, tone: Tone) { schedule(tone) }
}

fn schedule(tone: Tone) {
  if @audio is none and window.supports("AudioContext") { @audio = AudioContext() }
  context = @audio else return
  start = context.current_time + tone.delay
  end = start + tone.length
  is_bass = tone.instrument == :bass
  volume = if is_bass { 0.14 } else { 0.07 }

  wave = OscillatorNode(context, type: if is_bass { :triangle } else { :sawtooth })
  wave.frequency.set_value_at_time(tone.hertz, start)
  wave.frequency.exponential_ramp_to_value_at_time(tone.hertz * tone.bend, end)
  soften = BiquadFilterNode(context, frequency: 2200.0)
  envelope = GainNode(context, gain: 0.0)
  envelope.gain.set_value_at_time(0.0, start)
  envelope.gain.linear_ramp_to_value_at_time(volume, start + 0.025)
  envelope.gain.linear_ramp_to_value_at_time(volume * 0.6, end - 0.03)
  envelope.gain.linear_ramp_to_value_at_time(0.0, end + 0.05)

  wave.connect(soften)
  soften.connect(envelope)
  envelope.connect(context.destination)
  wave.start(start)
  wave.stop(end + 0.05)
}
