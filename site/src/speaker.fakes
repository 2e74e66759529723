// Lets a test run in the simulated browser, which has no sound.
pub data Silence {}

pub Silence is Speaker {
  fn play(self, _tone: Tone) {}
}
