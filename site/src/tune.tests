test "the notes are in tune" {
  expect [-3, 0, 1, 6, 7].map(note => frequency(note).round())
    == [294.0, 392.0, 440.0, 740.0, 784.0]
}

test "a tune has a bar for each call, and stays on the stave" (seed: Int, bars: u8) {
  tune = compose(seed, bars)
  expect tune.size == bars
  expect tune.all(bar => bar.notes.size == 3 and bar.notes.all(note => -3 <= note <= 7))
}
