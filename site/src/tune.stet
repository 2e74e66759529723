// Each dance has a little jig of its own in G major, with one bar for each call. A note is a number
// of steps up the scale from the G above middle C.
import random

pub data Bar { root: Int, notes: List<Int> }

const progressions: List<List<Int>> = [[0, 3, 0, -3], [0, -2, 3, -3], [0, 1, -3, 0], [0, 0, 3, -3]]

// Ways to move through a chord, in steps from its root.
const figures: List<List<Int>> = [[0, 2, 4], [4, 2, 0], [0, 1, 2], [2, 1, 0], [4, 3, 2], [2, 4, 2]]

const major_scale = [0, 2, 4, 5, 7, 9, 11]
const g_in_hertz = 392.0

pub fn compose(seed: Int, bars: Size) -> List<Bar> {
  var rng = random.new(seed)
  roots = progressions[rng.below(progressions.size)]
  List.filled_by(bars, bar => {
    root = roots[bar % roots.size]
    Bar { root, notes: figures[rng.below(figures.size)].map(step => root + step) }
  })
}

pub fn frequency(note: Int) -> F64 {
  semitones = 12 * note.floor_div(7) + major_scale[note.floor_mod(7)]
  g_in_hertz * F64(2.0).pow(F64(semitones) / 12.0)
}
