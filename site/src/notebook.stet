// The lines that the player has danced. A line is a list of calls from the start. Each one sums up
// all the lines that begin with it, so no question has to look through the whole notebook.
import ./couples { are_all_reunited, count_together }
import ./dance { Dance, after_calls }
import ./game { Game }

// A line, and how it ends.
data Try { calls: List<Size>, together: Size, is_win: Bool }

// A win has the most couples that there can be, so it beats any line that doesn't win.
fn Try.beats(self, other: Try) -> Bool {
  @together > other.together or (@together == other.together and @calls.size < other.calls.size)
}

pub type Notebook {
  pub readonly dance: Dance,
  // For each line in the notebook, the best of those that begin with it.
  best_from: Map<List<Size>, Try> = Map(),
  // The ring that came next, when a line that goes on from this one was last danced.
  next_from: Map<List<Size>, Size> = Map(),
  dead_ends: Set<List<Size>> = Set(),
}

pub fn Notebook.new(take dance: Dance) -> Notebook { Notebook { dance } }

// Writes down the game's calls, and all their beginnings.
pub fn Notebook.write(edit self, game: Game) {
  for made in 0..=game.calls.size { @add(copy game.calls[..made]) }
  for made, ring in game.calls { @next_from[copy game.calls[..made]] = ring }
}

fn Notebook.add(edit self, line: List<Size>) {
  if @best_from.has(line) { return }
  dancers = after_calls(@dance.floor, @dance.start, line)
  tried = Try {
    calls: line,
    together: count_together(@dance.floor, dancers),
    is_win: are_all_reunited(@dance.floor, dancers),
  }

  @best_from[line] = tried
  for made in 0..line.size {
    edit best = @best_from[copy line[..made]]
    if tried.beats(best) { best = copy tried }
  }

  if tried.is_win or line.size < @dance.bars { return }
  @dead_ends.add(line)
  for made in reverse 0..line.size {
    for ring in 0..@dance.floor.rings.size {
      if not @dead_ends.has(line[..made] + [ring]) { return }
    }

    @dead_ends.add(copy line[..made])
  }
}

// What's known of the lines that begin in some way.
pub type Entry = untried | won_in(calls: Size) | dead_end | best(together: Size)

pub fn Notebook.entry(self, beginning: List<Size>) -> Entry {
  best = @best_from.get(beginning) else return :untried
  if best.is_win { return :won_in(best.calls.size) }
  if @dead_ends.has(beginning) { :dead_end } else { :best(best.together) }
}

pub fn Notebook.next_ring(self, line: List<Size>) -> Size? { @next_from.get(line) }

// There's none until some line ends with a couple side by side.
pub fn Notebook.best_line(self) -> List<Size>? {
  best = try @best_from.get([])
  if best.together > 0 { best.calls } else { none }
}
