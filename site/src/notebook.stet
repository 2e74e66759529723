// The lines that the player has danced. A line is a list of calls from the start. Each one sums up
// all the lines that begin with it, so no question has to look through the whole notebook.
import ./couples { are_all_reunited, count_together }
import ./dance { Dance, after_calls }
import ./game { Game, is_line }
import ./guests { Couple, Dancer }

// Where everyone is at the end of a line.
spec fn ending(dance: Dance, line: List<Size>) -> List<Dancer> {
  require is_line(dance, line)

  after_calls(dance.floor, dance.start, line)
}

pub spec fn wins(dance: Dance, line: List<Size>) -> Bool {
  is_line(dance, line) and are_all_reunited(dance.floor, ending(dance, line))
}

pub spec fn score(dance: Dance, line: List<Size>) -> Int {
  opaque
  spec came = Couple.all.count(couple => dance.start.has(:lead(couple)))
  claim 0 <= result <= came
  claim if is_line(dance, line) { wins(dance, line) == (result == came) }

  if not is_line(dance, line) { return 0 }
  dancers = ending(dance, line)
  prove every couple: Couple { dancers.has(:lead(couple)) == dance.start.has(:lead(couple)) }
  proof count_same(
    Couple.all,
    couple => dancers.has(:lead(couple)),
    couple => dance.start.has(:lead(couple)),
  )
  count_together(dance.floor, dancers)
}

// Whether one line ends with more couples side by side, or as many after fewer calls.
pub spec fn is_better(dance: Dance, one: List<Size>, other: List<Size>) -> Bool {
  score(dance, one) > score(dance, other)
    or (score(dance, one) == score(dance, other) and one.size < other.size)
}

// A line, and how it ends.
data Try { calls: List<Size>, together: Size, is_win: Bool }

// A win has the most couples that there can be, so it beats any line that doesn't win.
fn Try.beats(self, other: Try) -> Bool {
  @together > other.together or (@together == other.together and @calls.size < other.calls.size)
}

pub type Notebook {
  pub readonly dance: Dance,
  // For each line in the notebook, the best of those that begin with it.
  best_from: Map<List<Size>, Try> = Map(),
  // The ring that came next, when a line that goes on from this one was last danced.
  next_from: Map<List<Size>, Size> = Map(),
  dead_ends: Set<List<Size>> = Set(),
}
  // Every line could be danced, and has all its beginnings.
  claim every line: List<Size> { not @best_from.has(line) or is_line(@dance, line) }
  claim every line: List<Size> {
    every beginning: List<Size> {
      not (@best_from.has(line) and beginning.is_prefix_of(line)) or @best_from.has(beginning)
    }
  }

  // Each line's best has been danced and begins with it, and no other such line is better.
  claim every line: List<Size> {
    if @best_from.get(line) is some(best) {
      @best_from.has(best.calls)
        and line.is_prefix_of(best.calls)
        and best.together == score(@dance, best.calls)
        and best.is_win == wins(@dance, best.calls)
    }
  }

  claim every line: List<Size> {
    every other: List<Size> {
      if @best_from.get(line) is some(best) and @best_from.has(other) and line.is_prefix_of(other) {
        not is_better(@dance, other, best.calls)
      }
    }
  }

  claim every line, ring in @next_from { @best_from.has(line + [ring]) }
  claim every line in @dead_ends { is_spent(@dance, @best_from, line) }

// Whether every line that begins this way has been danced, and none of them wins.
spec fn is_spent(dance: Dance, danced: Map<List<Size>, Try>, beginning: List<Size>) -> Bool {
  every line: List<Size> {
    not (is_line(dance, line) and beginning.is_prefix_of(line))
      or (danced.has(line) and not wins(dance, line))
  }
}

proof fn spent_by_next_call(dance: Dance, danced: Map<List<Size>, Try>, beginning: List<Size>) {
  require danced.has(beginning) and not wins(dance, beginning)
  require every ring in 0..dance.floor.rings.size { is_spent(dance, danced, beginning + [ring]) }
  claim is_spent(dance, danced, beginning)

  prove every line: List<Size> {
    not (is_line(dance, line) and beginning.is_prefix_of(line))
      or (danced.has(line) and not wins(dance, line))
  } by {
    if is_line(dance, line) and beginning.is_prefix_of(line) and line.size > beginning.size {
      prove is_spent(dance, danced, beginning + [line[beginning.size]])
    }
  }
}

pub spec fn Notebook.has(self, line: List<Size>) -> Bool { @best_from.has(line) }

pub fn Notebook.new(take dance: Dance) -> Notebook {
  claim identical(result.dance, dance) and every line: List<Size> { not result.has(line) }

  Notebook { dance }
}

// Writes down the game's calls, and all their beginnings.
pub fn Notebook.write(edit self, game: Game) {
  proved require identical(game.dance, @dance)
  claim identical(@dance, old @dance)
  claim every line: List<Size> {
    @has(line) == ((old self).has(line) or line.is_prefix_of(game.calls))
  }

  // It's now the latest way on from each of its beginnings, and from nowhere else.
  claim every line: List<Size> {
    if line.is_prefix_of(game.calls) and line.size < game.calls.size {
      @next_ring(line) == game.calls[line.size]
    } else {
      @next_ring(line) == (old self).next_ring(line)
    }
  }

  for made in 0..=game.calls.size {
    invariant identical(@next_from, old @next_from)

    @add(copy game.calls[..made])
  }

  for made, ring in game.calls {
    invariant every line: List<Size> {
      if line.is_prefix_of(game.calls) and line.size < made {
        @next_from.get(line) == game.calls[line.size]
      } else {
        @next_from.get(line) == (old @next_from).get(line)
      }
    }

    @next_from[copy game.calls[..made]] = ring
  }
}

fn Notebook.add(edit self, line: List<Size>) {
  proved require is_line(@dance, line) and every made in 0..line.size { @has(line[..made]) }
  claim identical(@dance, old @dance) and identical(@next_from, old @next_from)
  claim every other: List<Size> { @has(other) == ((old self).has(other) or other == line) }

  if @best_from.has(line) { return }
  dancers = after_calls(@dance.floor, @dance.start, line)
  tried = Try {
    calls: line,
    together: count_together(@dance.floor, dancers),
    is_win: are_all_reunited(@dance.floor, dancers),
  }

  prove tried.together == score(@dance, line) and tried.is_win == wins(@dance, line)
  prove every beginning: List<Size> {
    not beginning.is_prefix_of(line) or beginning == line or @best_from.has(beginning)
  }

  rank(edit @best_from, tried)
  if not tried.is_win and line.size == @dance.bars {
    mark_dead_ends(edit @dead_ends, @dance, @best_from, line)
  }
}

// A new line is the best of those that begin with it, and may be the best from its beginnings.
fn rank(edit best_from: Map<List<Size>, Try>, tried: Try) {
  proved require every made in 0..tried.calls.size { best_from.has(tried.calls[..made]) }
  claim best_from.get(tried.calls) == tried
  claim every line: List<Size> {
    best_from.has(line) == ((old best_from).has(line) or line == tried.calls)
  }

  claim every line: List<Size> {
    line == tried.calls or match (old best_from).get(line) {
      some(best) => best_from.get(line)
        == if line.is_prefix_of(tried.calls) and tried.beats(best) { tried } else { best }
      none => not best_from.has(line)
    }
  }

  for made in 0..tried.calls.size {
    invariant every line: List<Size> {
      match (old best_from).get(line) {
        some(best) => best_from.get(line)
          == if line.size < made and line.is_prefix_of(tried.calls) and tried.beats(best) {
            tried
          } else {
            best
          }
        none => not best_from.has(line)
      }
    }

    edit best = best_from[copy tried.calls[..made]]
    if tried.beats(best) { best = copy tried }
  }

  best_from[tried.calls] = tried
}

// A line that has used up the tune is a dead end, and so is each beginning that has only those
// left.
fn mark_dead_ends(
  edit dead_ends: Set<List<Size>>,
  dance: Dance,
  danced: Map<List<Size>, Try>,
  line: List<Size>,
) {
  proved require is_line(dance, line) and line.size == dance.bars and not wins(dance, line)
  proved require every made in 0..=line.size { danced.has(line[..made]) }
  proved require every other in dead_ends { is_spent(dance, danced, other) }
  claim every other in dead_ends { is_spent(dance, danced, other) }

  dead_ends.add(line)
  for made in reverse 0..line.size {
    invariant every other in dead_ends { is_spent(dance, danced, other) }

    for ring in 0..dance.floor.rings.size {
      invariant every earlier in 0..ring { is_spent(dance, danced, line[..made] + [earlier]) }

      if not dead_ends.has(line[..made] + [ring]) { return }
    }

    proof spent_by_next_call(dance, danced, line[..made])
    dead_ends.add(copy line[..made])
  }
}

// What's known of the lines that begin in some way.
pub type Verdict = untried | won_in(calls: Size) | dead_end | best(together: Size)

pub fn Notebook.verdict(self, beginning: List<Size>) -> Verdict {
  claim (result == :untried) == not @has(beginning)

  // A number is that of a line which has been danced, and no other does better.
  claim if result is :won_in(calls) {
    any line: List<Size> {
      @has(line) and beginning.is_prefix_of(line) and wins(@dance, line) and line.size == calls
    }
  }

  claim if result is :best(together) {
    any line: List<Size> {
      @has(line) and beginning.is_prefix_of(line) and score(@dance, line) == together
    }
  }

  claim every line: List<Size> {
    not (@has(line) and beginning.is_prefix_of(line)) or match result {
      :won_in(calls) => not wins(@dance, line) or calls <= line.size
      :best(together) => not wins(@dance, line) and score(@dance, line) <= together
      else => true
    }
  }

  // Nobody is put off a call that could still win, or that has a way on which they haven't tried.
  claim result != :dead_end or every line: List<Size> {
    not (is_line(@dance, line) and beginning.is_prefix_of(line))
      or (@has(line) and not wins(@dance, line))
  }

  best = @best_from.get(beginning) else return :untried
  if best.is_win { return :won_in(best.calls.size) }
  if @dead_ends.has(beginning) { :dead_end } else { :best(best.together) }
}

pub fn Notebook.next_ring(self, line: List<Size>) -> Size? {
  claim if result is some(ring) { @has(line + [ring]) }

  @next_from.get(line)
}

// There's none until some line ends with a couple side by side.
pub fn Notebook.best_line(self) -> List<Size>? {
  claim match result {
    some(best) => @has(best)
      and is_line(@dance, best)
      and score(@dance, best) > 0
      and every line: List<Size> { not (@has(line) and is_better(@dance, line, best)) }
    none => every line: List<Size> { not @has(line) or score(@dance, line) == 0 }
  }

  // Every line begins with the empty one.
  best = try @best_from.get([])
  if best.together > 0 { best.calls } else { none }
}
