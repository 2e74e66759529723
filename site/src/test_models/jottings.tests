// A plain model of the notebook, from README.md's words. It looks through every line each time.

pub data Jotting { calls: List<Int>, together: Int, is_win: Bool }

// `lines` is in the order that they were first danced, and `history` has every time that one was.
pub data Jottings {
  ring_count: Int,
  bars: Int,
  lines: List<Jotting> = [],
  history: List<Jotting> = [],
}

// `beginnings` ends with the whole line.
pub fn Jottings.dance(edit self, beginnings: [Jotting]) {
  @history += beginnings
  for line in beginnings {
    if not @lines.has(line) { @lines.push(line) }
  }
}

pub fn Jottings.verdict(self, beginning: [Int]) -> Text {
  lines = @lines.filter(line => line.calls.starts_with(beginning))
  most = lines.map(line => line.together).max() else return "untried"
  if lines.filter(line => line.is_win).map(line => line.calls.size).min() is some(fewest) {
    return "won in {fewest}"
  }

  ways_on = @ring_count.pow(@bars - beginning.size)
  if lines.count(line => line.calls.size == @bars) == ways_on { "dead end" } else { "best {most}" }
}

pub fn Jottings.next_ring(self, calls: [Int]) -> Int? {
  latest = try @history.last_where(line => line.calls.starts_with(calls) and line.calls != calls)
  latest.calls[calls.size]
}

pub fn Jottings.best_line(self) -> List<Int>? {
  @lines
    .filter(line => line.together > 0)
    .sorted_by(line => (-line.together, line.calls.size))
    .first()?.calls
}
