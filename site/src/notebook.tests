import ./test_models/jottings { Jotting, Jottings }
import ./program { listings }
import ./words

// The notebook beside its model.
data Trial { notebook: Notebook, model: Jottings }

fn Trial.new(dance: Dance) -> Trial {
  Trial {
    notebook: Notebook(dance),
    model: Jottings { ring_count: dance.floor.rings.size, bars: dance.bars },
  }
}

fn jotting_of(game: Game) -> Jotting {
  Jotting {
    calls: game.calls.map(ring => Int(ring)),
    together: game.dance.couples().count(couple => game.is_together(couple)),
    is_win: game.outcome() == :reunited,
  }
}

// Makes as many of the calls as can be made, and only then writes, as a call after Show me's does.
fn Trial.dance(edit self, calls: [Int]) -> Game {
  var game = Game(@notebook.dance), beginnings = List<Jotting>()
  for ring in calls {
    if game.call(Size(ring % @model.ring_count)) is not none { beginnings.push(jotting_of(game)) }
  }

  if not game.calls.is_empty() { @notebook.write(game) }
  @model.dance(beginnings)
  game
}

// Compares all that's said at each point of the line.
fn Trial.check_along(self, line: [Size]) {
  expect @notebook.best_line()?.map(ring => Int(ring)) == @model.best_line()
  for made in 0..min(line.size + 1, @model.bars) {
    expect @notebook.next_ring(copy line[..made]).map(ring => Int(ring))
      == @model.next_ring(line[..made].map(call => Int(call)))
    for ring in 0..@notebook.dance.floor.rings.size {
      beginning = line[..made] + [ring]
      expect words.describe_verdict(@notebook.verdict(beginning))
        == @model.verdict(beginning.map(call => Int(call)))
    }
  }
}

type RingNumber = Int where 0 <= it < 12
type Calls = List<RingNumber> where it.size <= 7
type Tries = List<Calls> where it.size <= 30

test "the notebook agrees with a plain model, whatever is danced" (tries: Tries) {
  // These have two, three and four rings, and short tunes.
  var trial = Trial(listings[each(1, 3, 6, 9) - 1].dance)
  var danced = List<Game>()
  for calls in tries { danced.push(trial.dance(calls)) }
  for game in danced { trial.check_along(game.calls) }
}

test "the notebook agrees with a plain model as every line is danced, which makes dead ends" {
  set_time_limit(120s)
  var trial = Trial(listings[each(1, 3, 4, 5, 9) - 1].dance)
  (rings, bars) = (trial.model.ring_count, trial.model.bars)

  // Seven has no factor in common with the count, so this takes each line once, in a jumbled order.
  count = rings.pow(bars)
  for at in 0..count {
    game = trial.dance(List.filled_by(bars, bar => at * 7 % count / rings.pow(bar) % rings))
    trial.check_along(game.calls)
  }

  solution = trial.notebook.dance.solution
  expect trial.notebook.verdict([solution[0]]) == :won_in(solution.size)
  expect trial.notebook.dead_ends.size > 0
}

// Dances every line that goes on from the game.
fn dance_every_way(edit notebook: Notebook, edit game: Game) {
  for ring in 0..game.dance.floor.rings.size {
    if game.call(ring) is none { return }
    notebook.write(game)
    dance_every_way(edit notebook, edit game)
    _ = game.undo()
  }
}

test "thousands of lines on the largest floor come to one dead end" {
  set_time_limit(120s)
  dance = listings[23].dance
  var notebook = Notebook(dance), game = Game.after(dance, [1, 1, 1])
  dance_every_way(edit notebook, edit game)
  expect notebook.best_from.size > 5000
  expect notebook.verdict([1, 1, 1]) == :dead_end and notebook.verdict([1, 1]) is :best(_)
}
