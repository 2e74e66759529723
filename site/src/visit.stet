// All the tries at one dance, from choosing it to leaving it, and the help that's been given.
import ./advice { Advice, advise, is_right_for }
import ./calls { Ruling }
import ./couples { count_together }
import ./dance { Dance }
import ./forecast { are_marked, couples_after, landings }
import ./game { Game }
import ./notebook { Notebook }
import ./progress { Stars, stars_for }
import ./signs { is_pulled, way_shown }

pub type Visit {
  pub readonly game: Game,
  pub readonly notebook: Notebook,
  // The latest hint, for as long as it applies.
  pub readonly advice: Advice? = none,
  pub readonly was_helped: Bool = false,
  // Whether the calls so far were made by the page, to show the solution.
  pub readonly is_watching: Bool = false,
}
  // A hint that's on show is right for where the dancers are now, and has a call to name.
  claim if @advice is some(advice) {
    is_right_for(advice, @game) and not advice.then_call.is_empty()
  }

  // What's shown is the recorded solution, from its start.
  claim if @is_watching {
    @game.calls.size <= @game.dance.solution().size
      and @game.calls == @game.dance.solution()[..@game.calls.size]
  }

  // Help is always noted, nothing makes it unseen, and nothing but asking counts as help.
  claim @was_helped or (@advice is none and not @is_watching)
  claim every method { @was_helped or not old @was_helped }
  claim every method except [ask_for_hint, start_watching] { @was_helped == old @was_helped }
  claim every method { identical(@game.dance, old @game.dance) }

  // Only the player's own calls are written down, and nothing else changes the notebook.
  claim identical(@notebook.dance, @game.dance)
  claim every method except [press, go_to_best_try] { identical(@notebook, old @notebook) }

pub fn Visit.new(take dance: Dance) -> Visit {
  claim identical(result.game.dance, dance) and result.game.calls.is_empty()
  claim not result.was_helped
  claim every line: List<Size> { not result.notebook.has(line) }

  Visit { game: Game(dance), notebook: Notebook(dance) }
}

pub fn Visit.stars(self) -> Stars {
  claim result == if @is_watching { 0 } else { stars_for(@game, @was_helped) }

  // Nobody gets a second star for calls that they were told or shown.
  claim result <= 1 or not @was_helped

  if @is_watching { return 0 }
  stars_for(@game, @was_helped)
}

// What came of pressing a ring.
pub type Press = called(Ruling) | only_previewed | refused

// The player's press of a ring ends, while the arrows show `preview`. `began_pulled` is whether the
// ring was marked as pulled when the finger or the button came down.
pub fn Visit.press(edit self, ring: Size, preview: Ruling?, began_pulled: Bool) -> Press {
  spec can_call = old @game.outcome() == :dancing and ring < (old @game).dance.floor.rings.size
  claim (result != :refused) == can_call
  claim (result == :only_previewed)
    == (can_call and (began_pulled or preview?.pulled?.ring == ring))
  claim match result {
    :called(ruling) => ruling == (old @game).ruling(ring)
      and @game.calls == old @game.calls + [ring]
      and not @is_watching
    // Nobody moves, and none of the tune is used.
    :only_previewed => identical(@game, old @game) and @advice == old @advice and not @is_watching
    :refused => identical(self, old self)
  }

  // A press that began on a pulled ring moves nobody, whatever has happened since.
  claim if began_pulled { identical(@game, old @game) }

  // A ring that the player calls never steps against the arrows that it was showing.
  claim if result is :called(ruling) { ruling.called.way == way_shown(old @game, preview, ring) }

  // A call leaves everyone just where its markers showed, with as many couples as it foretold.
  claim if result is :called(_) {
    are_marked(landings(old @game, ring), old @game.dancers(), @game.dancers())
      and couples_after(old @game, ring) == count_together(@game.dance.floor, @game.dancers())
  }

  // It writes down its whole line and that line's beginnings, and any other press writes nothing.
  claim if result is :called(_) {
    every line: List<Size> {
      @notebook.has(line) == ((old @notebook).has(line) or line.is_prefix_of(@game.calls))
    }
  } else {
    identical(@notebook, old @notebook)
  }

  if @game.can_call(ring) and (began_pulled or is_pulled(preview, ring)) {
    @is_watching = false
    return :only_previewed
  }

  ruling = @game.call(ring) else return :refused
  @notebook.write(@game)
  @advice = none
  @is_watching = false
  :called(ruling)
}

// A `can_…` method says whether a button is enabled. If it isn't, that button's own method changes
// nothing, and returns none or false.
pub fn Visit.can_undo(self) -> Bool { not @game.calls.is_empty() }

pub fn Visit.undo(edit self) -> Ruling? {
  claim (result is not none) == old @can_undo()
  claim (result is none) == (old @game.calls).is_empty()
  claim match result {
    some(ruling) => @game.calls == (old @game.calls)[..(old @game.calls).size - 1]
      and ruling == @game.ruling((old @game.calls)[@game.calls.size])
      and @advice == (old @advice)?.after_undo()
      and not @is_watching
    none => identical(self, old self)
  }

  ruling = try @game.undo()
  @advice = @advice?.after_undo()
  @is_watching = false
  ruling
}

pub fn Visit.can_start_over(self) -> Bool { not @game.calls.is_empty() or @is_watching }

pub fn Visit.start_over(edit self) -> Bool {
  claim result == old @can_start_over()
  claim @game.calls.is_empty() and not @is_watching
  claim if result { @advice is none } else { identical(self, old self) }

  if not @can_start_over() { return false }
  @go_to_start()
  true
}

fn Visit.go_to_start(edit self) {
  claim @game.calls.is_empty() and @advice is none and not @is_watching

  @game = Game(@game.dance)
  @advice = none
  @is_watching = false
}

// The line that Best try would go to, unless it's disabled.
fn Visit.best_try(self) -> List<Size>? {
  claim result == if @notebook.best_line() == @game.calls { none } else { @notebook.best_line() }

  line = try @notebook.best_line()
  if line == @game.calls { none } else { line }
}

pub fn Visit.can_go_to_best_try(self) -> Bool { @best_try() is not none }

pub fn Visit.go_to_best_try(edit self) -> Bool {
  claim result == old @can_go_to_best_try()
  claim match (old self).best_try() {
    some(line) => @game.calls == line and @advice is none and not @is_watching
    none => identical(self, old self)
  }

  // It only goes where the player has been, so it adds no line.
  claim identical(self, old self) or (old @notebook).has(@game.calls)
  claim every line: List<Size> { @notebook.has(line) == (old @notebook).has(line) }

  line = @best_try() else return false
  @go_to_start()
  @game = Game.after(@game.dance, line)
  @notebook.write(@game)
  true
}

pub fn Visit.can_hint(self) -> Bool { @game.outcome() != :reunited }

pub fn Visit.ask_for_hint(edit self) -> Bool {
  claim result == old @can_hint()
  claim identical(@game, old @game)
  claim if @game.outcome() == :reunited {
    identical(self, old self)
  } else {
    @advice is not none and not @is_watching
  }

  if not @can_hint() { return false }
  @advice = advise(@game)
  @was_helped = true
  @is_watching = false
  true
}

pub fn Visit.start_watching(edit self) {
  claim @is_watching and @game.calls.is_empty() and @advice is none

  @go_to_start()
  @was_helped = true
  @is_watching = true
}

// The calls that the page may give away, which are none unless the player is watching.
pub fn Visit.shown_solution(self) -> List<Size> {
  claim if @is_watching { result == @game.dance.solution() } else { result.is_empty() }
  claim result.is_empty() or @was_helped

  if @is_watching { @game.dance.solution() } else { [] }
}

// Makes the recorded solution's next call, unless the player has taken over or the dance is won.
pub fn Visit.watch_next_call(edit self) -> Ruling? {
  claim (result is not none) == (old @is_watching and old @game.outcome() != :reunited)
  claim match result {
    some(ruling) => @is_watching
      and @game.calls.size == old @game.calls.size + 1
      and ruling == (old @game).ruling(@game.calls[@game.calls.size - 1])
    none => identical(self, old self)
  }

  if not @is_watching { return none }
  ring = try @game.dance.solution().get(@game.calls.size)
  ruling = try @game.call(ring)
  @advice = none
  ruling
}
