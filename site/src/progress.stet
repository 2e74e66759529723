// The stars that the player has earned.
import json { Json }
import ./game { Game }

pub type Stars = Int where 0 <= it <= 3

pub fn stars_for(game: Game, was_helped: Bool) -> Stars {
  claim (result > 0) == (game.outcome() == :reunited)
  claim (result > 1) == (result > 0 and not was_helped)
  claim (result == 3) == (result > 1 and game.calls.size <= game.dance.solution.size)

  if game.outcome() != :reunited { return 0 }
  if was_helped { return 1 }
  if game.calls.size <= game.dance.solution.size { 3 } else { 2 }
}

// The best result for each dance, by its id.
pub type Progress { best: Map<Text, Stars> = Map() }
  // Dancing again can't cost a star, here or anywhere else.
  claim every method {
    every id: Text { @stars(id) >= (old self).stars(id) }
  }

pub Progress is Json

pub fn Progress.new() -> Progress {
  claim every id: Text { result.stars(id) == 0 }

  Progress {}
}

pub fn Progress.stars(self, id: Str) -> Stars {
  claim if @best.has(id) { @best.get(id) == result } else { result == 0 }

  @best.get(id) else 0
}

pub fn Progress.award(edit self, id: Str, stars: Stars) {
  claim @stars(id) == max((old self).stars(id), stars)

  // No other dance gains or loses by it.
  claim every other: Text { other == id or @stars(other) == (old self).stars(other) }

  if stars > @stars(id) { @best[id] = stars }
}
