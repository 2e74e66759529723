// The stars that the player has earned.
import json { Json }
import ./game { Game }

pub type Stars = Int where 0 <= it <= 3

pub fn stars_for(game: Game, was_helped: Bool) -> Stars {
  claim (result > 0) == (game.outcome() == :reunited)
  claim (result > 1) == (result > 0 and not was_helped)
  claim (result == 3) == (result > 1 and game.calls.size <= game.dance.solution.size)

  if game.outcome() != :reunited { return 0 }
  if was_helped { return 1 }
  if game.calls.size <= game.dance.solution.size { 3 } else { 2 }
}

// The best result for each dance, by its id.
pub data Progress { best: Map<Text, Stars> = Map() }
Progress is Json

pub fn Progress.stars(self, id: Str) -> Stars { @best.get(id) else 0 }

// Dancing again can't cost a star, here or anywhere else.
pub fn Progress.award(edit self, id: Str, stars: Stars) {
  claim @stars(id) == max((old self).stars(id), stars)
  claim every other, earned in old @best { @stars(other) >= earned }

  if stars > @stars(id) { @best[id] = stars }
}
