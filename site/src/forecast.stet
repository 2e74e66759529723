// What a call would lead to, which is shown while it's previewed.
import ./calls { after_call }
import ./couples { count_together }
import ./game { Game }
import ./guests { Dancer }

pub data Landing { dancer: Dancer, place: Size }

// Whether the landings are just those of the partners and Barnaby who have changed places.
pub spec fn are_marked(landings: [Landing], before: [Dancer], after: [Dancer]) -> Bool {
  every landing in landings {
    after.get(landing.place) == landing.dancer
      and before.get(landing.place) != landing.dancer
      and landing.dancer is not :villager(_)
  }
    and every place, dancer in after {
      dancer is :villager(_)
        or before.get(place) == dancer
        or any landing in landings { landing.place == place }
    }
}

pub fn landings(game: Game, ring: Size) -> List<Landing> {
  require ring < game.dance.floor.rings.size
  claim are_marked(result, game.dancers(), after_call(game.dance.floor, game.dancers(), ring))

  before = game.dancers()
  var found = List<Landing>()
  for place, dancer in after_call(game.dance.floor, before, ring) {
    if dancer != before[place] and dancer is not :villager(_) {
      found.push(Landing { dancer, place })
    }
  }

  found
}

pub fn couples_after(game: Game, ring: Size) -> Size {
  require ring < game.dance.floor.rings.size

  count_together(game.dance.floor, after_call(game.dance.floor, game.dancers(), ring))
}
