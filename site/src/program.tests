import ./game { Game }
import ./solver { shortest_way }

test "every recorded solution wins when it's played, with two bars to spare" {
  var game = Game(listings[each(0..24)].dance)
  for ring in copy game.dance.solution { expect game.call(ring) is not none }
  expect game.outcome() == :reunited and game.calls_left() == 2
}

test "no dance can be won in fewer calls than its recorded solution" {
  dance = listings[each(0..24)].dance
  expect shortest_way(dance.floor, dance.start, dance.solution.size - 1) is none
}

test "each floor has four dances, one after another" {
  expect listings.map(listing => listing.venue) == Venue.all.flat_map(venue => [venue; 4])
}
