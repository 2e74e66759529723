import ./game { Game }
import ./solver { shortest_way }

test "every recorded solution wins when it's played, with two bars to spare" {
  var game = Game(listings[each(0..24)].dance)
  for ring in copy game.dance.solution { expect game.call(ring) is not none }
  expect game.outcome() == :reunited and game.calls_left() == 2
}

test "a brisk tune drops a third of the calls, except that dances 16 and 24 keep all they need" {
  expect listings.map(listing => listing.dance.at(:brisk).bars)
    == [3, 3, 4, 5, 4, 4, 4, 5, 3, 4, 4, 5, 4, 5, 6, 8, 4, 4, 5, 6, 4, 4, 5, 7]
}

test "every recorded solution wins to the brisk tune" {
  var game = Game(listings[each(0..24)].dance.at(:brisk))
  for ring in copy game.dance.solution { expect game.call(ring) is not none }
  expect game.outcome() == :reunited
}

test "no dance can be won in fewer calls than its recorded solution" {
  dance = listings[each(0..24)].dance
  expect shortest_way(dance.floor, dance.start, dance.solution.size - 1) is none
}

test "each floor has four dances, one after another" {
  expect listings.map(listing => listing.venue) == Venue.all.flat_map(venue => [venue; 4])
}
