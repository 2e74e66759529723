import ./game { Game }

test "every encore can be made, with its couples apart and no short cut" {
  set_time_limit(120s)
  for number in 1..=encore_count {
    listing = encore(number) else panic("encore {number} wasn't made")
    dance = listing.dance
    expect (dance.couples().size, dance.solution.size) == recipe(listing.venue)
    expect dance.bars == dance.solution.size + 2 and dance.floor == listing.venue.plan().floor
    expect listing.billing == :encore(number)
    expect not dance.couples().any(couple => Game(dance).is_together(couple))
    expect shortest_way(dance.floor, dance.start, dance.bars)?.size == dance.solution.size
  }
}

test "a number always gives the same encore, and there are none outside the range" {
  expect encore(77) == encore(77) and encore(77)?.dance != encore(83)?.dance
  expect encore(0) is none and encore(1000) is none
}
