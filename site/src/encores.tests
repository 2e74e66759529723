import ./game { Game }

test "every encore can be made, with its couples apart and no short cut" {
  set_time_limit(120s)
  for number in 1..=encore_count {
    listing = encore(number) else panic("encore {number} wasn't made")
    dance = listing.dance
    expect (dance.couples().size, dance.solution.size) == recipe(listing.venue)
    expect dance.bars == dance.solution.size + 2 and dance.floor == listing.venue.plan().floor
    expect dance.at(:brisk).bars == dance.bars - dance.bars / 3
    expect listing.billing == :encore(number)
    expect not dance.couples().any(couple => Game(dance).is_together(couple))
    expect shortest_way(dance.floor, dance.start, dance.bars)?.size == dance.solution.size
  }
}

test "a number always gives the same encore, and there are none outside the range" {
  expect encore(77) == encore(77) and encore(77)?.dance != encore(83)?.dance
  expect encore(0) is none and encore(1000) is none
}

// Players share these addresses, so a change in how encores are made mustn't change them unnoticed.
test "an encore's address goes on meaning the same dance, on every floor" {
  (number, start) = each(
    (1, ". . Jasper . Luna . . Kit . . . Goldie Barnaby"),
    (2, "Luna Barnaby . Rose . Kit Jasper Tom Goldie"),
    (3, ". . . . Finn Ned Rose Ada Barnaby Tom Pearl . . ."),
    (4, "Jasper . . Ned Goldie . Luna Barnaby Ada . . . . . Kit ."),
    (5, ". . . . Ivy Jasper . . . . . . Luna . . Barnaby . Ned . Ada Robin . . ."),
    (996, "Finn . Barnaby Ivy . . Robin Kit Pearl Goldie"),
  )

  dancers = encore(number)?.dance.start else panic("it wasn't made")
  expect dancers.map(dancer => if dancer is :villager(_) { "." } else { dancer.name() }).join(" ")
    == start
}
