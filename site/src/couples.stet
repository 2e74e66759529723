// The goal of the game, which is to have each couple side by side.
import ./floor { Floor }
import ./guests { Couple, Dancer }

// Whether the couple stand next to each other in some ring, in either order.
pub spec fn are_neighbors(floor: Floor, dancers: [Dancer], couple: Couple) -> Bool {
  require dancers.size == floor.place_count

  any ring in floor.rings {
    any at, place in ring.places {
      spec pair = (dancers[place], dancers[ring.places[(at + 1) % ring.places.size]])
      pair == (:lead(couple), :follow(couple)) or pair == (:follow(couple), :lead(couple))
    }
  }
}

pub fn are_side_by_side(floor: Floor, dancers: [Dancer], couple: Couple) -> Bool {
  proved require dancers.size == floor.place_count
  claim result == are_neighbors(floor, dancers, couple)

  for ring in floor.rings {
    for at, place in ring.places {
      if dancers[place] != :lead(couple) { continue }
      if dancers[ring.place_beside(at, :clockwise)] == :follow(couple) { return true }
      if dancers[ring.place_beside(at, :anticlockwise)] == :follow(couple) { return true }
    }
  }

  false
}

pub fn count_together(floor: Floor, dancers: [Dancer]) -> Size {
  proved require dancers.size == floor.place_count
  claim result == Couple.all.count(couple => are_neighbors(floor, dancers, couple))

  // Only a win has every couple that came.
  spec came = Couple.all.count(couple => dancers.has(:lead(couple)))
  claim result <= came and (result == came) == are_all_reunited(floor, dancers)

  Couple.all.count(couple => are_side_by_side(floor, dancers, couple))
}

pub fn are_all_reunited(floor: Floor, dancers: [Dancer]) -> Bool {
  proved require dancers.size == floor.place_count
  claim result == every couple: Couple {
    not dancers.has(:lead(couple)) or are_side_by_side(floor, dancers, couple)
  }

  dancers.all(dancer => match dancer {
    :lead(couple) => are_side_by_side(floor, dancers, couple)
    else => true
  })
}
