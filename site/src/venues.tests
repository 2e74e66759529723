test "each floor has the places that its circles make" {
  expect Venue.all.map(venue => venue.plan().spots.size) == [10, 13, 9, 14, 16, 24]
  expect Venue.yard.plan().floor.rings
    == [Ring { places: [0, 1, 2, 3, 4, 5] }, Ring { places: [6, 7, 8, 9, 2, 1] }]
}

test "the ring that's pulled always overlaps the one that pulls it" (venue: Venue) {
  rings = venue.plan().floor.rings
  for at, ring in rings {
    next = rings[(at + 1) % rings.size]
    expect ring.places.count(place => next.places.has(place)) == 2
  }
}

test "a ring's places go clockwise on the screen, round its own circle" (venue: Venue) {
  plan = venue.plan()
  for index, ring in plan.floor.rings {
    center = plan.circles[index].center
    for at, place in ring.places {
      (from, to) = (plan.spots[place], plan.spots[ring.place_beside(at, :clockwise)])
      expect (from.distance_to(center) - venue.radius).abs() < 0.001
      expect (from.x - center.x) * (to.y - center.y) > (from.y - center.y) * (to.x - center.x)
    }
  }
}

test "a spot that's drawn on a circle is in its ring, and no two spots are cramped" (venue: Venue) {
  plan = venue.plan()
  for place, spot in plan.spots {
    expect plan.spots.count(other => other.distance_to(spot) < 95.0) == 1
    for index, circle in plan.circles {
      is_on_circle = (spot.distance_to(circle.center) - circle.radius).abs() < 30.0
      expect is_on_circle == plan.floor.rings[index].places.has(place)
    }
  }
}

test "two dancers who look side by side are, and the rest stand well apart" (venue: Venue) {
  plan = venue.plan()
  step = plan.spots[0].distance_to(plan.spots[1])
  for place, spot in plan.spots {
    for other in 0..place {
      are_neighbors = plan.floor.rings.any(
        ring => ring.places.find(place) is some(at)
          and (ring.place_beside(at, :clockwise) == other
            or ring.place_beside(at, :anticlockwise) == other)
      )
      expect are_neighbors == (spot.distance_to(plan.spots[other]) < 1.4 * step)
    }
  }
}

test "every place has room for a marker, which is plainly at that place" (venue: Venue) {
  plan = venue.plan()
  for place, spot in plan.spots {
    marker = plan.marker_spot(place)
    expect marker.distance_to(spot) < 60.0
    expect plan.spots.count(other => other.distance_to(marker) < 75.0) == 1
    for other in 0..place { expect plan.marker_spot(other).distance_to(marker) > 50.0 }
  }
}
