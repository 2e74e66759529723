// A floor is a set of numbered places, joined into rings. Wherever there's a list of dancers,
// `dancers[place]` is whoever stands in that place.
import ./guests { Dancer }

pub type Way = clockwise | anticlockwise

// The places are in clockwise order, and none comes twice.
pub data Ring { places: List<Size> }
  where places.size >= 3 and every later in 0..places.size {
    every earlier in 0..later { places[earlier] != places[later] }
  }

// A place that's in several rings is shared by them.
pub data Floor { place_count: Size, rings: List<Ring> }
  where rings.size >= 2 and every ring in rings {
    every place in ring.places { place < place_count }
  }

// The place that's one step from the ring's place number `at`.
pub fn Ring.place_beside(self, at: Int, way: Way) -> Size {
  require 0 <= at < @places.size
  claim way != :clockwise or result == @places[(at + 1) % @places.size]
  claim way != :anticlockwise or result == @places[(at + @places.size - 1) % @places.size]

  last = @places.size - 1
  match way {
    :clockwise => @places[if at == last { 0 } else { at + 1 }]
    :anticlockwise => @places[if at == 0 { last } else { at - 1 }]
  }
}

// Whether everyone in the ring has taken one step, and nobody else has moved.
pub spec fn has_stepped(ring: Ring, way: Way, before: [Dancer], after: [Dancer]) -> Bool {
  after.size == before.size
    and every at, place in ring.places { after[ring.place_beside(at, way)] == before[place] }
    and every place in 0..before.size { ring.places.has(place) or after[place] == before[place] }
}

pub fn Ring.step(self, way: Way, edit dancers: List<Dancer>) {
  proved require every place in @places { place < dancers.size }
  claim has_stepped(self, way, old dancers, dancers)
  claim is_permutation(dancers, old dancers)

  // One dancer swaps along the whole ring, which moves each of the others a place the other way.
  size = @places.size
  match way {
    :clockwise => for at in reverse 1..size {
      invariant every i in 0..at - 1 { dancers[@places[i]] == (old dancers)[@places[i]] }
      invariant dancers[@places[at - 1]] == (old dancers)[@places[size - 1]]
      invariant every i in at..size { dancers[@places[i]] == (old dancers)[@places[i - 1]] }

      dancers.swap(@places[at - 1], @places[at])
    }
    :anticlockwise => for at in 1..size {
      invariant every i in 0..at - 1 { dancers[@places[i]] == (old dancers)[@places[i + 1]] }
      invariant dancers[@places[at - 1]] == (old dancers)[@places[0]]
      invariant every i in at..size { dancers[@places[i]] == (old dancers)[@places[i]] }

      dancers.swap(@places[at - 1], @places[at])
    }
  }
}
