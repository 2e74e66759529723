// One try at a dance. Only the calls are kept, and the dancers' places follow from them.
import ./calls { Ruling, Turn, after_call, is_carried_out, rule_on }
import ./couples { are_all_reunited, are_neighbors, are_side_by_side }
import ./dance { Dance, after_calls, can_be_called, one_more_call }
import ./guests { Couple, Dancer }

pub type Outcome = dancing | reunited | out_of_tune

// Whether a player could make these calls: they fit the tune, and none comes after a win.
pub spec fn is_line(dance: Dance, calls: List<Size>) -> Bool {
  calls.size <= min(dance.bars, Size.max_items())
    and can_be_called(dance.floor, calls)
    and every made in 0..calls.size {
      not are_all_reunited(dance.floor, after_calls(dance.floor, dance.start, calls[..made]))
    }
}

pub type Game { pub readonly dance: Dance, pub readonly calls: List<Size> }
  claim @calls.size <= @dance.bars and can_be_called(@dance.floor, @calls)

  // No call is ever made after a win.
  claim every made in 0..@calls.size {
    not are_all_reunited(@dance.floor, after_calls(@dance.floor, @dance.start, @calls[..made]))
  }

pub fn Game.new(take dance: Dance) -> Game {
  claim identical(result.dance, dance) and result.calls.is_empty()
  claim result.dancers() == dance.start and result.outcome() == :dancing

  Game { dance, calls: [] }
}

// The game of a player who has made these calls.
pub fn Game.after(take dance: Dance, take calls: List<Size>) -> Game {
  proved require is_line(dance, calls)
  claim identical(result.dance, dance) and result.calls == calls

  Game { dance, calls }
}

pub fn Game.dancers(self) -> List<Dancer> {
  // Each place has one dancer, and each guest is in just one place.
  claim result.size == @dance.floor.place_count and is_permutation(result, @dance.start)
  claim every guest in @dance.start { result.count_of(guest) == 1 }

  after_calls(@dance.floor, @dance.start, @calls)
}

pub fn Game.calls_left(self) -> Size {
  claim result + @calls.size == @dance.bars

  @dance.bars - @calls.size
}

pub fn Game.is_together(self, couple: Couple) -> Bool {
  claim result == are_neighbors(@dance.floor, @dancers(), couple)

  are_side_by_side(@dance.floor, @dancers(), couple)
}

// Reuniting everyone on the tune's last bar is a win.
pub fn Game.outcome(self) -> Outcome {
  claim (result == :reunited) == every couple in @dance.couples() { @is_together(couple) }
  claim result == :reunited or (result == :dancing) == (@calls.size < @dance.bars)

  // Whoever makes the recorded calls has won.
  claim @calls != @dance.solution() or result == :reunited

  if are_all_reunited(@dance.floor, @dancers()) { return :reunited }
  if @calls_left() == 0 { :out_of_tune } else { :dancing }
}

// What calling this ring would do now, which is what the arrows show.
pub fn Game.ruling(self, ring: Size) -> Ruling {
  require ring < @dance.floor.rings.size
  spec has_clumsy = any place in @dance.floor.rings[ring].places { @dancers()[place] == :clumsy }
  spec next = (ring + 1) % @dance.floor.rings.size
  claim result.called == Turn { ring, way: if has_clumsy { :anticlockwise } else { :clockwise } }
  claim match result.pulled {
    some(pulled) => has_clumsy and pulled.ring == next and pulled.way == :anticlockwise
    none => not has_clumsy
  }

  rule_on(@dance.floor, @dancers(), ring)
}

pub fn Game.can_call(self, ring: Size) -> Bool {
  @outcome() == :dancing and ring < @dance.floor.rings.size
}

// Returns what the call did, or none if the dance is over or has no such ring.
pub fn Game.call(edit self, ring: Size) -> Ruling? {
  claim (result is not none) == (old @outcome() == :dancing and ring < @dance.floor.rings.size)
  claim match result {
    some(ruling) => ruling == (old self).ruling(ring)
      and @calls == old @calls + [ring]
      and @dancers() == after_call(@dance.floor, old @dancers(), ring)
    none => identical(self, old self)
  }

  // The dancers do what was given out beforehand, so nobody is misled by it.
  claim if result is not none {
    is_carried_out(@dance.floor, (old self).ruling(ring), old @dancers(), @dancers())
  }

  claim identical(@dance, old @dance)

  if not @can_call(ring) { return none }
  ruling = @ruling(ring)
  @calls.push(ring)
  proof one_more_call(@dance.floor, @dance.start, old @calls, ring)
  ruling
}

// Takes back the last call, and returns what that call had done.
pub fn Game.undo(edit self) -> Ruling? {
  claim (result is none) == (old @calls).is_empty()
  claim @calls == (old @calls)[..max((old @calls).size - 1, 0)]
  claim identical(@dance, old @dance)

  // Whatever was taken back, the player can dance on.
  claim result is none or @outcome() == :dancing

  // Carrying out the ruling again would put everyone back where they were before the undo.
  claim if result is some(ruling) {
    ruling == @ruling((old @calls)[@calls.size])
      and is_carried_out(@dance.floor, ruling, @dancers(), old @dancers())
  }

  ring = try @calls.pop()
  proof one_more_call(@dance.floor, @dance.start, @calls, ring)
  @ruling(ring)
}
