// What a call does. The dancers and the arrows both go by `rule_on`, so they can't disagree.
import ./floor { Floor, Way, has_stepped }
import ./guests { Dancer }

// One step of one ring.
pub data Turn { ring: Size, way: Way }

// Which way the called ring turns, and the ring that it drags after it, if any.
pub data Ruling { called: Turn, pulled: Turn? }

pub fn Ruling.turns(self) -> List<Turn> {
  claim result.size <= 2 and result.get(0) == @called and result.get(1) == @pulled

  if @pulled is some(pulled) { [@called, pulled] } else { [@called] }
}

// Whether the rings have turned just as the ruling says, and in its order.
pub spec fn is_carried_out(
  floor: Floor,
  ruling: Ruling,
  before: [Dancer],
  after: [Dancer],
) -> Bool {
  called = ruling.called
  match ruling.pulled {
    none => has_stepped(floor.rings[called.ring], called.way, before, after)
    some(pulled) => any halfway: List<Dancer> {
      has_stepped(floor.rings[called.ring], called.way, before, halfway)
        and has_stepped(floor.rings[pulled.ring], pulled.way, halfway, after)
    }
  }
}

// Decides a call from where the clumsy guest stands before it.
pub fn rule_on(floor: Floor, dancers: [Dancer], ring: Size) -> Ruling {
  proved require dancers.size == floor.place_count and ring < floor.rings.size
  spec has_clumsy = any place in floor.rings[ring].places { dancers[place] == :clumsy }
  claim result.called == Turn { ring, way: if has_clumsy { :anticlockwise } else { :clockwise } }
  claim (result.pulled is not none) == has_clumsy
  claim if result.pulled is some(pulled) {
    pulled.ring == (ring + 1) % floor.rings.size and pulled.way == :anticlockwise
  }

  // A ring never pulls itself, which would turn it twice.
  claim if result.pulled is some(pulled) { pulled.ring != ring }

  if not floor.rings[ring].places.any(place => dancers[place] is :clumsy) {
    return Ruling { called: Turn { ring, way: :clockwise }, pulled: none }
  }

  next = if ring + 1 == floor.rings.size { 0 } else { ring + 1 }
  Ruling {
    called: Turn { ring, way: :anticlockwise },
    pulled: Turn { ring: next, way: :anticlockwise },
  }
}

pub fn after_turn(floor: Floor, dancers: [Dancer], turn: Turn) -> List<Dancer> {
  proved require dancers.size == floor.place_count and turn.ring < floor.rings.size
  claim has_stepped(floor.rings[turn.ring], turn.way, dancers, result)
  claim is_permutation(result, dancers)

  var moved: List<Dancer> = dancers
  floor.rings[turn.ring].step(turn.way, edit moved)
  moved
}

pub fn after_call(floor: Floor, dancers: [Dancer], ring: Size) -> List<Dancer> {
  proved require dancers.size == floor.place_count and ring < floor.rings.size

  // Nobody is lost or doubled, and no place is left empty.
  claim result.size == dancers.size and is_permutation(result, dancers)

  claim is_carried_out(floor, rule_on(floor, dancers, ring), dancers, result)

  ruling = rule_on(floor, dancers, ring)
  moved = after_turn(floor, dancers, ruling.called)
  if ruling.pulled is some(pulled) { after_turn(floor, moved, pulled) } else { moved }
}
