// Finds the shortest way to reunite the couples, by trying every sequence of calls.
import ./calls { after_call }
import ./couples { are_all_reunited }
import ./dance { after_calls, can_be_called }
import ./floor { Floor }
import ./guests { Dancer }

pub spec fn reunites(floor: Floor, dancers: List<Dancer>, calls: List<Size>) -> Bool {
  require dancers.size == floor.place_count and dancers.size <= Size.max_items()

  calls.size <= Size.max_items()
    and can_be_called(floor, calls)
    and are_all_reunited(floor, after_calls(floor, dancers, calls))
}

// Whether every sequence of at most `limit` calls leaves some couple apart.
pub spec fn is_hopeless(floor: Floor, dancers: List<Dancer>, limit: Int) -> Bool {
  require dancers.size == floor.place_count and dancers.size <= Size.max_items()

  every calls: List<Size> { calls.size > limit or not reunites(floor, dancers, calls) }
}

// If no first call leads anywhere, then nothing does.
proof fn hopeless_by_first_call(
  floor: Floor,
  dancers: List<Dancer>,
  limit: Int,
  calls: List<Size>,
) {
  require dancers.size == floor.place_count and dancers.size <= Size.max_items()
  require not are_all_reunited(floor, dancers) and calls.size <= limit
  require every ring in 0..floor.rings.size {
    is_hopeless(floor, after_call(floor, dancers, ring), limit - 1)
  }

  claim not reunites(floor, dancers, calls)

  if 0 < calls.size <= Size.max_items() and can_be_called(floor, calls) {
    prove not reunites(floor, after_call(floor, dancers, calls[0]), calls[1..])
  }
}

fn any_way(floor: Floor, dancers: [Dancer], limit: Size) -> List<Size>? {
  proved require dancers.size == floor.place_count
  claim match result {
    some(calls) => calls.size <= limit and reunites(floor, dancers, calls)
    none => is_hopeless(floor, dancers, limit)
  }

  if are_all_reunited(floor, dancers) { return some([]) }
  if limit == 0 { return none }
  for ring in 0..floor.rings.size {
    if any_way(floor, after_call(floor, dancers, ring), limit - 1) is some(rest) {
      return [ring] + rest
    }
  }

  prove every calls: List<Size> { calls.size > limit or not reunites(floor, dancers, calls) } by {
    if calls.size <= limit { hopeless_by_first_call(floor, dancers, limit, calls) }
  }

  none
}

pub fn shortest_way(floor: Floor, dancers: [Dancer], limit: Size) -> List<Size>? {
  proved require dancers.size == floor.place_count
  claim match result {
    some(calls) => calls.size <= limit
      and reunites(floor, dancers, calls)
      and is_hopeless(floor, dancers, calls.size - 1)
    none => is_hopeless(floor, dancers, limit)
  }

  for length in 0..=limit {
    if any_way(floor, dancers, length) is some(calls) { return calls }
  }

  none
}
