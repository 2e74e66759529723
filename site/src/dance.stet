// A dance is one puzzle: a floor, a starting arrangement, a tune and a recorded solution.
import ./calls { after_call }
import ./couples { are_all_reunited }
import ./floor { Floor }
import ./guests { Couple, Dancer }

// The clumsy guest has come, nobody is there twice, and nobody's partner is missing.
pub fn is_proper_party(dancers: [Dancer]) -> Bool {
  claim result
    == (dancers.count_of(:clumsy) == 1
      and every dancer in dancers { dancers.count_of(dancer) == 1 }
      and every couple: Couple { dancers.has(:lead(couple)) == dancers.has(:follow(couple)) })

  dancers.has(:clumsy)
    and dancers.all(dancer => dancers.count(other => other == dancer) == 1)
    and Couple.all.all(couple => dancers.has(:lead(couple)) == dancers.has(:follow(couple)))
}

pub fn can_be_called(floor: Floor, calls: [Size]) -> Bool {
  claim result == every ring in calls { ring < floor.rings.size }

  calls.all(ring => ring < floor.rings.size)
}

pub fn after_calls(floor: Floor, dancers: [Dancer], calls: [Size]) -> List<Dancer> {
  proved require dancers.size == floor.place_count and can_be_called(floor, calls)
  claim result.size == dancers.size and is_permutation(result, dancers)
  claim terminates

  // One call does just what that call does, and `one_more_call` goes on from there.
  claim calls.size != 1 or result == after_call(floor, dancers, calls[0])

  if calls.is_empty() { return dancers }
  after_calls(floor, after_call(floor, dancers, calls[0]), calls[1..])
}

pub proof fn one_more_call(floor: Floor, dancers: [Dancer], calls: [Size], ring: Size) {
  require dancers.size == floor.place_count and can_be_called(floor, calls)
  require ring < floor.rings.size
  require dancers.size <= Size.max_items() and calls.size < Size.max_items()
  claim after_calls(floor, dancers, calls + [ring])
    == after_call(floor, after_calls(floor, dancers, calls), ring)

  if calls.size > 0 {
    one_more_call(floor, after_call(floor, dancers, calls[0]), calls[1..], ring)
  }
}

// The tune has one bar for each call that may be made.
pub type Dance {
  pub readonly floor: Floor,
  pub readonly start: List<Dancer>,
  pub readonly bars: Size,
  // This is private, so that app.stet can say who may ask for it.
  solution: List<Size>,
}
  claim @start.size == @floor.place_count and is_proper_party(@start)
  claim not are_all_reunited(@floor, @start)

  // The recorded solution fits the tune, and reunites every couple.
  claim @solution.size <= @bars and can_be_called(@floor, @solution)
  claim are_all_reunited(@floor, after_calls(@floor, @start, @solution))

// This is the only way to make a new dance, and it plays the solution through first.
pub fn Dance.checked(floor: Floor, start: [Dancer], bars: Size, solution: [Size]) -> Dance? {
  claim (result is not none)
    == (start.size == floor.place_count
      and is_proper_party(start)
      and not are_all_reunited(floor, start)
      and solution.size <= bars
      and can_be_called(floor, solution)
      and are_all_reunited(floor, after_calls(floor, start, solution)))

  claim if result is some(dance) {
    dance.floor == floor
      and dance.start == start
      and dance.bars == bars
      and dance.solution == solution
  }

  if start.size != floor.place_count or not is_proper_party(start) { return none }
  if solution.size > bars or not can_be_called(floor, solution) { return none }
  if are_all_reunited(floor, start) { return none }
  if not are_all_reunited(floor, after_calls(floor, start, solution)) { return none }
  Dance { floor, start, bars, solution }
}

pub type Tempo = usual | brisk

// A brisk tune drops a third of the calls, but never one that the recorded solution needs.
pub fn Dance.at(self, tempo: Tempo) -> Dance {
  spec two_thirds = @bars - @bars / 3
  claim tempo != :usual or identical(result, self)
  claim tempo != :brisk
    or result.bars == if @solution.size <= two_thirds { two_thirds } else { @solution.size }

  // It's the same puzzle, it can still be won, and it's never made easier.
  claim result.floor == @floor and result.start == @start and result.solution == @solution
  claim @solution.size <= result.bars <= @bars

  match tempo {
    :usual => self
    :brisk => Dance { ..self, bars: max(@bars - @bars / 3, @par()) }
  }
}

pub fn Dance.solution(self) -> List<Size> {
  claim result == @solution

  @solution
}

// How long the recorded solution is, which gives none of it away.
pub fn Dance.par(self) -> Size { @solution.size }

pub fn Dance.couples(self) -> List<Couple> {
  claim every couple: Couple { result.has(couple) == @start.has(:lead(couple)) }

  Couple.all.filter(couple => @start.has(:lead(couple)))
}
