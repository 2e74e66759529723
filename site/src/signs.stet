// What each ring's arrows have to say. `preview` is the ruling on the call that's being aimed at.
import ./calls { Ruling }
import ./floor { Way }
import ./game { Game }

// Whether the ring is marked "pulled".
pub fn is_pulled(preview: Ruling?, ring: Size) -> Bool { preview?.pulled?.ring == ring }

// A ring's part in the call that's being aimed at. When there's no such call, it's `resting`.
pub type Part = resting | called | pulled | left_out

pub fn part_in(preview: Ruling?, ring: Size) -> Part {
  claim (result == :resting) == (preview is none)
  claim if preview is some(ruling) {
    (result == :called) == (ruling.called.ring == ring)
      and (result != :left_out) == ruling.turns().any(turn => turn.ring == ring)
  }

  ruling = preview else return :resting
  if ruling.called.ring == ring { return :called }
  if is_pulled(preview, ring) { :pulled } else { :left_out }
}

// A ring's arrows show its own call, except while the call that's aimed at would pull it.
pub fn way_shown(game: Game, preview: Ruling?, ring: Size) -> Way {
  require ring < game.dance.floor.rings.size
  claim preview?.pulled?.ring == ring or result == game.ruling(ring).called.way

  // No ring that's about to turn has arrows that point the other way.
  claim every aimed in 0..game.dance.floor.rings.size {
    preview != game.ruling(aimed)
      or every turn in game.ruling(aimed).turns() { turn.ring != ring or turn.way == result }
  }

  if preview?.pulled is some(pulled) and pulled.ring == ring { return pulled.way }
  game.ruling(ring).called.way
}
