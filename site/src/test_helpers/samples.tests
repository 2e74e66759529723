// A small floor on which the tests' answers can be worked out by hand.
import ../floor { Floor, Ring }
import ../guests { Dancer }

// Place 0 is in all three rings, and places 1, 3 and 5 are each in two.
pub fn clover() -> Floor {
  Floor {
    place_count: 7,
    rings: [
      Ring { places: [0, 1, 2, 3] },
      Ring { places: [0, 3, 4, 5] },
      Ring { places: [0, 5, 6, 1] },
    ],
  }
}

// "!" is the clumsy guest, "S" and "s" are a couple, as are "H" and "h", and a digit is a villager.
pub fn lineup(letters: Str) -> List<Dancer> {
  letters.bytes.map(letter => match letter {
    '!' => Dancer.clumsy
    'S' => :lead(:star)
    's' => :follow(:star)
    'H' => :lead(:heart)
    'h' => :follow(:heart)
    else => :villager(Int(letter) - '0')
  })
}
