// Encores are made up on the spot. Each comes from its number alone, so its address can be shared.
import random { Rng }
import ./couples { are_side_by_side }
import ./dance { Dance, after_calls }
import ./floor { Floor }
import ./guests { Couple, Dancer }
import ./program { Listing, spare_bars }
import ./solver { shortest_way }
import ./venues { Venue }

pub const encore_count = 999
const max_attempts = 2000

const patrons: List<Text> = [
  "Miller", "Baker", "Parson", "Shepherd", "Tinker", "Beekeeper", "Poacher", "Dairymaid",
]

const styles: List<Text> = ["Jig", "Fancy", "Frolic", "Folly", "Ramble", "Delight", "Muddle"]

// How many couples come, and how many calls they need. The kitchen is too small for long dances.
table recipe(venue: Venue) -> (Size, Size) {
  :yard or :orchard => (3, 5)
  :barn             => (2, 4)
  :kitchen          => (3, 3)
  :green or :hall   => (3, 4)
}

pub fn encore(number: Int) -> Listing? {
  if not (1 <= number <= encore_count) { return none }
  var rng = random.new(number)
  venue = Venue.all[number % Venue.all.size]
  title = "The {patrons[rng.below(patrons.size)]}’s {styles[rng.below(styles.size)]}"
  floor = venue.plan().floor
  (couple_count, length) = recipe(venue)
  for _ in 0..max_attempts {
    dance = attempt(edit rng, floor, couple_count, length) else continue
    return Listing { billing: :encore(number), title, venue, dance }
  }

  none
}

// The encore that's reached by skipping so many after this one, going round from the last to the
// first.
pub fn another_number(number: Int, skipped: Int) -> Int {
  require 1 <= number <= encore_count and 0 <= skipped < encore_count - 1
  claim 1 <= result <= encore_count and result != number

  (number + skipped) % encore_count + 1
}

// Dances some calls first, and then makes couples of guests who've ended up side by side.
fn attempt(edit rng: Rng, floor: Floor, couple_count: Size, length: Size) -> Dance? {
  var start = List.filled_by(floor.place_count, place => Dancer.villager(place))
  start[rng.below(floor.place_count)] = :clumsy
  calls = List.filled_by(length, _ => Size(rng.below(floor.rings.size)))
  var pairs = neighbors(floor, after_calls(floor, start, calls))
  rng.shuffle(edit pairs)

  var waiting = rng.sample(Couple.all, couple_count)
  for (one, other) in pairs {
    if one == :clumsy or other == :clumsy { continue }

    // A villager who's already been made one of a couple is no longer found.
    lead = start.find(one) else continue
    follow = start.find(other) else continue
    couple = waiting.pop() else break
    start[lead] = :lead(couple)
    start[follow] = :follow(couple)
    if are_side_by_side(floor, start, couple) { return none }
  }

  // With a short cut it would be too easy, and its solution wouldn't be the fewest calls.
  if not waiting.is_empty() or shortest_way(floor, start, length - 1) is not none { return none }
  Dance.checked(floor, start, length + spare_bars, calls)
}

fn neighbors(floor: Floor, dancers: [Dancer]) -> List<(Dancer, Dancer)> {
  var pairs = List<(Dancer, Dancer)>()
  for ring in floor.rings {
    for at, place in ring.places {
      pairs.push((dancers[place], dancers[ring.place_beside(at, :clockwise)]))
    }
  }

  pairs
}
