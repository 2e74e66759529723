// The evening's dances, in order. They're made when the page is built, so a recorded solution that
// didn't work, or didn't fit its tune, would stop the build.
import ./dance { Dance, Tempo }
import ./guests { Dancer }
import ./venues { Venue }

// Each usual tune has this many bars more than the shortest solution needs.
pub const spare_bars = 2

// Stars are saved by a recorded dance's `id`, so the program can be put in another order.
pub type Billing = recorded(number: Int, id: Text) | encore(number: Int)

// A dance as it's announced, with its usual tune.
pub data Listing { billing: Billing, title: Text, venue: Venue, dance: Dance }

pub fn Listing.number(self) -> Int {
  match @billing {
    :recorded(number, _) | :encore(number) => number
  }
}

pub fn Billing.address(self, tempo: Tempo) -> Href {
  match (self, tempo) {
    (:recorded(number, _), :usual) => "?dance={number}"
    (:recorded(number, _), :brisk) => "?dance={number}&tune=brisk"
    (:encore(number), :usual) => "?encore={number}"
    (:encore(number), :brisk) => "?encore={number}&tune=brisk"
  }
}

// The recorded dance that follows this one.
pub fn Listing.next(self) -> Listing? {
  if @billing is :recorded(number, _) { numbered(number + 1) } else { none }
}

pub fn numbered(number: Int) -> Listing? {
  listings.first_where(listing => listing.number() == number)
}

// A start has one letter for each place, as `read_start` explains.
table Recorded   | title: Str              | venue: Venue | start: Str                 | solution: Str {
  first_steps    | "First Steps"           | :yard        | "s.......!S"               | "AA"
  enter_barnaby  | "Enter Barnaby"         | :yard        | ".S..s..!.."               | "BB"
  mind_your_toes | "Mind Your Toes"        | :yard        | "hSHs..!..."               | "ABB"
  last_orders    | "Last Orders"           | :yard        | ".HsUhSu!.."               | "BBBAA"
  three_sheaves  | "Three Sheaves"         | :barn        | "....d.!D....."            | "BAC"
  owl            | "Owl in the Rafters"    | :barn        | ".!Lm.....M..l"            | "ACB"
  hay            | "Hay in His Boots"      | :barn        | "H!m.......hM."            | "BCAB"
  threshers      | "The Thresher’s Reel"   | :barn        | "S.Ls.Hh...!l."            | "CCCAB"
  kettle         | "Put the Kettle On"     | :kitchen     | "sD..!.d.S"                | "AB"
  spilt_milk     | "Spilt Milk"            | :kitchen     | "L..d.lD.!"                | "DCB"
  cooks          | "Too Many Cooks"        | :kitchen     | ".hsDSd.!H"                | "DDCA"
  china          | "The Best China"        | :kitchen     | "smLdDSl!M"                | "DCDDA"
  windfall       | "Windfall"              | :orchard     | "..l.!......L.."           | "AABB"
  cider          | "The Cider Press"       | :orchard     | "....!U..u.d.D."           | "ABBAB"
  wasp           | "Wasp in the Waistcoat" | :orchard     | "....!.L.l.DmdM"           | "ABBBAB"
  apple_cart     | "Upset the Apple Cart"  | :orchard     | "smh.H..MDSd..!"           | "BBABBBBB"
  maypole        | "Round the Maypole"     | :green       | ".!..Udu........D"         | "DAB"
  goose          | "Wild Goose Chase"      | :green       | ".sD.Sd...!......"         | "BDAD"
  duck_pond      | "Into the Duck Pond"    | :green       | ".h.L.H...Dl..!.d"         | "DBDCD"
  vicar          | "The Vicar’s Despair"   | :green       | "S..msl.D!UdL.Mu."         | "ACDDAB"
  lanterns       | "Light the Lanterns"    | :hall        | "...h.......uHU..!......." | "ABC"
  squire         | "The Squire’s Bunion"   | :hall        | "...h.l......H....DL!d..." | "ABDA"
  harvest_home   | "Harvest Home"          | :hall        | "ul.LSM.m..........s!...U" | "BDDAD"
  two_left_feet  | "Two Left Feet"         | :hall        | "..SD..d.Ms.LHlmh.u.!.U.." | "DCBADBC"
}

pub const listings: List<Listing> = Recorded.all.map(recorded => recorded.listing())

fn Recorded.listing(self) -> Listing {
  solution: List<Size> = @solution.bytes.map(letter => Size(letter - 'A'))
  floor = @venue.plan().floor
  dance = Dance.checked(floor, read_start(@start), solution.size + spare_bars, solution)
    else panic("{@title} can't be danced as it's recorded")
  Listing { billing: :recorded(Int(self) + 1, @name), title: @title, venue: @venue, dance }
}

// "!" is the clumsy guest and "." is a villager. A couple share a letter, of which the lead has the
// capital.
fn read_start(letters: Str) -> List<Dancer> {
  List.filled_by(letters.size, place => match letters[place] {
    '!' => Dancer.clumsy
    '.' => :villager(place)
    'S' => :lead(:star)
    's' => :follow(:star)
    'H' => :lead(:heart)
    'h' => :follow(:heart)
    'U' => :lead(:sun)
    'u' => :follow(:sun)
    'L' => :lead(:leaf)
    'l' => :follow(:leaf)
    'M' => :lead(:moon)
    'm' => :follow(:moon)
    'D' => :lead(:drop)
    'd' => :follow(:drop)
    else => panic("{letters} has a letter that's nobody's")
  })
}
