import test_tabs { BrowserTab, css, open_tab }
import ./geometry { Point }
import ./program { listings }
import ./speaker { Silence, Speaker }
import ./test_helpers/onlooker {
  arrowheads, arrows, caption, marked, numbers_in, standing, swirl, tag,
}
import ./test_helpers/player { dance_through }
import ./venues { Venue }

with test_tabs, Speaker = Silence {}

fn names_drawn(tab: BrowserTab, venue: Venue) -> List<Text> {
  standing(tab, venue).words().list().map(name => Text(name))
}

fn spoken(tab: BrowserTab, ring: Str) -> Text {
  tab.attribute(css(".ring-{ring}"), "aria-label") else panic("ring {ring} has no label")
}

// A plain model of one step, which shares no code with the game's.
fn stepped(names: [Text], places: [Size], way: Str) -> List<Text> {
  var moved: List<Text> = names
  shift = if way == "clockwise" { 1 } else { places.size - 1 }
  for at, place in places { moved[places[(at + shift) % places.size]] = names[place] }
  moved
}

// Checks a ring's arrows against where Barnaby is drawn, and then the markers and the call against
// the arrows.
fn check_call(tab: BrowserTab, venue: Venue, ring: Size) {
  rings = venue.plan().floor.rings
  next = (ring + 1) % rings.size
  (letter, next_letter) = (ring_name(ring), ring_name(next))
  before = names_drawn(tab, venue)
  has_barnaby = rings[ring].places.any(place => before[place] == "Barnaby")

  tab.hover(css("h1"))
  way = arrows(tab, letter)
  expect way == (if has_barnaby { "anticlockwise" } else { "clockwise" })
  expect swirl(tab, letter) == way
  expect tag(tab, letter) == (if has_barnaby { "pulls {next_letter}" } else { "" })

  // A screen reader is told what the arrows show at rest, whatever is previewed.
  expect spoken(tab, letter).starts_with("Ring {letter} goes {way}")
  at_rest = (spoken(tab, letter), spoken(tab, next_letter))
  tab.hover("Call {letter}")
  expect (spoken(tab, letter), spoken(tab, next_letter)) == at_rest

  expect arrowheads(tab, letter) == List.filled(venue.ring_size, way) and swirl(tab, letter) == way
  expect caption(tab)
    == if has_barnaby {
      "Barnaby! {letter} steps anticlockwise, then pulls {next_letter} anticlockwise."
    } else {
      "{letter} steps clockwise."
    }

  var foretold = stepped(before, rings[ring].places, way)
  expect tab.count(css(".ring.part-pulled")) == (if has_barnaby { 1 } else { 0 })
  if has_barnaby {
    expect tag(tab, next_letter) == "pulled"
    expect arrowheads(tab, next_letter) == List.filled(venue.ring_size, way)
    expect swirl(tab, next_letter) == "anticlockwise"
    foretold = stepped(foretold, rings[next].places, "anticlockwise")
  }

  landings = List.filled_by(before.size, place => {
    if foretold[place] == "." or foretold[place] == before[place] { "-" } else { foretold[place] }
  })

  expect marked(tab, venue) == landings.join(" ")

  forecast = tab.texts(css(".forecast"))

  dance_through(tab, letter)
  expect names_drawn(tab, venue) == foretold
  expect forecast == tab.texts(css(".couples h3 b")).map(count => "Then {count} side by side.")
}

test "the arrows show each call before it's made" {
  tab = open_tab("/")
  expect arrows(tab, "A") == "clockwise" and arrows(tab, "B") == "anticlockwise"
  expect tag(tab, "B") == "pulls A" and tab.count(css(".pull")) == 1

  tab.hover("Call B")
  expect arrows(tab, "A") == "anticlockwise" and arrows(tab, "B") == "anticlockwise"
  expect tab.is_visible("Barnaby! B steps anticlockwise, then pulls A anticlockwise.")

  tab.hover("Call A")
  expect arrows(tab, "A") == "clockwise" and tab.is_visible("A steps clockwise.")
  tab.hover(css("h1"))
  expect tab.is_visible("Press a letter to call its ring.")
}

test "every dance is won by its recorded solution, and each call does what its arrows showed" {
  set_time_limit(120s)
  listing = listings[each(0..24)]
  tab = open_tab("/?dance={listing.number()}")
  tab.set_frame_rate(10)
  for ring in listing.dance.solution {
    expect not tab.is_visible("Reunited!")
    check_call(tab, listing.venue, ring)
  }

  expect tab.is_visible("Reunited!") and tab.count(css(".ribbon")) == listing.dance.couples().size
}

test "the arrows stay true off the recorded path, to the last bar of the longest tunes" {
  set_time_limit(120s)

  // Each of these ends on a call of Barnaby's ring.
  (number, calls) = each((16, "ABABBAABAB"), (24, "CDABCDABC"))
  tab = open_tab("/?dance={number}")
  tab.set_frame_rate(10)
  for letter in calls.bytes {
    check_call(tab, listings[number - 1].venue, Size(letter - 'A'))
  }

  expect tab.is_visible("The tune is over")
}

test "each ring's button shows its letter, and is in the middle of that ring" {
  listing = listings[each(0..6) * 4]
  tab = open_tab("/?dance={listing.number()}")
  circles = listing.venue.plan().circles
  expect tab.count(css(".hub")) == circles.size
  for ring, circle in circles {
    letter = ["A", "B", "C", "D"][ring]
    expect tab.texts(css(".hub[aria-label='Call {letter}'] .letter")) == [letter]
    [x, y, _] = numbers_in(tab.attribute("Call {letter}", "transform") else "") else never
    expect circle.center.distance_to(Point { x, y }) < circle.radius / 4.0
  }
}
