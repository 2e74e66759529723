import test_tabs { BrowserTab, css, open_tab }
import ./onlooker { Silence, arrows, dance_through, standing }
import ./program { listings }
import ./speaker { Speaker }
import ./venues { Venue }

with test_tabs, Speaker = Silence {}

fn names_drawn(tab: BrowserTab, venue: Venue) -> List<Text> {
  standing(tab, venue).words().list().map(name => Text(name))
}

// A plain model of one step, which shares no code with the game's.
fn stepped(names: [Text], places: [Size], way: Str) -> List<Text> {
  var moved: List<Text> = names
  shift = if way == "clockwise" { 1 } else { places.size - 1 }
  for at, place in places { moved[places[(at + shift) % places.size]] = names[place] }
  moved
}

// Checks a ring's arrows against where Barnaby is drawn, and then the call against the arrows.
fn check_call(tab: BrowserTab, venue: Venue, ring: Size) {
  rings = venue.plan().floor.rings
  next = (ring + 1) % rings.size
  (letter, next_letter) = (ring_name(ring), ring_name(next))
  before = names_drawn(tab, venue)
  has_barnaby = rings[ring].places.any(place => before[place] == "Barnaby")

  tab.hover(css("h1"))
  way = arrows(tab, letter)
  expect way == (if has_barnaby { "anticlockwise" } else { "clockwise" })
  expect tab.attribute(css(".hub-{letter} .swirl"), "transform")
    == (if has_barnaby { "scale(-1 1)" } else { "scale(1 1)" })
  expect tab.texts(css(".hub-{letter} .pull")).join("")
    == (if has_barnaby { "pulls {next_letter}" } else { "" })

  tab.hover("Call {letter}")
  var foretold = stepped(before, rings[ring].places, way)
  expect tab.count(css(".ring.part-pulled")) == (if has_barnaby { 1 } else { 0 })
  if has_barnaby {
    expect tab.texts(css(".hub-{next_letter} .pull")) == ["pulled"]
    expect arrows(tab, next_letter) == "anticlockwise"
    foretold = stepped(foretold, rings[next].places, "anticlockwise")
  }

  dance_through(tab, letter)
  expect names_drawn(tab, venue) == foretold
}

test "every dance is won by its recorded solution, and each call does what its arrows showed" {
  set_time_limit(120s)
  listing = listings[each(0..24)]
  tab = open_tab("/?dance={listing.number()}")
  tab.set_frame_rate(10)
  for ring in listing.dance.solution {
    expect not tab.is_visible("Reunited!")
    check_call(tab, listing.venue, ring)
  }

  expect tab.is_visible("Reunited!") and tab.count(css(".ribbon")) == listing.dance.couples().size
}
