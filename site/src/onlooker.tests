// Helpers that read the picture back, as someone who's looking at it would.
import math { tau }
import test_tabs { BrowserTab, css, wait }
import ./geometry { Point }
import ./guests { Couple }
import ./speaker { Speaker, Tone }
import ./venues { Venue }

// Makes calls such as "ABB", and waits for the dancers after each.
pub fn dance_through(tab: BrowserTab, calls: Str) {
  for ring in calls.chars {
    tab.click("Call {ring}")
    wait(1300ms)
  }
}

// The numbers in an attribute such as "translate(3 4) rotate(90)".
pub fn numbers_in(text: Str) -> List<F64> {
  text.replace("(", " ").replace(")", " ").words().list().filter_map(word => word.to_float())
}

pub fn spot_of(tab: BrowserTab, name: Str) -> Point? {
  guest = css(".guest[data-name='{name}']")
  if tab.count(guest) == 0 { return none }
  numbers = numbers_in(try tab.attribute(guest, "transform"))
  Point { x: numbers[0], y: numbers[1] }
}

// Who's drawn in each of the floor's places, with "." for a villager. An empty place is left blank,
// and a crowded one has its names run together.
pub fn standing(tab: BrowserTab, venue: Venue) -> Text {
  spots = venue.plan().spots
  var names: List<Text> = ["Barnaby"] + List.filled_by(spots.size, number => "Villager {number}")
  for couple in Couple.all { names += [Text(couple.lead_name), Text(couple.follow_name)] }

  var places = List.filled(spots.size, Text(""))
  for name in names {
    drawn_at = spot_of(tab, name) else continue
    place = spots.find_where(spot => spot.distance_to(drawn_at) < 0.2) else continue
    places[place].add(if name.starts_with("Villager") { "." } else { name })
  }

  places.join(" ")
}

// Which way a ring's arrowheads point, going by where each is drawn and how it's rotated.
pub fn arrows(tab: BrowserTab, ring: Str) -> Text {
  track = css(".ring-{ring} .track")
  center_x = numbers_in(tab.attribute(track, "cx") else "")[0]
  center_y = numbers_in(tab.attribute(track, "cy") else "")[0]
  var ways = Set<Text>()
  for nth in 1..=tab.count(css(".ring-{ring} .arrow")) {
    arrow = css(".ring-{ring} .arrow:nth-of-type({nth})")
    [x, y, heading] = numbers_in(tab.attribute(arrow, "transform") else "") else panic("no arrow")
    radians = heading * tau / 360.0
    is_clockwise = (x - center_x) * radians.sin() > (y - center_y) * radians.cos()
    ways.add(if is_clockwise { "clockwise" } else { "anticlockwise" })
  }

  ways.keys().join(" and ")
}

// Lets a test run in the simulated browser, which has no sound.
pub data Silence {}

pub Silence is Speaker {
  fn play(self, _tone: Tone) {}
}
