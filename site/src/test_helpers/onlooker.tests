// Helpers that read the page back, as someone who's looking at it would.
import math { tau }
import test_tabs { BrowserTab, css }
import ../geometry { Point }
import ../guests { Couple }
import ../venues { Venue }

// The calls that have been made, such as "ABB".
pub fn tune(tab: BrowserTab) -> Text { tab.texts(css(".tune .called")).join("") }

pub fn from_here(tab: BrowserTab) -> Text { tab.texts(css(".from-here li")).join(", ") }

pub fn caption(tab: BrowserTab) -> Text { tab.texts(css(".caption")).join("") }

// The stars that the card gives for a win.
pub fn stars_shown(tab: BrowserTab) -> Int { tab.count(css(".message .earned")) }

// The letter of the ring whose call is previewed, or "" if there's none.
pub fn previewed(tab: BrowserTab) -> Text { tab.texts(css(".hub.part-called .letter")).join(" ") }

// What's written under a ring's letter, such as "pulled".
pub fn tag(tab: BrowserTab, ring: Str) -> Text { tab.texts(css(".hub-{ring} .pull")).join(" ") }

// The numbers in an attribute such as "translate(3 4) rotate(90)".
pub fn numbers_in(text: Str) -> List<F64> {
  text.replace("(", " ").replace(")", " ").words().list().filter_map(word => word.to_float())
}

pub fn spot_of(tab: BrowserTab, name: Str) -> Point? {
  guest = ".guest[data-name='{name}']"
  if not tab.is_visible(css("{guest} .figure")) { return none }
  numbers = numbers_in(try tab.attribute(css(guest), "transform"))
  Point { x: numbers[0], y: numbers[1] }
}

// Who's drawn in each of the floor's places, with "." for a villager. An empty place is left blank,
// and a crowded one has its names run together.
pub fn standing(tab: BrowserTab, venue: Venue) -> Text {
  spots = venue.plan().spots
  var names: List<Text> = ["Barnaby"] + List.filled_by(spots.size, number => "Villager {number}")
  for couple in Couple.all { names += [Text(couple.lead_name), Text(couple.follow_name)] }

  var places = List.filled(spots.size, Text(""))
  for name in names {
    drawn_at = spot_of(tab, name) else continue
    place = spots.find_where(spot => spot.distance_to(drawn_at) < 0.2) else continue
    places[place].add(if name.starts_with("Villager") { "." } else { name })
  }

  places.join(" ")
}

// Whose marker is at each of the floor's places, going by the nearest, with "-" where there's none.
pub fn marked(tab: BrowserTab, venue: Venue) -> Text {
  spots = venue.plan().spots
  var places = List.filled(spots.size, Text("-"))
  for nth in 1..=tab.count(css(".marker")) {
    marker = css(".markers > :nth-child({nth})")
    expect tab.is_visible(marker)
    [x, y] = numbers_in(tab.attribute(marker, "transform") else "") else panic("it has no spot")
    nearest = spots.min_by(spot => spot.distance_to(Point { x, y })) else never
    place = spots.find(nearest) else never
    expect places[place] == "-"
    places[place] = tab.attribute(marker, "data-name") else ""
  }

  places.join(" ")
}

// The corners of a path of straight lines, such as "M1 0L-8-10h4z".
fn corners_of(path: Str) -> List<Point> {
  var spaced = path.replace("-", " -")
  for command in ["M", "L", "h", "z"] { spaced = spaced.replace(command, ";{command} ") }

  var corners = List<Point>()
  for step in spaced.split(';') {
    match (step.first_bytes(1), numbers_in(step)[..]) {
      ("M" | "L", [x, y]) => corners.push(Point { x, y })
      ("h", [across]) => {
        from = corners[corners.size - 1]
        corners.push(Point { ..from, x: from.x + across })
      }
      ("" | "z", []) => continue
      else => panic("{step} isn't a straight line that this can read")
    }
  }

  corners
}

// Where an arrowhead's shape has its middle, and which way it points from there. Most of its
// corners are at the broad end, so it points away from their average.
fn shape_of(tab: BrowserTab, path: Str) -> (Point, Point) {
  expect tab.attribute(path, "transform") is none
  corners = corners_of(tab.attribute(path, "d") else "")
  (x, ahead_x) = middle_and_lean(corners.map(corner => corner.x))
  (y, ahead_y) = middle_and_lean(corners.map(corner => corner.y))
  (Point { x, y }, Point { x: ahead_x, y: ahead_y })
}

fn middle_and_lean(values: [F64]) -> (F64, F64) {
  var low = values[0], high = values[0], total = 0.0
  for value in values {
    (low, high, total) = (min(low, value), max(high, value), total + value)
  }

  middle = (low + high) / 2.0
  (middle, middle - total / F64(values.size))
}

// The way round that something goes, if it's at `offset` from the center and heads along `ahead`.
fn way_round(offset: Point, ahead: Point) -> Text {
  lengths = offset.distance_to(Point {}) * ahead.distance_to(Point {})
  sine = (offset.x * ahead.y - offset.y * ahead.x) / lengths
  if sine > 0.95 { "clockwise" } else if sine < -0.95 { "anticlockwise" } else { "astray" }
}

// Which way each arrowhead that shows on a ring points, going by its shape, place and rotation.
pub fn arrowheads(tab: BrowserTab, ring: Str) -> List<Text> {
  track = css(".ring-{ring} .track")
  center_x = numbers_in(tab.attribute(track, "cx") else "")[0]
  center_y = numbers_in(tab.attribute(track, "cy") else "")[0]
  var ways = List<Text>()
  for nth in 1..=tab.count(css(".arrows-{ring} .arrow")) {
    arrow = ".arrows-{ring} .arrow:nth-of-type({nth})"
    if not tab.is_visible(css("{arrow} path")) { continue }
    [x, y, heading] =
      numbers_in(tab.attribute(css(arrow), "transform") else "") else panic("no arrow")
    (_, ahead) = shape_of(tab, css("{arrow} path"))
    radians = ahead.y.atan2(ahead.x) + heading * tau / 360.0
    offset = Point { x: x - center_x, y: y - center_y }
    ways.push(way_round(offset, Point { x: radians.cos(), y: radians.sin() }))
  }

  ways
}

// The same in a word, if they all agree.
pub fn arrows(tab: BrowserTab, ring: Str) -> Text {
  Set.of(arrowheads(tab, ring)).keys().join(" and ")
}

// Which way the swirl round a ring's letter points, or "" if it doesn't show.
pub fn swirl(tab: BrowserTab, ring: Str) -> Text {
  tip = css(".hub-{ring} .swirl .tip")
  if not tab.is_visible(tip) or not tab.is_visible(css(".hub-{ring} .swirl .shaft")) { return "" }
  [across, down] = numbers_in(tab.attribute(css(".hub-{ring} .swirl"), "transform") else "")
    else panic("the swirl isn't scaled")
  (middle, ahead) = shape_of(tab, tip)
  way_round(
    Point { x: middle.x * across, y: middle.y * down },
    Point { x: ahead.x * across, y: ahead.y * down },
  )
}
