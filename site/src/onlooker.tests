// Helpers that read the picture back, as someone who's looking at it would.
import test_tabs { BrowserTab, css }
import ./geometry { Point }
import ./guests { Couple }
import ./venues { Venue }

// The numbers in an attribute such as "translate(3 4) rotate(90)".
pub fn numbers_in(text: Str) -> List<F64> {
  text.replace("(", " ").replace(")", " ").words().list().filter_map(word => word.to_float())
}

pub fn spot_of(tab: BrowserTab, name: Str) -> Point? {
  guest = css(".guest[data-name='{name}']")
  if tab.count(guest) == 0 { return none }
  numbers = numbers_in(try tab.attribute(guest, "transform"))
  Point { x: numbers[0], y: numbers[1] }
}

// Who's drawn in each of the floor's places, with "." for a villager. An empty place is left blank,
// and a crowded one has its names run together.
pub fn standing(tab: BrowserTab, venue: Venue) -> Text {
  spots = venue.plan().spots
  var names: List<Text> = ["Barnaby"] + List.filled_by(spots.size, number => "Villager {number}")
  for couple in Couple.all { names += [Text(couple.lead_name), Text(couple.follow_name)] }

  var places = List.filled(spots.size, Text(""))
  for name in names {
    drawn_at = spot_of(tab, name) else continue
    place = spots.find_where(spot => spot.distance_to(drawn_at) < 0.2) else continue
    places[place].add(if name.starts_with("Villager") { "." } else { name })
  }

  places.join(" ")
}
