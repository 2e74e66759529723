// The village's dance floors. Each is drawn as equal circles with evenly spaced places, and its
// rules come from that drawing: where two circles put a place on the same spot, they share it.
import math { tau }
import ./floor { Floor, Ring }
import ./geometry { Circle, Point }

// The radius leaves room for a dancer in each place. A ring's first place is at `first_angle`.
// The more room there is inside a ring, the larger its button is drawn.
pub table Venue | title: Str          | ring_size: Size | radius: F64 | first_angle: F64 | hub_scale: F64 {
  yard          | "The Inn Yard"      | 6               | 140.0       | -90.0            | 1.1
  barn          | "The Tithe Barn"    | 6               | 140.0       | -90.0            | 1.15
  kitchen       | "The Farm Kitchen"  | 4               | 135.0       | -135.0           | 1.0
  orchard       | "The Orchard"       | 8               | 155.0       | -112.5           | 1.3
  green         | "The Village Green" | 6               | 140.0       | 180.0            | 1.15
  hall          | "The Harvest Hall"  | 8               | 155.0       | -112.5           | 1.4
}

// The circles' centers, in radii. They go round in order, so that the next ring is always a
// neighbor, even after the last.
fn Venue.centers(self) -> List<(F64, F64)> {
  // Two rings share two neighboring places when their centers are twice this far apart.
  reach = (tau / 2.0 / F64(@ring_size)).cos()
  match self {
    :yard | :orchard => [(-reach, 0.0), (reach, 0.0)]
    :barn => [(-reach, -0.5), (reach, -0.5), (0.0, 1.0)]
    :green => [(-1.5, 0.0), (0.0, -reach), (1.5, 0.0), (0.0, reach)]
    :kitchen | :hall => [(-reach, -reach), (reach, -reach), (reach, reach), (-reach, reach)]
  }
}

// The angle of a ring's place number `at`. A fraction is on the way between two places.
pub fn Venue.angle(self, at: F64) -> F64 { @first_angle + at * 360.0 / F64(@ring_size) }

// There's a circle for each of the floor's rings, and a spot for each of its places.
pub data Plan { venue: Venue, floor: Floor, circles: List<Circle>, spots: List<Point> }

// Places are numbered in the order that they're met, going round each ring in turn.
pub fn Venue.plan(self) -> Plan {
  circles = @centers()
    .map(((x, y)) => Circle { center: Point { x: x * @radius, y: y * @radius }, radius: @radius })

  var spots = List<Point>(), rings = List<Ring>()
  for circle in circles {
    var places = List<Size>()
    for at in 0..@ring_size {
      places.push(place_at(edit spots, circle.at(@angle(F64(at)))))
    }

    rings.push(Ring { places })
  }

  Plan { venue: self, floor: Floor { place_count: spots.size, rings }, circles, spots }
}

// Finds the place on this spot, or adds one.
fn place_at(edit spots: List<Point>, spot: Point) -> Size {
  if spots.find_where(other => other.distance_to(spot) < 1.0) is some(place) { return place }
  spots.push(spot)
  spots.size - 1
}

// Where a ring's button goes. The kitchen's rings reach so far into each other that it has to
// move a little away from the others.
pub fn Plan.hub(self, ring: Size) -> Point {
  Point {}.toward(@circles[ring].center, if @venue == :kitchen { 1.15 } else { 1.0 })
}

// A ring has an arrowhead in each gap between its places.
pub fn Venue.arrow_angles(self) -> List<F64> {
  List.filled_by(@ring_size, gap => @angle(F64(gap) + 0.5))
}

// How far the picture reaches past the circles.
const margin = 58.0

// Where a marker may go, as how far outward and down it is from a spot. Each is up against whoever
// stands there, and leaves their face and emblem in view.
const marker_offsets = [(46.0, 20.0), (46.0, 4.0), (0.0, 58.0), (-46.0, 20.0), (-46.0, 4.0)]
const marker_radius = 22.0

// Where a place's marker goes, which is the first of those that's in view and clear of the arrows.
pub fn Plan.marker_spot(self, place: Size) -> Point {
  spot = @spots[place]
  outward = if spot.x < -1.0 { -1.0 } else { 1.0 }
  reach = @venue.radius + margin - marker_radius
  heads = @circles.flat_map(circle => @venue.arrow_angles().map(angle => circle.at(angle)))
  for (across, down) in marker_offsets {
    beside = Point { x: spot.x + across * outward, y: spot.y + down }
    is_in_view = @circles.any(
      circle => max((beside.x - circle.center.x).abs(), (beside.y - circle.center.y).abs()) <= reach
    )
    is_clear = heads.all(head => head.distance_to(beside) >= 2.0 * marker_radius)
    if is_in_view and is_clear { return beside }
  }

  panic("{@venue.title} has no room for a marker at place {place}")
}

// The part of the plane that has the circles, and the dancers who stand on them.
pub fn Plan.view_box(self) -> Text {
  reach = @venue.radius + margin
  var low = Point {}, high = Point {}
  for circle in @circles {
    low = Point { x: min(low.x, circle.center.x - reach), y: min(low.y, circle.center.y - reach) }
    high = Point {
      x: max(high.x, circle.center.x + reach),
      y: max(high.y, circle.center.y + reach),
    }
  }

  size = Point { x: high.x - low.x, y: high.y - low.y }
  "{low.svg()} {size.svg()}"
}

// Rings are called by letter, from A.
pub fn ring_name(ring: Size) -> Text { "{Char(u8('A' + ring))}" }
