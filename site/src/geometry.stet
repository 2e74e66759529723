// Points and circles as SVG has them. y grows downwards, so a growing angle goes clockwise.
import math { tau }

pub data Point { x: F64 = 0.0, y: F64 = 0.0 }
pub data Circle { center: Point, radius: F64 }

pub fn Point.distance_to(self, other: Point) -> F64 { (@x - other.x).hypot(@y - other.y) }

// The point that's this share of the way to the other.
pub fn Point.toward(self, other: Point, share: F64) -> Point {
  Point { x: @x + (other.x - @x) * share, y: @y + (other.y - @y) * share }
}

// The point as a path or a transform spells it.
pub fn Point.svg(self) -> Text { "{@x.to_fixed(1)} {@y.to_fixed(1)}" }

// Angles are in degrees, with 0 pointing right.
pub fn Circle.at(self, angle: F64) -> Point {
  radians = angle * tau / 360.0
  Point { x: @center.x + @radius * radians.cos(), y: @center.y + @radius * radians.sin() }
}
