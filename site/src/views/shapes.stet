// SVG paths for round charts. The centre is at the origin, and angles are clockwise from the top.

pub data Point { x: F64, y: F64 }

pub fn point(degrees: F64, radius: F64) -> Point {
  Point {
    x: (radius * degrees.to_radians().sin()).round_to(2),
    y: (-radius * degrees.to_radians().cos()).round_to(2),
  }
}

pub fn Point.degrees(self) -> F64 { @x.atan2(-@y).to_degrees() }
pub fn Point.radius(self) -> F64 { @x.hypot(@y) }
pub fn Point.distance_to(self, other: Point) -> F64 { (@x - other.x).hypot(@y - other.y) }

fn at(degrees: F64, radius: F64) -> Text {
  place = point(degrees, radius)
  "{place.x} {place.y}"
}

// Goes along a circle in two halves, since one SVG arc can't make a whole turn.
fn along(from: F64, to: F64, radius: F64) -> Text {
  turn = "A {radius} {radius} 0 0 {if to > from { 1 } else { 0 }}"
  "{turn} {at((from + to) / 2.0, radius)} {turn} {at(to, radius)}"
}

pub fn curve(from: F64, to: F64, radius: F64) -> Text {
  "M {at(from, radius)} {along(from, to, radius)}"
}

// A slice of pie.
pub fn wedge(from: F64, to: F64, radius: F64) -> Text { "{curve(from, to, radius)} L 0 0 Z" }

pub fn spoke(degrees: F64, inner: F64, outer: F64) -> Text {
  "M {at(degrees, inner)} L {at(degrees, outer)}"
}

// The least round number that's at least `value`, and whose half is a whole number too.
pub fn round_up(value: F64) -> F64 {
  if value <= 10.0 { return max((value / 2.0).ceil() * 2.0, 2.0) }
  unit = 10.0.pow(value.log10().floor() - 1.0)
  steps = [10.0, 12.0, 16.0, 20.0, 24.0, 30.0, 40.0, 50.0, 60.0, 80.0]
  ((steps.first_where(step => step * unit >= value) else 100.0) * unit).round()
}

expect [0.0, 4.1, 10.0, 24.5].map(round_up) == [2.0, 6.0, 10.0, 30.0]
expect [81.0, 100.0, 1250.0].map(round_up) == [100.0, 100.0, 1600.0]
expect point(90.0, 10.0).x == 10.0 and point(180.0, 10.0).y == 10.0
