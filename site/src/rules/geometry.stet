// Points and lines on the square that a letter is drawn in. As in SVG, y runs downward.
import vectors { Vec2 }

pub type Point = Vec2<F64>

pub const pi = 3.141592653589793

pub fn point(x: F64, y: F64) -> Point { vectors.vec2(x, y) }

// Returns the unit vector at an angle, which is clockwise from the right.
pub fn heading(radians: F64) -> Point { point(radians.cos(), radians.sin()) }

pub fn distance(a: Point, b: Point) -> F64 { (b - a).length() }

pub fn direction(from: Point, to: Point) -> Point { (to - from).normalize_or_zero() }

pub fn length_of(line: [Point]) -> F64 {
  var length = 0.0
  for i in 1..line.size { length += distance(line[i - 1], line[i]) }
  length
}

pub fn nearest_on_segment(target: Point, from: Point, to: Point) -> Point {
  along = to - from
  if along.length_squared() == 0.0 { return from }
  from + along * ((target - from).dot(along) / along.length_squared()).clamp(0.0, 1.0)
}

pub fn distance_to_segment(target: Point, from: Point, to: Point) -> F64 {
  distance(target, nearest_on_segment(target, from, to))
}

pub data Bounds { left: F64, top: F64, right: F64, bottom: F64 }

pub fn Bounds.around(points: [Point]) -> Bounds? {
  var low = try points.first(), high = low
  for next in points {
    low = low.min(next)
    high = high.max(next)
  }

  Bounds { left: low.x, top: low.y, right: high.x, bottom: high.y }
}

pub fn Bounds.width(self) -> F64 { @right - @left }
pub fn Bounds.height(self) -> F64 { @bottom - @top }
pub fn Bounds.center(self) -> Point { point(@left + @right, @top + @bottom) / 2.0 }

expect distance_to_segment(point(5.0, 3.0), point(0.0, 0.0), point(9.0, 0.0)) == 3.0
expect distance_to_segment(point(13.0, 3.0), point(0.0, 0.0), point(9.0, 0.0)) == 5.0
expect Bounds.around([point(4.0, 1.0), point(2.0, 7.0)])?.center() == point(3.0, 4.0)
