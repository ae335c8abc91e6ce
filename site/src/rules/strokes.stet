// A stroke is the path of a tool between touching the surface and leaving it. It has no width.
import json { Json }
import ./geometry { Bounds, Point, direction, distance, point }

// A letter is drawn on a square. Most of it stands between the headline and the baseline.
pub const square_size = 1000
pub const headline = 200.0
pub const baseline = 800.0
pub const middle = 500.0

// Coordinates are whole numbers, so that two letters are either exactly equal or not.
pub type Coordinate = Int where 0 <= it <= square_size

// A point that a stroke goes through, either in a curve or by turning a corner.
pub data Knot is Json { x: Coordinate, y: Coordinate, is_round: Bool = false }

// Returns the knot that's nearest to `place`, which may be off the square.
pub fn Knot.at(place: Point, is_round: Bool = false) -> Knot {
  x = place.x.round().to_int_clamped(0, square_size)
  y = place.y.round().to_int_clamped(0, square_size)
  Knot { x, y, is_round }
}

pub fn Knot.place(self) -> Point { point(F64(@x), F64(@y)) }

pub fn Knot.moved_to(self, place: Point) -> Knot { Knot.at(place, is_round: @is_round) }

pub data Stroke is Json { knots: List<Knot> } where knots.size >= 2

pub fn Stroke.line(from: Point, to: Point) -> Stroke {
  Stroke { knots: [Knot.at(from), Knot.at(to)] }
}

pub fn Stroke.start(self) -> Point { @knots[0].place() }
pub fn Stroke.end(self) -> Point { @knots[@knots.size - 1].place() }
pub fn Stroke.is_closed(self) -> Bool { @knots.size > 3 and @start() == @end() }
pub fn Stroke.reversed(self) -> Stroke { Stroke { knots: @knots.reversed() } }
pub fn Stroke.length(self) -> F64 { geometry.length_of(@path()) }

// Returns points along the stroke, with `steps` short lines in place of each curve.
pub fn Stroke.path(self, steps: Int = 4) -> List<Point> {
  var points: List<Point> = [@start()]
  for i in 1..@knots.size { @add_span(edit points, i, steps) }
  points
}

// Returns the same points as `path`, cut at each corner.
pub fn Stroke.smooth_runs(self, steps: Int) -> List<List<Point>> {
  var runs = List<List<Point>>()
  var run: List<Point> = [@start()]
  for i in 1..@knots.size {
    @add_span(edit run, i, steps)
    if not @knots[i].is_round or i == @knots.size - 1 {
      runs.push(replace(edit run, [@knots[i].place()]))
    }
  }

  runs
}

// Returns the way that the stroke is heading at a knot, or none at a corner or a loose end.
fn Stroke.tangent(self, at: Int) -> Point? {
  last = @knots.size - 1
  if not @knots[at].is_round or ((at == 0 or at == last) and not @is_closed()) { return none }
  before = @knots[if at == 0 { last - 1 } else { at - 1 }].place()
  after = @knots[if at == last { 1 } else { at + 1 }].place()
  here = @knots[at].place()
  (direction(before, here) + direction(here, after)).normalize()
}

// Adds the points that lead to the knot at `end`. A curve is a cubic that's close to a circle's
// arc.
fn Stroke.add_span(self, edit points: List<Point>, end: Int, steps: Int) {
  (from, to) = (@knots[end - 1].place(), @knots[end].place())
  chord = direction(from, to)
  (leaving, arriving) = match (@tangent(end - 1), @tangent(end)) {
    (some(first), some(second)) => (first, second)
    (some(first), none) => (first, free_tangent(first, chord))
    (none, some(second)) => (free_tangent(second, chord), second)
    (none, none) => return points.push(to)
  }

  reach = distance(from, to) * 2.0 / 3.0
  first_handle = from + leaving * (reach / (1.0 + leaving.dot(chord).abs()))
  second_handle = to - arriving * (reach / (1.0 + arriving.dot(chord).abs()))
  for step in 1..steps {
    points.push(cubic(from, first_handle, second_handle, to, F64(step) / F64(steps)))
  }

  points.push(to)
}

// A curve's free end mirrors its other end, but by at most 45 degrees, so that it doesn't curl up.
fn free_tangent(other_end: Point, chord: Point) -> Point {
  sine = other_end.cross(chord).clamp(-0.707, 0.707)
  chord.rotate(point((1.0 - sine * sine).sqrt(), sine))
}

fn cubic(a: Point, b: Point, c: Point, d: Point, t: F64) -> Point {
  s = 1.0 - t
  a * (s * s * s) + b * (3.0 * s * s * t) + c * (3.0 * s * t * t) + d * (t * t * t)
}

pub fn bounds_of(strokes: [Stroke]) -> Bounds? {
  Bounds.around(strokes.flat_map(stroke => stroke.path()))
}

// Moves every knot. Knots that were in the same place stay together.
pub fn warp(edit strokes: [Stroke], move: fn(Point) -> Point) {
  for edit stroke in strokes {
    stroke = Stroke { knots: stroke.knots.map(knot => knot.moved_to(move(knot.place()))) }
  }
}

// Reads strokes that are written in the source, such as "00 06, 00 ~42 04" for a P. Each pair of
// digits is a column and a row from 0 to 6, where row 0 is the headline. A ~ makes a knot round.
pub fn sketch(text: Str) -> List<Stroke> {
  text.split(',').list().map(part => Stroke { knots: part.words().list().map(sketched_knot) })
}

fn sketched_knot(word: Str) -> Knot {
  digits = word.strip_prefix("~") else word
  cell = point(F64(digits[0] - '0'), F64(digits[1] - '0'))
  Knot.at(cell * 100.0 + headline, is_round: word.starts_with("~"))
}
