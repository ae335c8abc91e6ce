// Turns what the writer does on the pad into a stroke with a few knots, which scribes can work on.
import ./ancestor { max_knots }
import ./geometry { Point, direction, distance, distance_to_segment, length_of }
import ./strokes { Knot, Stroke }

// A wobble or a gap smaller than this is taken to be an accident.
const shakiness = 28.0

// Returns none if the trail is hardly more than a click.
pub fn stroke_from(take trail: List<Point>) -> Stroke? {
  start = try trail.first()
  if trail.all(place => distance(start, place) < 2.0 * shakiness) { return none }
  last = trail.size - 1
  is_ring = distance(start, trail[last]) < 2.5 * shakiness and length_of(trail) > 12.0 * shakiness
  if is_ring { trail[last] = start }

  var tolerance = shakiness
  var bends = bends_between(trail, 0, last, tolerance)
  while bends.size > max_knots - 2 {
    tolerance *= 1.2
    bends = bends_between(trail, 0, last, tolerance)
  }

  inner = bends.map(at => Knot.at(trail[at], is_round: not is_corner(trail, at)))
  stroke_through(Knot.at(start), inner, Knot.at(trail[last]))
}

// The ends are round only in a ring that has no corners.
pub fn stroke_through(first: Knot, inner: [Knot], last: Knot) -> Stroke {
  is_round = first.place() == last.place() and inner.all(knot => knot.is_round)
  Stroke { knots: [Knot { ..first, is_round }] + inner + [Knot { ..last, is_round }] }
}

// Returns the positions that a line can't do without, by the method of Ramer, Douglas and Peucker.
fn bends_between(trail: [Point], first: Int, last: Int, tolerance: F64) -> List<Int> {
  var farthest = first, greatest = tolerance
  for at in first + 1..last {
    away = distance_to_segment(trail[at], trail[first], trail[last])
    if away > greatest { (farthest, greatest) = (at, away) }
  }

  if farthest == first { return [] }
  before = bends_between(trail, first, farthest, tolerance)
  before + [farthest] + bends_between(trail, farthest, last, tolerance)
}

// A corner is where the trail turns by over 45 degrees within a short way.
fn is_corner(trail: [Point], at: Int) -> Bool {
  here = trail[at]
  before = trail[..at].last_where(it => distance(it, here) > 2.0 * shakiness) else return false
  after = trail[at..].first_where(it => distance(it, here) > 2.0 * shakiness) else return false
  direction(before, here).dot(direction(here, after)) < 0.707
}
