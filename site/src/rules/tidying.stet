// Keeps a drifting letter looking as if someone meant it.
import ./geometry { Point, distance, nearest_on_segment }
import ./strokes { Knot, Stroke }

// Nobody would notice a gap or a bend that's smaller than this.
const unnoticed = 45.0

// Merges knots that have run together, and removes any stroke that no longer shows, because it has
// shrunk to a speck or lies along others. It always leaves one.
pub fn remove_clutter(edit strokes: List<Stroke>) {
  claim strokes.is_empty() == old strokes.is_empty()

  var kept = List<Stroke>()
  for i, stroke in strokes {
    others = kept[..] + strokes[i + 1..]
    if others.is_empty() or shows_among(stroke, others) { kept.push(without_crowded_knots(stroke)) }
  }

  strokes = kept
}

fn shows_among(stroke: Stroke, others: [Stroke]) -> Bool {
  path = stroke.path()
  if geometry.length_of(path) < 2.0 * unnoticed { return false }
  paths = others.map(other => other.path())
  for i in 1..path.size {
    for along in [0.0, 0.35, 0.65, 1.0] {
      if nearest_ink(path[i - 1].mix(path[i], along), paths, unnoticed) is none { return true }
    }
  }

  false
}

fn without_crowded_knots(stroke: Stroke) -> Stroke {
  last = stroke.knots.size - 1
  var knots: List<Knot> = [stroke.knots[0]]
  for knot in stroke.knots[1..last] {
    is_apart = distance(knot.place(), knots[knots.size - 1].place()) > unnoticed
    if is_apart { knots.push(knot) }
  }

  if knots.size > 1 and distance(knots[knots.size - 1].place(), stroke.end()) <= unnoticed {
    _ = knots.pop()
  }

  Stroke { knots: knots + [stroke.knots[last]] }
}

// Moves each end that almost touches another stroke onto it.
pub fn close_gaps(edit strokes: [Stroke]) {
  for i in reverse 0..strokes.size {
    if strokes[i].is_closed() { continue }
    paths = (strokes[..i] + strokes[i + 1..]).map(other => other.path())
    var knots = strokes[i].knots
    for at in [0, knots.size - 1] {
      if nearest_ink(knots[at].place(), paths, unnoticed) is some(ink) {
        knots[at] = knots[at].moved_to(ink)
      }
    }

    strokes[i] = Stroke { knots }
  }
}

// Returns the point of `paths` that's nearest to `place`, unless that's too far away.
pub fn nearest_ink(place: Point, paths: [List<Point>], within: F64) -> Point? {
  var nearest: Point? = none
  var smallest_gap = within
  for path in paths {
    for i in 1..path.size {
      ink = nearest_on_segment(place, path[i - 1], path[i])
      gap = distance(place, ink)
      if gap < smallest_gap { (nearest, smallest_gap) = (some(ink), gap) }
    }
  }

  nearest
}
