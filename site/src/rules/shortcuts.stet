// The three shortcuts that a scribe takes in haste. Each returns false, and changes nothing, if the
// letter gives no chance for it.
import ./geometry { distance, distance_to_segment }
import ./strokes { Knot, Stroke }

// A letter with less ink than this would hardly be a letter, so no stroke is dropped to make one.
const least_length = 850.0

// Joins the two strokes whose ends are closest, if those are within `reach`.
pub fn join(edit strokes: List<Stroke>, reach: F64, is_round: Bool) -> Bool {
  claim if result { strokes.size == old strokes.size - 1 >= 1 } else { strokes == old strokes }

  var closest: (Size, Size)? = none
  var smallest_gap = reach
  for second in 0..strokes.size {
    for first in 0..second {
      if strokes[first].is_closed() or strokes[second].is_closed() { continue }
      gap = gap_between(strokes[first], strokes[second])
      if gap < smallest_gap { (closest, smallest_gap) = (some((first, second)), gap) }
    }
  }

  (kept, merged) = closest else return false
  strokes[kept] = joined(strokes[kept], strokes[merged], is_round)
  _ = strokes.remove(merged)
  true
}

fn gap_between(a: Stroke, b: Stroke) -> F64 { min(gap_to(a.start(), b), gap_to(a.end(), b)) }

fn gap_to(place: geometry.Point, stroke: Stroke) -> F64 {
  min(distance(place, stroke.start()), distance(place, stroke.end()))
}

fn joined(a: Stroke, b: Stroke, is_round: Bool) -> Stroke {
  first = if gap_to(a.end(), b) <= gap_to(a.start(), b) { a } else { a.reversed() }
  meeting = first.end()
  second = if distance(meeting, b.start()) <= distance(meeting, b.end()) { b } else { b.reversed() }

  var knots = first.knots[..first.knots.size - 1] + [Knot.at(meeting, is_round: is_round)]
  if distance(meeting, second.start()) > 90.0 {
    knots.push(Knot.at(second.start(), is_round: is_round))
  }

  Stroke { knots: knots + second.knots[1..] }
}

// Takes out the letter's shallowest bend, if that's less than `depth` from being straight.
pub fn straighten(edit strokes: List<Stroke>, depth: F64) -> Bool {
  claim strokes.size == old strokes.size and (result or strokes == old strokes)

  var shallowest: (Size, Size)? = none
  var least_depth = depth
  for i, stroke in strokes {
    knots = stroke.knots

    // A loop needs three sides.
    if stroke.is_closed() and knots.size == 4 { continue }
    for at in 1..knots.size - 1 {
      bend = distance_to_segment(knots[at].place(), knots[at - 1].place(), knots[at + 1].place())
      if bend < least_depth { (shallowest, least_depth) = (some((i, at)), bend) }
    }
  }

  (bent, bend_at) = shallowest else return false
  strokes[bent] = Stroke {
    knots: strokes[bent].knots[..bend_at] + strokes[bent].knots[bend_at + 1..],
  }

  true
}

// Leaves out the shortest stroke, if enough of the letter remains.
pub fn drop_stroke(edit strokes: List<Stroke>) -> Bool {
  claim if result { strokes.size == old strokes.size - 1 >= 1 } else { strokes == old strokes }

  if strokes.size < 2 { return false }
  lengths = strokes.map(stroke => stroke.length())
  var shortest: Size = 0
  for i, length in lengths {
    if length < lengths[shortest] { shortest = i }
  }

  if lengths.sum() - lengths[shortest] < least_length { return false }
  _ = strokes.remove(shortest)
  true
}
