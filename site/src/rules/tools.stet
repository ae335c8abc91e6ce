// What each tool does to a letter over one generation, however careful its scribes are.
import ./geometry { Point, distance, point }
import ./school { Tool }
import ./strokes { Knot, Stroke, baseline, bounds_of, headline, middle, warp }

pub fn suit_to_tool(edit strokes: [Stroke], tool: Tool) {
  if not tool.can_curve {
    for edit stroke in strokes { stroke = with_roundness(stroke, false) }
  }

  match tool {
    :chisel | :stylus => square_up(edit strokes, 85.0)
    :knife => {
      square_up(edit strokes, 70.0)
      tilt_level_cuts(edit strokes)
    }
    :quill => {
      for edit stroke in strokes { stroke = softened(stroke, 0.35) }
      square_up(edit strokes, 55.0)
    }
    :brush => for edit stroke in strokes { stroke = softened(stroke, 0.1) }
    :needle => for edit stroke in strokes { stroke = with_roundness(bowed(stroke), true) }
  }
}

table usual_width(tool: Tool) -> F64 {
  :knife             => 400.0
  :quill             => 500.0
  :chisel            => 480.0
  :brush             => 520.0
  :needle or :stylus => 620.0
}

// Centers a letter, stands it between the lines, and brings it nearer to the tool's usual width.
pub fn fit_to_lines(edit strokes: [Stroke], tool: Tool) {
  bounds = bounds_of(strokes) else return

  // A lone stem or a dash isn't stretched, since that would turn a slight lean into a diagonal.
  across = if bounds.width() < 150.0 { 1.0 } else { (usual_width(tool) / bounds.width()).cbrt() }
  down = if bounds.height() < 150.0 { 1.0 } else { (baseline - headline) / bounds.height() }
  warp(edit strokes, place => (place - bounds.center()).times(point(across, down)) + middle)
}

fn with_roundness(stroke: Stroke, is_round: Bool) -> Stroke {
  Stroke { knots: stroke.knots.map(knot => Knot { ..knot, is_round }) }
}

// Rounds the gentler corners, where the cosine of the turn is over `least_cosine`.
fn softened(stroke: Stroke, least_cosine: F64) -> Stroke {
  var knots = copy stroke.knots
  for i in 1..knots.size - 1 {
    arriving = geometry.direction(knots[i - 1].place(), knots[i].place())
    leaving = geometry.direction(knots[i].place(), knots[i + 1].place())
    if arriving.dot(leaving) > least_cosine { knots[i].is_round = true }
  }

  Stroke { knots }
}

// Bends a straight stroke away from the middle of its letter.
fn bowed(stroke: Stroke) -> Stroke {
  [first, last] = stroke.knots else return stroke
  center = stroke.start().mix(stroke.end(), 0.5)
  bulge = (stroke.end() - stroke.start()).perpendicular() * 0.22
  outward = if bulge.dot(center - middle) >= 0.0 { bulge } else { -bulge }
  Stroke { knots: [first, Knot.at(center + outward), last] }
}

// Lines up knots that are nearly in the same row or column.
fn square_up(edit strokes: [Stroke], within: F64) {
  places = strokes.flat_map(stroke => stroke.knots.map(knot => knot.place()))
  columns = cluster_centers(places.map(place => place.x), within)
  rows = cluster_centers(places.map(place => place.y), within)
  warp(edit strokes, place => point(nearest(columns, place.x), nearest(rows, place.y)))
}

fn cluster_centers(take values: List<F64>, within: F64) -> List<F64> {
  claim result.is_empty() == (old values).is_empty()

  values.sort_with((a, b) => a < b)
  var centers = List<F64>(), start = 0
  for end in 1..=values.size {
    if end < values.size and values[end] - values[start] <= within { continue }
    centers.push(values[start..end].sum() / F64(end - start))
    start = end
  }

  centers
}

fn nearest(values: [F64], target: F64) -> F64 {
  var best = values[0]
  for value in values {
    if (value - target).abs() < (best - target).abs() { best = value }
  }

  best
}

// Moves the right end of each level cut toward the letter's middle, with whatever meets it there.
fn tilt_level_cuts(edit strokes: [Stroke]) {
  for i in 0..strokes.size {
    for at in 1..strokes[i].knots.size {
      (a, b) = (strokes[i].knots[at - 1].place(), strokes[i].knots[at].place())
      run = (b.x - a.x).abs()
      if (b.y - a.y).abs() >= 0.3 * run { continue }
      (left, right) = if a.x < b.x { (a, b) } else { (b, a) }
      tilted = point(right.x, left.y + run * (if left.y < 600.0 { 0.55 } else { -0.55 }))
      warp(edit strokes, place => if place == right { tilted } else { place })
    }
  }
}
