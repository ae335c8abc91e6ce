// The trace that each tool leaves along a stroke, as polygons to fill.
import ../rules/geometry { Point, direction, distance, heading, length_of, pi, point }
import ../rules/strokes { Stroke }

// Every contour runs clockwise, so that two which overlap don't cancel each other out.
pub type Contour { pub readonly points: List<Point> }

pub fn Contour.new(take points: List<Point>) -> Contour {
  if twice_area(points) < 0.0 { points.reverse() }
  Contour { points }
}

pub fn Contour.is_flat(self) -> Bool { twice_area(@points) < 1.0 }

fn twice_area(points: [Point]) -> F64 {
  var sum = 0.0
  for i, here in points { sum += here.cross(points[(i + 1) % points.size]) }
  sum
}

const curve_steps = 10

pub fn disc(center: Point, width: F64) -> Contour {
  Contour(List.filled_by(14, i => center + heading(F64(i) * pi / 7.0) * (width / 2.0)))
}

// A band along a smooth path. `width_at` is given the distance from the path's start.
fn ribbon(path: [Point], width_at: fn(F64) -> F64) -> Contour {
  var left = List<Point>(), right = List<Point>(), traveled = 0.0
  for i, here in path {
    (before, after) = (path[max(i - 1, 0)], path[min(i + 1, path.size - 1)])
    traveled += distance(before, here)
    side = direction(before, after).perpendicular() * (width_at(traveled) / 2.0)
    left.push(here - side)
    right.push(here + side)
  }

  Contour(left + right.reversed())
}

// A straight band. Each of `widths` says how wide it is at a distance from its start.
fn bar(from: Point, to: Point, widths: [(F64, F64)]) -> Contour {
  ahead = direction(from, to)
  side = ahead.perpendicular() / 2.0
  left = widths.map(((along, width)) => from + ahead * along - side * width)
  right = widths.map(((along, width)) => from + ahead * along + side * width)
  Contour(left + right.reversed())
}

// A line with round ends and corners. `width_at` is given how far along it is, from 0 to 1.
fn round_line(stroke: Stroke, width_at: fn(F64) -> F64) -> List<Contour> {
  total = max(length_of(stroke.path(steps: curve_steps)), 1.0)
  var contours: List<Contour> = [disc(stroke.start(), width_at(0.0))]
  var traveled = 0.0
  for run in stroke.smooth_runs(curve_steps) {
    // A straight run needs points along it, for its width to vary.
    path = if run is [from, to] {
      List.filled_by(7, i => from.mix(to, F64(i) / 6.0))
    } else {
      copy run
    }

    contours.push(ribbon(path, along => width_at((traveled + along) / total)))
    traveled += length_of(run)
    contours.push(disc(run[run.size - 1], width_at(traveled / total)))
  }

  contours
}

pub fn even_line(stroke: Stroke, width: F64) -> List<Contour> { round_line(stroke, _ => width) }

// A brush lands heavily at the top left, lightens, presses again and lifts off to a point.
pub fn brush_line(stroke: Stroke, weight: F64) -> List<Contour> {
  downward = if comes_first(stroke.start(), stroke.end()) { stroke } else { stroke.reversed() }
  round_line(downward, t => weight * (68.0 + 20.0 * (8.5 * t).cos()) * (1.0 - 0.85 * t.powi(5)))
}

fn comes_first(a: Point, b: Point) -> Bool { a.x + 2.0 * a.y <= b.x + 2.0 * b.y }

// A broad nib is held at one angle, so it's thick across that angle and a hairline along it.
pub fn nib_line(stroke: Stroke, weight: F64) -> List<Contour> {
  nib = heading(-0.62) * (46.0 * weight)
  path = stroke.path(steps: curve_steps)
  var contours = stroke.smooth_runs(curve_steps).map(run => ribbon(run, _ => 20.0))
  var start = 0
  for end in 1..path.size {
    // Where the nib's other edge begins to lead, one contour would cross itself.
    lead = (path[end] - path[end - 1]).cross(nib)
    if end + 1 < path.size and lead * (path[end + 1] - path[end]).cross(nib) > 0.0 { continue }
    sweep = path[start..=end]
    contours.push(
      Contour(sweep.map(place => place + nib) + sweep.reversed().map(place => place - nib))
    )
    start = end
  }

  contours
}

// A knife bites deepest in the middle of each cut, and overshoots a little.
pub fn knife_cuts(stroke: Stroke, weight: F64) -> List<Contour> {
  segments(stroke).map(((from, to)) => {
    (length, width) = (distance(from, to), 58.0 * weight)
    bar(from, to, [
      (-22.0, 16.0),
      (0.3 * length, width),
      (0.7 * length, width),
      (length + 22.0, 16.0),
    ])
  })
}

// A stylus leaves a wedge, with its head toward the top left.
pub fn wedges(stroke: Stroke, weight: F64) -> List<Contour> {
  segments(stroke).map(((a, b)) => {
    (from, to) = if comes_first(a, b) { (a, b) } else { (b, a) }
    length = distance(from, to)
    head = min(170.0 * weight, 50.0 + 0.4 * length)
    bar(from, to, [
      (-20.0, head),
      (0.25 * head, 0.5 * head),
      (0.7 * head, 0.24 * head),
      (max(length, head), 14.0),
    ])
  })
}

// A chisel cuts uprights wider than crossbars. It flares each end that `is_loose`.
pub fn chisel_cuts(stroke: Stroke, weight: F64, is_loose: fn(Point) -> Bool) -> List<Contour> {
  loose_ends =
    [stroke.start(), stroke.end()].filter(end => not stroke.is_closed() and is_loose(end))
  var contours = List<Contour>()
  for (from, to) in segments(stroke) {
    width = weight * (42.0 + 20.0 * direction(from, to).y.powi(2))
    contours.push(bar(from, to, [(0.0, width), (distance(from, to), width)]))
    for (end, other) in [(from, to), (to, from)] {
      serif = [(-22.0, 2.2 * width), (0.0, 1.5 * width), (35.0, 1.15 * width), (90.0, width)]
      contours.push(if loose_ends.has(end) { bar(end, other, serif) } else { disc(end, width) })
    }
  }

  contours
}

fn segments(stroke: Stroke) -> List<(Point, Point)> {
  List.filled_by(stroke.knots.size - 1, i => (stroke.knots[i].place(), stroke.knots[i + 1].place()))
}
