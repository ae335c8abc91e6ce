// What a school's habit does to every letter alike.
import ./geometry { Point, direction, point }
import ./school { Habit }
import ./strokes { Knot, Stroke, baseline, bounds_of, headline, middle, warp }

table adds_flourish(habit: Habit) -> Bool {
  :headline or :baseline or :loops or :tails => true
  :plain or :sideways or :leftward           => false
}

// Returns the strokes that a scribe with `habit` sets out to copy, from a letter that was written
// with `earlier_habit`.
pub fn as_read(strokes: [Stroke], earlier_habit: Habit, habit: Habit) -> List<Stroke> {
  // Scribes know their own flourish, which is the last stroke, and will draw it afresh. To any
  // other school it's part of the letter, and it drifts with the rest.
  if habit == earlier_habit and adds_flourish(habit) and strokes.size > 1 {
    return strokes[..strokes.size - 1]
  }

  var body: List<Stroke> = strokes

  // Letters face the way that they're written, so they turn round whenever that changes.
  if (habit is :leftward) != (earlier_habit is :leftward) {
    warp(edit body, place => point(2.0 * middle - place.x, place.y))
  }

  if habit is :sideways and earlier_habit is not :sideways {
    warp(edit body, place => point(place.y, 2.0 * middle - place.x))
  }

  body
}

// Returns the stroke that a habit adds to a letter, if it adds one.
pub fn flourish(body: [Stroke], habit: Habit, is_round: Bool) -> Stroke? {
  bounds = try bounds_of(body)
  (left, right) = (bounds.left - 90.0, bounds.right + 90.0)
  places: List<Point> = match habit {
    :headline => [point(left, headline), point(right, headline)]
    :baseline => [point(left, baseline), point(right, baseline)]
    :loops => loop_at(highest_end(body))
    :tails => tail_from(lowest_point(body))
    :plain | :sideways | :leftward => return none
  }

  Stroke { knots: places.map(place => Knot.at(place, is_round: is_round)) }
}

// Whether a stroke lies along the line that a habit hangs letters from or stands them on.
pub fn lies_along_line(stroke: Stroke, habit: Habit) -> Bool {
  match habit {
    :headline => stroke.knots.all(knot => knot.place().y == headline)
    :baseline => stroke.knots.all(knot => knot.place().y == baseline)
    :plain | :loops | :tails | :sideways | :leftward => false
  }
}

// Returns the path of the stroke that begins or ends nearest the top left, starting from there.
fn highest_end(body: [Stroke]) -> List<Point> {
  both_ways = body + body.map(stroke => stroke.reversed())
  best = both_ways.min_by(it => (it.is_closed(), 2 * it.knots[0].y + it.knots[0].x))
    else panic("a letter with bounds has a stroke")
  best.path()
}

fn lowest_point(body: [Stroke]) -> Point {
  best = body.flat_map(stroke => stroke.knots).max_by(knot => 4 * knot.y + knot.x)
  best?.place() else panic("a letter with bounds has a stroke")
}

// Returns a small ring that runs smoothly into the start of `path`, on the outside of the letter.
fn loop_at(path: [Point]) -> List<Point> {
  ahead = direction(path[0], path[1]) * 72.0
  across = ahead.perpendicular()
  outward = if across.dot(path[0] - middle) >= 0.0 { across } else { -across }
  center = path[0] + outward
  [path[0], center + ahead, center + outward, center - ahead, path[0]]
}

fn tail_from(foot: Point) -> List<Point> {
  sweep = if foot.x > 420.0 { -1.0 } else { 1.0 }
  [foot, foot + point(120.0 * sweep, 150.0), foot + point(350.0 * sweep, 120.0)]
}
