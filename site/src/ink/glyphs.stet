// A glyph is a letter in ink: its strokes and marks as a school's tool leaves them.
import ../rules/geometry { Bounds, Point, point }
import ../rules/habits { lies_along_line }
import ../rules/letters { Letter, Sign }
import ../rules/school { School, Tool }
import ../rules/strokes { Stroke, baseline, bounds_of, headline, middle, sketch, warp }
import ../rules/tidying { nearest_ink }
import ./outlines { Contour }

// In a line of writing, a glyph takes up the room from `left` to `right`.
pub data Glyph { body: List<Contour>, marks: List<Contour>, left: Int, right: Int }

// The ancestor has no school, and is painted with a fingertip.
pub fn Glyph.new(letter: Letter, school: School?) -> Glyph {
  strokes = letter.shape.strokes
  bounds = bounds_of(strokes) else return Glyph { body: [], marks: [], left: 300, right: 700 }
  tool = school?.tool
  lean = school.map(it => lean_of(it)) else 0.0
  body = ink(strokes, tool, 1.0)
  marks = ink_marks(letter.marks, body, bounds.center().x, tool)

  // Letters that share a line overlap slightly, so that it runs unbroken through a word.
  margin = if letter.habit is :headline | :baseline { -6.0 } else { 100.0 }
  var left = bounds.left - margin, right = bounds.right + margin

  // Marks that are wider than their letter take more room, even if that breaks the line.
  if not marks.is_empty() {
    (row, beside) = (extent(marks), max(margin, mark_gap / 2.0))
    (left, right) = (min(left, row.left - beside), max(right, row.right + beside))
  }

  Glyph {
    body: leaning(body, lean),
    marks: leaning(marks, lean),
    left: whole(left),
    right: whole(right),
  }
}

// A very small letter can shrink to a point, where most tools leave no trace. The line that all of
// a script's letters share doesn't count, and nor does a stroke that's lost in it.
pub fn has_worn_away(letter: Letter, school: School?) -> Bool {
  strokes = letter.shape.strokes.filter(stroke => not lies_along_line(stroke, letter.habit))
  not letter.shape.strokes.is_empty()
    and strokes.all(stroke => stroke.knots.all(knot => knot.place() == stroke.start()))
    and ink(strokes, school?.tool, 1.0).all(contour => contour.is_flat())
}

fn ink(strokes: [Stroke], tool: Tool?, weight: F64) -> List<Contour> {
  strokes.flat_map(stroke => match tool {
    none => outlines.even_line(stroke, 64.0 * weight)
    some(:needle) => outlines.even_line(stroke, 40.0)
    some(:brush) => outlines.brush_line(stroke, weight)
    some(:quill) => outlines.nib_line(stroke, weight)
    some(:knife) => outlines.knife_cuts(stroke, weight)
    some(:stylus) => outlines.wedges(stroke, weight)
    some(:chisel) => outlines.chisel_cuts(stroke, weight, end => {
      strokes.count(other => nearest_ink(end, [other.path()], 50.0) is not none) == 1
    })
  })
}

fn lean_of(school: School) -> F64 {
  match school.tool {
    :brush => 0.05 + 0.2 * school.hurry()
    :quill => 0.2 * school.hurry().powi(2)
    :chisel | :knife | :stylus | :needle => 0.0
  }
}

fn leaning(contours: [Contour], lean: F64) -> List<Contour> {
  contours.map(
    contour => Contour(contour.points.map(it => it + point(lean * (middle - it.y), 0.0)))
  )
}

fn moved(contours: [Contour], offset: Point) -> List<Contour> {
  contours.map(contour => Contour(contour.points.map(it => it + offset)))
}

fn extent(contours: [Contour]) -> Bounds {
  Bounds.around(contours.flat_map(contour => contour.points)) else panic("there's no ink")
}

// This much is left clear between a mark and its letter, or the next mark.
const mark_gap = 50.0

// Each mark has a column to itself, so that the same marks in another order look different.
fn ink_marks(marks: [Sign], body: [Contour], center: F64, tool: Tool?) -> List<Contour> {
  var row = List<Contour>(), x = 0.0
  for sign in marks {
    contours = ink_sign(sign, tool)
    (mark, letter) = (extent(contours), extent(body))
    y = if sign.is_above {
      min(letter.top - mark_gap - mark.bottom, headline - 150.0)
    } else {
      max(letter.bottom + mark_gap - mark.top, baseline + 150.0)
    }

    row.append(moved(contours, point(x - mark.left, y)))
    x += mark.width() + mark_gap
  }

  moved(row, point(center - (x - mark_gap) / 2.0, 0.0))
}

// Returns a sign's ink, centered on the origin.
fn ink_sign(sign: Sign, tool: Tool?) -> List<Contour> {
  var strokes = match sign {
    :dot | :underdot => return [outlines.disc(point(0.0, 0.0), 105.0)]
    :cross => sketch("13 53, 31 35")
    :bar | :underbar => sketch("03 63")
    :slash => sketch("14 51")
    :hook => sketch("04 ~32 64")
    :underhook => sketch("02 ~34 62")
  }

  warp(edit strokes, place => (place - middle) * 0.36 + middle)

  // A mark may lie outside the square, where a knot can't go, so it's moved after it's inked.
  moved(ink(strokes, tool, 0.7), point(-middle, -middle))
}

pub fn whole(coordinate: F64) -> Int { coordinate.round().to_int() else panic("ink is finite") }

// Returns the `d` attribute of an SVG path.
pub fn path_data(contours: [Contour]) -> Text {
  var path = ""
  for contour in contours {
    for i, place in contour.points {
      path.add(if i == 0 { "M" } else { " " })
      path.add("{whole(place.x)} {whole(place.y)}")
    }

    path.add("Z")
  }

  path
}
