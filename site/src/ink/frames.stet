// The room that's set aside for some ink. Tails, curves and marks can all leave a letter's square,
// so whatever shows a glyph has to measure it.
import ../rules/strokes { square_size }
import ./glyphs { Glyph, whole }
import ./outlines { Contour }

pub data Frame { left: Int, top: Int, right: Int, bottom: Int }

pub const square = Frame { left: 0, top: 0, right: square_size, bottom: square_size }

// No ink comes nearer than this to the edge of its frame, so it can't touch what lies outside.
const clearance = 40

// The claims below use the same figure, so this stops it from shrinking them to nothing.
claim clearance >= 40

pub fn Frame.width(self) -> Int { @right - @left }
pub fn Frame.height(self) -> Int { @bottom - @top }
pub fn Frame.view_box(self) -> Text { "{@left} {@top} {@width()} {@height()}" }

// Whether a glyph's strokes and marks are all well inside, once it's moved right by `x`.
pub spec fn Frame.holds(self, glyph: Glyph, x: Int) -> Bool {
  @surrounds(glyph.body, x) and @surrounds(glyph.marks, x)
}

spec fn Frame.surrounds(self, ink: [Contour], x: Int) -> Bool {
  every contour in ink {
    every place in contour.points {
      @left + clearance <= whole(place.x) + x <= @right - clearance
        and @top + clearance <= whole(place.y) <= @bottom - clearance
    }
  }
}

pub spec fn Frame.covers(self, other: Frame) -> Bool {
  @left <= other.left and @top <= other.top and @right >= other.right and @bottom >= other.bottom
}

// Returns this frame, grown as far as it needs to be.
pub fn Frame.holding(self, glyph: Glyph, x: Int = 0) -> Frame {
  claim result.holds(glyph, x) and result.covers(self)
  claim if @holds(glyph, x) { result == self }

  @surrounding(glyph.body, x).surrounding(glyph.marks, x)
}

pub fn Frame.holding_all(self, glyphs: [Glyph]) -> Frame {
  claim result.covers(self) and every glyph in glyphs { result.holds(glyph, 0) }

  var frame = self
  for glyph in glyphs { frame = frame.holding(glyph) }
  frame
}

fn Frame.surrounding(self, ink: [Contour], x: Int) -> Frame {
  var frame = self
  for contour in ink {
    for place in contour.points {
      (across, down) = (whole(place.x) + x, whole(place.y))
      frame.left = min(frame.left, across - clearance)
      frame.top = min(frame.top, down - clearance)
      frame.right = max(frame.right, across + clearance)
      frame.bottom = max(frame.bottom, down + clearance)
    }
  }

  frame
}
