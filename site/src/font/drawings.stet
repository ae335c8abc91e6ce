// A glyph as a font has it: in whole numbers, with y running up from the baseline.
import ../ink/glyphs { Glyph, whole }
import ../rules/strokes { baseline }
import ./sfnt { padded, words }

pub data Extent { left: Int, bottom: Int, right: Int, top: Int }

pub fn Extent.around(points: [(Int, Int)]) -> Extent {
  (xs, ys) = (points.map(point => point.0), points.map(point => point.1))
  Extent {
    left: xs.min() else 0,
    bottom: ys.min() else 0,
    right: xs.max() else 0,
    top: ys.max() else 0,
  }
}

pub fn Extent.bytes(self) -> List<u8> { words([@left, @bottom, @right, @top]) }

// `contour_ends` has the position of each contour's last point.
pub data FontGlyph { advance: Int, points: List<(Int, Int)> = [], contour_ends: List<Int> = [] }

pub fn FontGlyph.new(glyph: Glyph) -> FontGlyph { FontGlyph.side_by_side([glyph]) }

// A glyph's coordinates have 16 bits, and its ink may lean past its advance.
const widest_glyph = 30_000

// Only letters with dozens of marks each are too wide to share a glyph.
pub fn FontGlyph.side_by_side(glyphs: [Glyph]) -> FontGlyph {
  var converted = FontGlyph { advance: 0 }
  for i, glyph in glyphs {
    x = converted.advance - glyph.left
    if i > 0 and x + glyph.right > widest_glyph { break }
    converted.advance = x + glyph.right
    for contour in glyph.body + glyph.marks {
      for point in contour.points {
        converted.points.push((whole(point.x) + x, whole(baseline - point.y)))
      }

      converted.contour_ends.push(converted.points.size - 1)
    }
  }

  converted
}

pub fn FontGlyph.extent(self) -> Extent { Extent.around(@points) }

// Every point is on the outline, and is written as its distance from the one before.
pub fn FontGlyph.bytes(self) -> List<u8> {
  if @points.is_empty() { return [] }
  from = [(0, 0)] + @points
  no_hinting = words([0])
  padded(concat([
    words([@contour_ends.size]),
    @extent().bytes(),
    words(@contour_ends),
    no_hinting,
    List.filled(@points.size, u8(1)),
    words(List.filled_by(@points.size, i => @points[i].0 - from[i].0)),
    words(List.filled_by(@points.size, i => @points[i].1 - from[i].1)),
  ]))
}
