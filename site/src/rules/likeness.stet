// The page's measure of how alike two shapes are.
//
// Both are laid on a grid, and each cell that a stroke passes through notes its slope: level,
// upright, or either diagonal. Some share of one shape's cells are on or beside cells where the
// other has about the same slope, and the reverse. Their likeness is the smaller of those two
// shares.
import ./geometry { Point, distance, pi }
import ./strokes { Stroke, square_size }

pub const grid_size = 24

// Shapes are too similar when their likeness is at least this.
pub const too_similar = 80

pub type Percent = Int where 0 <= it <= 100

const slope_count = 4
const row_count = slope_count * grid_size

// A grid for each slope, one after another. Each row has a bit for each column.
pub type Cells = [u32; row_count]

// The cells that some strokes pass through, and those that count as being near them.
pub data Footprint { inked: Cells, near: Cells }

// A letter's strokes. Its footprint is kept with them, since each is compared many times.
pub type Shape { pub readonly strokes: List<Stroke>, pub readonly footprint: Footprint }
  claim @footprint == footprint_of(@strokes)

pub fn Shape.new(take strokes: List<Stroke>) -> Shape {
  footprint = footprint_of(strokes)
  Shape { strokes, footprint }
}

pub fn likeness(a: Shape, b: Shape) -> Percent {
  min(share_near(a.footprint, b.footprint), share_near(b.footprint, a.footprint))
}

pub proof fn likeness_is_mutual(a: Shape, b: Shape) { claim likeness(a, b) == likeness(b, a) }

// A shape with no strokes is like nothing, so letters that are still to be drawn earn no marks.
fn share_near(own: Footprint, other: Footprint) -> Percent {
  var near = 0, far = 0
  for row in 0..row_count {
    near += (own.inked[row] & other.near[row]).count_ones()
    far += (own.inked[row] & ~other.near[row]).count_ones()
  }

  if near == 0 { 0 } else { near * 100 / (near + far) }
}

fn footprint_of(strokes: [Stroke]) -> Footprint {
  var footprint = Footprint { inked: [0; row_count], near: [0; row_count] }
  for stroke in strokes {
    path = stroke.path()
    for i in 1..path.size { footprint.add_line(path[i - 1], path[i]) }
  }

  footprint
}

fn Footprint.add_line(edit self, from: Point, to: Point) {
  angle = (to.y - from.y).atan2(to.x - from.x)
  slope = slope_at(angle)

  // A line that's about halfway between two slopes is near both.
  similar_slopes = [slope_at(angle - 0.25), slope_at(angle + 0.25)]

  cell_size = F64(square_size) / F64(grid_size)
  steps = (2.0 * distance(from, to) / cell_size).ceil().to_int_clamped(1, square_size)
  for step in 0..=steps {
    cell = from.mix(to, F64(step) / F64(steps)) / cell_size
    (row, column) =
      (cell.y.to_int_clamped(0, grid_size - 1), cell.x.to_int_clamped(0, grid_size - 1))
    bit = u32(1) << column
    @inked[slope * grid_size + row] |= bit
    for near_row in max(row - 1, 0)..min(row + 2, grid_size) {
      for similar in similar_slopes {
        @near[similar * grid_size + near_row] |= (bit << 1) | bit | (bit >> 1)
      }
    }
  }
}

fn slope_at(angle: F64) -> Int {
  (angle / pi * F64(slope_count)).round().to_int_clamped(-99, 99).floor_mod(slope_count)
}
