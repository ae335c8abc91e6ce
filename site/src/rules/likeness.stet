// The page's measure of how alike two shapes are.
//
// Both are laid on a grid. Some share of the cells that one passes through are on or beside cells
// of the other, and the reverse. Their likeness is the smaller of those two shares.
import ./geometry { Point, distance }
import ./strokes { Stroke, square_size }

pub const grid_size = 24

// Shapes are too similar when their likeness is at least this.
pub const too_similar = 80

pub type Percent = Int where 0 <= it <= 100

// Each row of the grid has a bit for each column.
pub type Cells = [u32; grid_size]

// The cells that some strokes pass through, and those together with their neighbors.
pub data Footprint { inked: Cells, near: Cells }

// A letter's strokes. Its footprint is kept with them, since each is compared many times.
pub type Shape { pub readonly strokes: List<Stroke>, pub readonly footprint: Footprint }
  claim @footprint == footprint_of(@strokes)

pub fn Shape.new(take strokes: List<Stroke>) -> Shape {
  footprint = footprint_of(strokes)
  Shape { strokes, footprint }
}

pub fn likeness(a: Shape, b: Shape) -> Percent {
  min(share_near(a.footprint, b.footprint), share_near(b.footprint, a.footprint))
}

pub proof fn likeness_is_mutual(a: Shape, b: Shape) { claim likeness(a, b) == likeness(b, a) }

// A shape with no strokes is like nothing, so letters that are still to be drawn earn no marks.
fn share_near(own: Footprint, other: Footprint) -> Percent {
  var near = 0, far = 0
  for row in 0..grid_size {
    near += (own.inked[row] & other.near[row]).count_ones()
    far += (own.inked[row] & ~other.near[row]).count_ones()
  }

  if near == 0 { 0 } else { near * 100 / (near + far) }
}

fn footprint_of(strokes: [Stroke]) -> Footprint {
  var inked: Cells = [0; grid_size]
  for stroke in strokes {
    path = stroke.path()
    for i in 1..path.size { ink_line(edit inked, path[i - 1], path[i]) }
  }

  Footprint { inked, near: with_neighbors(inked) }
}

fn ink_line(edit cells: Cells, from: Point, to: Point) {
  cell_size = F64(square_size) / F64(grid_size)
  steps = (2.0 * distance(from, to) / cell_size).ceil().to_int_clamped(1, square_size)
  for step in 0..=steps {
    cell = from.mix(to, F64(step) / F64(steps)) / cell_size
    column = cell.x.to_int_clamped(0, grid_size - 1)
    cells[cell.y.to_int_clamped(0, grid_size - 1)] |= u32(1) << column
  }
}

fn with_neighbors(cells: Cells) -> Cells {
  var near: Cells = [0; grid_size]
  for row in 0..grid_size {
    tall = cells[max(row - 1, 0)] | cells[row] | cells[min(row + 1, grid_size - 1)]
    near[row] = tall | (tall <<% 1) | (tall >> 1)
  }

  near
}
