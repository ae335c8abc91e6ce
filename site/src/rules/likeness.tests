import ./strokes { sketch }

fn likeness_of(a: Str, b: Str) -> Int { likeness(Shape(sketch(a)), Shape(sketch(b))) }

test "likeness, worked out by hand" {
  // A stem fills rows 4 to 19. Its top half fills rows 4 to 12, and so is near 10 of those 16.
  expect likeness_of("30 36", "30 33") == 62

  // A crossbar adds 15 cells to the stem's 16, and 2 of them are beside the stem: 18 of 31.
  expect likeness_of("30 36", "30 36, 03 63") == 58
  expect likeness_of("00 06", "60 66") == 0
}

test "the order and direction of the strokes don't matter" {
  expect likeness_of("00 06 66", "66 06, 00 06") == 100
}

test "a shape is wholly like itself, unless it's blank" (strokes: List<Stroke>) {
  expect likeness(Shape(strokes), Shape(strokes)) == if strokes.is_empty() { 0 } else { 100 }
}

fn inked_cells(shape: Shape) -> List<(Int, Int)> {
  var cells = List<(Int, Int)>()
  for row in 0..24 {
    for column in 0..24 {
      if (shape.footprint.inked[row] >> column) & 1 == 1 { cells.push((row, column)) }
    }
  }

  cells
}

fn slow_share(own: [(Int, Int)], other: [(Int, Int)]) -> Int {
  near = own.count(a => other.any(b => (a.0 - b.0).abs() <= 1 and (a.1 - b.1).abs() <= 1))
  near * 100 / own.size
}

test "likeness matches a count of cells, one at a time" (first: Stroke, second: Stroke) {
  (a, b) = (Shape([first]), Shape([second]))
  (a_cells, b_cells) = (inked_cells(a), inked_cells(b))
  expect likeness(a, b) == min(slow_share(a_cells, b_cells), slow_share(b_cells, a_cells))
}
