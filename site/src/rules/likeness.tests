import ./strokes { Knot, sketch }

fn likeness_of(a: Str, b: Str) -> Int { likeness(Shape(sketch(a)), Shape(sketch(b))) }

test "likeness, worked out by hand" {
  // A stem fills rows 4 to 19. Its top half fills rows 4 to 12, and so is near 10 of those 16.
  expect likeness_of("30 36", "30 33") == 62

  // A crossbar adds 16 level cells to the stem's 16 upright ones.
  expect likeness_of("30 36", "30 36, 03 63") == 50
  expect likeness_of("00 06", "60 66") == 0
}

test "dense letters aren't alike just because they cover the same ground" {
  expect likeness_of("00 03, 10 13, 20 23, 30 33", "00 30, 01 31, 02 32, 03 33") == 0
}

test "the order and direction of the strokes don't matter" {
  expect likeness_of("00 06 66", "66 06, 00 06") == 100
}

test "a shape is wholly like itself, unless it's blank" (strokes: List<Stroke>) {
  expect likeness(Shape(strokes), Shape(strokes)) == if strokes.is_empty() { 0 } else { 100 }
}

fn cells_in(cells: Cells) -> List<(Int, Int)> {
  var found = List<(Int, Int)>()
  for row in 0..96 {
    for column in 0..24 {
      if (cells[row] >> column) & 1 == 1 { found.push((row, column)) }
    }
  }

  found
}

fn slow_share(own: Shape, other: Shape) -> Int {
  (inked, near) = (cells_in(own.footprint.inked), Set.of(cells_in(other.footprint.near)))
  inked.count(cell => near.has(cell)) * 100 / inked.size
}

test "likeness matches a count of cells, one at a time" (first: Stroke, second: Stroke) {
  (a, b) = (Shape([first]), Shape([second]))
  expect likeness(a, b) == min(slow_share(a, b), slow_share(b, a))
}

test "a cell is near if it's beside ink of its slope, and never unless it's beside ink" (
  from: Knot,
  to: Knot,
) {
  footprint = footprint_of([Stroke { knots: [from, to] }])
  (inked, near) = (cells_in(footprint.inked), Set.of(cells_in(footprint.near)))
  for (row, column) in cells_in([0xff_ffff; 96]) {
    beside = inked.filter(ink => (ink.0 % 24 - row % 24).abs() <= 1 and (ink.1 - column).abs() <= 1)
    if beside.any(ink => ink.0 / 24 == row / 24) { expect near.has((row, column)) }
    if beside.is_empty() { expect not near.has((row, column)) }
  }
}
