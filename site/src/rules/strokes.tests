test "a stroke with only corners is made of straight lines" {
  corner = sketch("00 06 46")[0]
  expect corner.path() == [point(200.0, 200.0), point(200.0, 800.0), point(600.0, 800.0)]
  expect corner.length() == 1000.0
  expect corner.smooth_runs(4).map(run => run.size) == [2, 2]
}

test "four round knots make a circle" {
  ring = sketch("~30 ~63 ~36 ~03 ~30")[0]
  expect ring.is_closed() and ring.smooth_runs(8).size == 1
  for place in ring.path(steps: 8) {
    expect (distance(place, point(middle, middle)) - 300.0).abs() < 1.0
  }
}

test "any stroke's path is finite and goes through all its knots" (stroke: Stroke) {
  path = stroke.path()
  expect path.all(place => place.x.is_finite() and place.y.is_finite())
  expect stroke.knots.all(knot => path.has(knot.place()))
}

test "a knot can't be moved off the square" {
  var moved = sketch("00 66")
  warp(edit moved, place => place * 2.0 - 500.0)
  expect bounds_of(moved) == Bounds { left: 0.0, top: 0.0, right: 1000.0, bottom: 1000.0 }
}
