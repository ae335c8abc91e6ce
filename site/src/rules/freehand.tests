import ./geometry { heading, point }
import ./strokes { sketch }

test "a shaky L becomes two straight lines" {
  down = List.filled_by(30, i => point(200.0 + F64(i % 2) * 8.0, 200.0 + F64(i) * 20.0))
  across = List.filled_by(21, i => point(200.0 + F64(i) * 20.0, 800.0 - F64(i % 2) * 8.0))
  expect stroke_from(down + across) == sketch("00 06 46")[0]
}

test "a circle that nearly closes becomes a smooth ring" {
  ring =
    stroke_from(List.filled_by(62, i => heading(F64(i) / 10.0) * 250.0 + 500.0)) else panic("lost")
  expect ring.is_closed() and ring.knots.size <= 10 and ring.knots.all(knot => knot.is_round)
}

test "a click isn't a stroke" {
  expect stroke_from([]) is none
  expect stroke_from([point(500.0, 500.0), point(510.0, 505.0)]) is none
}

test "a long scribble is kept within the limit on knots" {
  scribble = List.filled_by(3000, i => heading(F64(i) / 5.0) * (F64(i) / 7.0) + 500.0)
  expect stroke_from(scribble) is some(stroke) and stroke.knots.size <= max_knots
}
