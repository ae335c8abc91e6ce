import ./geometry { point }
import ./strokes { sketch }

test "a speck and a doubled stroke go, but a crossbar stays" {
  var letter = sketch("00 06, 01 05, 33 33, 60 66, 03 63")
  remove_clutter(edit letter)
  expect letter == sketch("00 06, 60 66, 03 63")
}

test "a twig that has slipped off its stem is put back" {
  var letter = sketch("00 06") + [Stroke.line(point(230.0, 500.0), point(600.0, 500.0))]
  close_gaps(edit letter)
  expect letter == sketch("00 06, 03 43")
}
