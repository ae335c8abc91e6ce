import ./strokes { sketch }

fn suited(drawing: Str, tool: Tool) -> List<Stroke> {
  var letter = sketch(drawing)
  suit_to_tool(edit letter, tool)
  letter
}

test "a chisel or a stylus makes a ring into a diamond" {
  expect suited("~30 ~63 ~36 ~03 ~30", each(Tool.chisel, Tool.stylus)) == sketch("30 63 36 03 30")
}

test "a chisel stands a leaning stem upright" {
  var letter = [Stroke.line(point(470.0, 200.0), point(530.0, 800.0))]
  suit_to_tool(edit letter, :chisel)
  expect letter == sketch("30 36")
}

test "a knife tilts a level cut, and leaves a stem" {
  tilted = Stroke.line(point(200.0, 200.0), point(600.0, 420.0))
  expect suited("00 06, 00 40", :knife) == sketch("00 06") + [tilted]
}

test "a brush rounds a gentle corner, but not a sharp one" {
  expect suited("00 13 06 01", :brush) == sketch("00 ~13 06 01")
}

test "a needle bows a straight line outward" {
  expect suited("00 05", :needle)[0].knots[1] == Knot { x: 90, y: 450, is_round: true }
}

test "a small letter in a corner grows to fill the lines" {
  var letter = sketch("00 02")
  fit_to_lines(edit letter, :quill)
  expect letter == sketch("30 36")
}
