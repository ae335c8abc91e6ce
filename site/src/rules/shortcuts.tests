import ./strokes { sketch }

test "the closest ends are joined, whichever way the strokes run" {
  var letter = sketch("00 06, 63 66, 40 00")
  expect join(edit letter, 200.0, true)
  expect letter == sketch("06 ~00 40, 63 66")
  expect not join(edit letter, 200.0, true)
  expect join(edit letter, 400.0, false)
  expect letter == sketch("06 ~00 40 63 66")
}

test "a ring has no ends to join" {
  var letter = sketch("~30 ~63 ~36 ~03 ~30, 30 36")
  expect not join(edit letter, 1000.0, true)
}

test "the shallowest bend is straightened, and a deep one stays" {
  var letter = sketch("00 13 06 66")
  expect straighten(edit letter, 200.0)
  expect letter == sketch("00 06 66")
  expect not straighten(edit letter, 200.0)
}

test "a triangle is never flattened" {
  var letter = sketch("30 66 06 30")
  expect not straighten(edit letter, 1000.0)
}

test "the shortest stroke is dropped, until too little would be left" {
  var letter = sketch("00 06, 03 23, 06 66")
  expect drop_stroke(edit letter)
  expect letter == sketch("00 06, 06 66")
  expect not drop_stroke(edit letter)
}
