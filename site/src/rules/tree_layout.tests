import ./example { example_family }

test "a parent is centered over its descendants, and cousins don't overlap" {
  var family = example_family()
  family.remove_branch(3)
  places = lay_out(family).map(place => (place.id, place.row, place.center()))
  expect places == [(0, 0, 1.5), (1, 1, 0.5), (4, 2, 0.5), (2, 1, 2.0), (5, 2, 1.5), (6, 2, 2.5)]
}
