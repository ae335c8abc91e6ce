import ./example {
  court_veshti, example_family, isle_round, ledger_wedge, old_aru, river_hand, skarn_runes,
  temple_aru,
}
import ./trees { TreeEdit, family_after }

test "a parent is centered over its descendants, and cousins don't overlap" {
  var family = example_family()
  family.remove_branch(skarn_runes)
  places = lay_out(family).map(place => (place.id, place.row, place.center()))
  expect places == [
    (old_aru, 0, 1.5), (temple_aru, 1, 0.5), (ledger_wedge, 2, 0.5), (river_hand, 1, 2.0),
    (court_veshti, 2, 1.5), (isle_round, 2, 2.5),
  ]
}

test "in any tree, each script has one card, and no two overlap" (edits: List<TreeEdit>) {
  family = family_after(edits)
  places = lay_out(family)
  expect places.map(place => place.id) == family.subtree(ancestor_id)
  for i, place in places {
    expect place.row == family.lineage(place.id).size - 1
    expect places[..i].all(
      other => other.row != place.row or other.center() + 1.0 <= place.center()
    )
  }
}
