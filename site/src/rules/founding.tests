import ./ancestor { Original }

test "five sisters all have their own tools and names" (seed: u32) {
  var family = Family("Aladi"), rng = random.new(seed)
  for _ in 0..5 {
    _ = family.add_branch(new_daughter(family, ancestor_id, edit rng))
  }

  expect Set.of(family.branches.values().map(branch => branch.school.tool)).size == 5
  expect Set.of(family.subtree(ancestor_id).map(id => family.name_of(id))).size == 6
}

test "reinventing gives every letter the drawing that was invented for it" {
  var family = Family("Aladi")
  for sound in ["a", "th", "k"] { _ = family.add_letter(Original { sound, drawing: [] }) }
  reinvent_letters(edit family, 4)
  expect family.originals == invent_alphabet(["a", "th", "k"], 4)
}
