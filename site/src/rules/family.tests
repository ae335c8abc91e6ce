import ./example { example_family }
import ./trees { TreeEdit, family_after }

test "the tree is listed with daughters after their parent" {
  family = example_family()
  expect family.subtree(0) == [0, 1, 3, 4, 2, 5, 6]
  expect family.lineage(5) == [0, 2, 5]
}

test "any tree lists each of its scripts once, after all its forebears" (edits: List<TreeEdit>) {
  family = family_after(edits)
  listed = family.subtree(ancestor_id)
  expect listed[0] == ancestor_id and listed[1..].sorted() == family.branches.keys().sorted()
  for id in listed {
    expect family.lineage(id) == listed.filter(other => family.is_within(id, other))
    expect family.subtree(id) == listed.filter(other => family.is_within(other, id))
  }
}

test "a branch takes its descendants with it, and the ancestor stays" {
  var family = example_family()
  family.remove_branch(1)
  family.remove_branch(ancestor_id)
  expect family.subtree(0) == [0, 2, 5, 6] and family.branches.size == 3
}

test "a sound can't be used twice" {
  var family = example_family()
  expect not family.add_letter(Original { sound: "a", drawing: [] })
  expect family.add_letter(Original { sound: "th", drawing: [] })
}

test "a saved family reads back, unless it has been given a cycle, an orphan or a repeated sound" {
  saved = json.encode(example_family())
  expect json.try_decode<Family>(saved) == example_family()
  expect json.try_decode<Family>(saved.replace(`"parent":0`, `"parent":3`)) is none
  expect json.try_decode<Family>(saved.replace(`[1,`, `[7,`).replace(`id":7`, `id":8`)) is none
  expect json.try_decode<Family>(saved.replace(`"sound":"b"`, `"sound":"a"`)) is none
}
