import ./example {
  court_veshti, example_family, example_with, isle_round, ledger_wedge, old_aru, river_hand,
  skarn_runes, temple_aru,
}
import ./reforms { drop, gain }
import ./trees { TreeEdit, family_after }

test "the tree is listed with daughters after their parent" {
  family = example_family()
  expect family.subtree(old_aru)
    == [old_aru, temple_aru, skarn_runes, ledger_wedge, river_hand, court_veshti, isle_round]
  expect family.lineage(court_veshti) == [old_aru, river_hand, court_veshti]
}

test "any tree lists each of its scripts once, after all its forebears" (edits: List<TreeEdit>) {
  family = family_after(edits)
  listed = family.subtree(ancestor_id)
  expect listed[0] == ancestor_id and listed[1..].sorted() == family.branches.keys().sorted()
  for id in listed {
    expect family.lineage(id) == listed.filter(other => family.is_within(id, other))
    expect family.subtree(id) == listed.filter(other => family.is_within(other, id))
  }
}

test "a branch takes its descendants with it, and the ancestor stays" {
  var family = example_family()
  family.remove_branch(temple_aru)
  family.remove_branch(old_aru)
  expect family.subtree(old_aru) == [old_aru, river_hand, court_veshti, isle_round]
  expect family.branches.size == 3
}

test "a sound can't be used twice" {
  var family = example_family()
  expect not family.add_letter(Original { sound: "a", drawing: [] })
  expect family.add_letter(Original { sound: "th", drawing: [] })
}

test "a saved family reads back, unless it has been given a cycle, an orphan or a repeated sound" {
  saved = json.encode(example_family())
  expect json.try_decode<Family>(saved) == example_family()
  expect json.try_decode<Family>(saved.replace(`"parent":0`, `"parent":3`)) is none
  expect json.try_decode<Family>(saved.replace(`[1,`, `[7,`).replace(`id":7`, `id":8`)) is none
  expect json.try_decode<Family>(saved.replace(`"sound":"b"`, `"sound":"a"`)) is none
}

test "a daughter's 21st gain or drop is refused, even if some have lapsed" {
  var family = example_with(List.filled_by(20, i => (river_hand, gain(Sound("{i}"), "a"))))
  family.remove_letter("a")
  full = copy family
  expect family.add_reform(river_hand, each(gain("th", "t"), drop("c", ["k"]))) == :too_many
  expect family == full and family.add_reform(isle_round, gain("th", "t")) is none
  family.take_back(river_hand, 3)
  expect family.add_reform(river_hand, gain("th", "t")) is none
}

test "a drop is allowed even if a descendant's must lapse, and that resumes when it can" {
  var family = example_with([(isle_round, drop("x", ["k", "s"]))])
  expect family.add_reform(river_hand, drop("k", ["q"])) is none
  expect family.inventory(isle_round).obstacles == [:no_other_letter("k")]
  expect family.inventory(isle_round).has_letter("x")
  family.take_back(river_hand, 0)
  expect family == example_with([(isle_round, drop("x", ["k", "s"]))])
}

// The tests of choices and of Take back share this.
fn bare_in(family: Family, id: ScriptId) -> List<Origin> {
  family.branches.get(id)?.bare.keys() else []
}
