import ./example {
  court_veshti, example_family, example_with, isle_round, ledger_wedge, old_aru, river_hand,
  skarn_runes, temple_aru,
}
import ./reforms { drop, gain }
import ./trees { TreeEdit, family_after }

test "the tree is listed with daughters after their parent" {
  family = example_family()
  expect family.subtree(old_aru)
    == [old_aru, temple_aru, skarn_runes, ledger_wedge, river_hand, court_veshti, isle_round]
  expect family.lineage(court_veshti) == [old_aru, river_hand, court_veshti]
}

test "any tree lists each of its scripts once, after all its forebears" (edits: List<TreeEdit>) {
  family = family_after(edits)
  listed = family.subtree(ancestor_id)
  expect listed[0] == ancestor_id and listed[1..].sorted() == family.branches.keys().sorted()
  for id in listed {
    expect family.lineage(id) == listed.filter(other => family.is_within(id, other))
    expect family.subtree(id) == listed.filter(other => family.is_within(other, id))
  }
}

test "a branch takes its descendants with it, and the ancestor stays" {
  var family = example_family()
  family.remove_branch(temple_aru)
  family.remove_branch(old_aru)
  expect family.subtree(old_aru) == [old_aru, river_hand, court_veshti, isle_round]
  expect family.branches.size == 3
}

test "a sound can't be used twice" {
  var family = example_family()
  expect not family.add_letter(Original { sound: "a", drawing: [] })
  expect family.add_letter(Original { sound: "th", drawing: [] })
}

test "a saved family reads back, unless it has been given a cycle, an orphan or a repeated sound" {
  saved = json.encode(example_family())
  expect json.try_decode<Family>(saved) == example_family()
  expect json.try_decode<Family>(saved.replace(`"parent":0`, `"parent":3`)) is none
  expect json.try_decode<Family>(saved.replace(`[1,`, `[7,`).replace(`id":7`, `id":8`)) is none
  expect json.try_decode<Family>(saved.replace(`"sound":"b"`, `"sound":"a"`)) is none
}

test "a daughter's 21st gain or drop is refused, even if some have lapsed" {
  var family = example_with(List.filled_by(20, i => (river_hand, gain(Sound("{i}"), "a"))))
  family.remove_letter("a")
  full = copy family
  expect family.add_reform(river_hand, each(gain("th", "t"), drop("c", ["k"]))) == :too_many
  expect family == full and family.add_reform(isle_round, gain("th", "t")) is none
  family.take_back(river_hand, 3)
  expect family.add_reform(river_hand, gain("th", "t")) is none
}

fn bare_in(family: Family, id: ScriptId) -> List<Origin> {
  family.branches.get(id)?.bare.keys() else []
}

test "leaving off marks doesn't count toward the 20, and putting them back leaves no trace" {
  var family = example_with(List.filled_by(19, i => (river_hand, gain(Sound("{i}"), "a"))))
  (y, z) = (Origin.inherited("y"), Origin.inherited("z"))
  family.choose(river_hand, z, :bare(true))
  expect family.add_reform(river_hand, gain("th", "t")) is none
  full = copy family
  family.choose(river_hand, y, :bare(true))
  expect bare_in(family, river_hand) == [z, y]
  family.choose(river_hand, y, :bare(false))
  expect family == full
}

test "only a letter that a daughter has can be made bare" {
  var family = example_with([(river_hand, drop("z", ["s"]))])
  before = copy family
  family.choose(each(old_aru, river_hand, isle_round, 99), Origin.inherited("z"), :bare(true))
  family.choose(river_hand, Origin { sound: "a", source: "b" }, :bare(true))
  expect family == before
}

test "a letter stays bare while it's dropped or has lapsed, but not once its gain is taken back" {
  var family = example_with([(isle_round, gain("ch", "c"))])
  (ch, z) = (Origin { sound: "ch", source: "c" }, Origin.inherited("z"))
  for letter in [ch, z] { family.choose(isle_round, letter, :bare(true)) }
  chosen = copy family
  expect family.add_reform(isle_round, drop("z", ["s"])) is none
  expect family.add_reform(river_hand, drop("c", ["k"])) is none
  expect family.inventory(isle_round).obstacles == [:parent_lacks("c"), none]
  family.take_back(isle_round, 1)
  family.take_back(river_hand, 0)
  expect family == chosen
  family.take_back(isle_round, 0)
  expect bare_in(family, isle_round) == [z]
}

fn choose_for(edit family: Family, id: ScriptId, sound: Sound) {
  letter = family.inventory(id).origin_of(sound) else panic("no such letter")
  family.choose(id, letter, :bare(true))
  family.choose(id, letter, :chance(7))
}

test "taking back a gain clears its letter's choices all the way down, and no others" {
  var family = example_with([(temple_aru, gain("ch", "k")), (river_hand, gain("ch", "c"))])
  school = family.school_of(isle_round) else panic("a daughter has a school")
  heir =
    family.add_branch(Branch { name: "Heir", parent: isle_round, school }) else panic("it fits")
  expect family.add_reform(isle_round, gain("j'", "ch")) is none
  for id in [temple_aru, skarn_runes] { choose_for(edit family, id, "ch") }
  for id in [isle_round, heir] {
    for sound in ["j'", "c"] { choose_for(edit family, id, Sound(sound)) }
  }

  var expected = copy family
  for id in [river_hand, court_veshti, isle_round, heir] { choose_for(edit family, id, "ch") }
  expect family.add_reform(court_veshti, drop("ch", ["c"])) is none
  expect expected.add_reform(court_veshti, drop("ch", ["c"])) is none
  family.take_back(river_hand, 0)
  expected.take_back(river_hand, 0)
  expect family == expected
  expect bare_in(family, skarn_runes) == [Origin.inherited("ch")]
    and bare_in(family, court_veshti) == []
  expect bare_in(family, heir) == [Origin.inherited("j'"), Origin.inherited("c")]
  expect family.inventory(isle_round).obstacles == [:parent_lacks("ch")]
  expect family.inventory(court_veshti).obstacles == [:not_inherited("ch")]
}

test "taking back a gain that has lapsed clears its letter's choices too" {
  var family = example_with([(river_hand, gain("ch", "c"))]), expected = example_family()
  choose_for(edit family, isle_round, "ch")
  family.remove_letter("c")
  expected.remove_letter("c")
  family.take_back(river_hand, 0)
  expect family == expected
}

test "a descendant's own gain of the sound resumes with its choices" {
  var family = example_with([(isle_round, gain("ch", "k"))])
  choose_for(edit family, isle_round, "ch")
  before = copy family
  expect family.add_reform(river_hand, gain("ch", "c")) is none
  choose_for(edit family, court_veshti, "ch")
  family.take_back(river_hand, 0)
  expect family == before
}

test "a drop is allowed even if a descendant's must lapse, and that resumes when it can" {
  var family = example_with([(isle_round, drop("x", ["k", "s"]))])
  expect family.add_reform(river_hand, drop("k", ["q"])) is none
  expect family.inventory(isle_round).obstacles == [:no_other_letter("k")]
  expect family.inventory(isle_round).has_letter("x")
  family.take_back(river_hand, 0)
  expect family == example_with([(isle_round, drop("x", ["k", "s"]))])
}
