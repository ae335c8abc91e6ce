import ./example {
  court_veshti, example_family, example_with, isle_round, river_hand, skarn_runes, temple_aru,
}
import ./reforms { drop, gain }

test "a letter stays bare while it's dropped or has lapsed, but not once its gain is taken back" {
  var family = example_with([(isle_round, gain("ch", "c"))])
  (ch, z) = (Origin { sound: "ch", source: "c" }, Origin.inherited("z"))
  for letter in [ch, z] { family.choose(isle_round, letter, :bare(true)) }
  chosen = copy family
  expect family.add_reform(isle_round, drop("z", ["s"])) is none
  expect family.add_reform(river_hand, drop("c", ["k"])) is none
  expect family.inventory(isle_round).obstacles == [:parent_lacks("c"), none]
  family.take_back(isle_round, 1)
  family.take_back(river_hand, 0)
  expect family == chosen
  family.take_back(isle_round, 0)
  expect bare_in(family, isle_round) == [z]
}

fn choose_for(edit family: Family, id: ScriptId, sound: Sound) {
  letter = family.inventory(id).origin_of(sound) else panic("no such letter")
  family.choose(id, letter, :bare(true))
  family.choose(id, letter, :chance(7))
}

test "taking back a gain clears its letter's choices all the way down, and no others" {
  var family = example_with([(temple_aru, gain("ch", "k")), (river_hand, gain("ch", "c"))])
  school = family.school_of(isle_round) else panic("a daughter has a school")
  heir =
    family.add_branch(Branch { name: "Heir", parent: isle_round, school }) else panic("it fits")
  expect family.add_reform(isle_round, gain("j'", "ch")) is none
  for id in [temple_aru, skarn_runes] { choose_for(edit family, id, "ch") }
  for id in [isle_round, heir] {
    for sound in ["j'", "c"] { choose_for(edit family, id, Sound(sound)) }
  }

  var expected = copy family
  for id in [river_hand, court_veshti, isle_round, heir] { choose_for(edit family, id, "ch") }
  expect family.add_reform(court_veshti, drop("ch", ["c"])) is none
  expect expected.add_reform(court_veshti, drop("ch", ["c"])) is none
  family.take_back(river_hand, 0)
  expected.take_back(river_hand, 0)
  expect family == expected
  expect bare_in(family, skarn_runes) == [Origin.inherited("ch")]
    and bare_in(family, court_veshti) == []
  expect bare_in(family, heir) == [Origin.inherited("j'"), Origin.inherited("c")]
  expect family.inventory(isle_round).obstacles == [:parent_lacks("ch")]
  expect family.inventory(court_veshti).obstacles == [:not_inherited("ch")]
}

test "taking back a gain that has lapsed clears its letter's choices too" {
  var family = example_with([(river_hand, gain("ch", "c"))]), expected = example_family()
  choose_for(edit family, isle_round, "ch")
  family.remove_letter("c")
  expected.remove_letter("c")
  family.take_back(river_hand, 0)
  expect family == expected
}

test "a descendant's own gain of the sound resumes with its choices" {
  var family = example_with([(isle_round, gain("ch", "k"))])
  choose_for(edit family, isle_round, "ch")
  before = copy family
  expect family.add_reform(river_hand, gain("ch", "c")) is none
  choose_for(edit family, court_veshti, "ch")
  family.take_back(river_hand, 0)
  expect family == before
}
