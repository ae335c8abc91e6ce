import ./example { example_with, isle_round, old_aru, river_hand }
import ./reforms { drop, gain }

test "leaving off marks doesn't count toward the 20, and putting them back leaves no trace" {
  var family = example_with(List.filled_by(19, i => (river_hand, gain(Sound("{i}"), "a"))))
  (y, z) = (Origin.inherited("y"), Origin.inherited("z"))
  family.choose(river_hand, z, :bare(true))
  expect family.add_reform(river_hand, gain("th", "t")) is none
  full = copy family
  family.choose(river_hand, y, :bare(true))
  expect bare_in(family, river_hand) == [z, y]
  family.choose(river_hand, y, :bare(false))
  expect family == full
}

test "only a letter that a daughter has can be made bare" {
  var family = example_with([(river_hand, drop("z", ["s"]))])
  before = copy family
  family.choose(each(old_aru, river_hand, isle_round, 99), Origin.inherited("z"), :bare(true))
  family.choose(river_hand, Origin { sound: "a", source: "b" }, :bare(true))
  expect family == before
}
