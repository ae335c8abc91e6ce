// The example's scripts, and ways to change their letters, for other tests.
import ./reforms { Reform }

pub const temple_aru = 1
pub const river_hand = 2
pub const skarn_runes = 3
pub const court_veshti = 5
pub const isle_round = 6

pub fn example_with(reforms: [(ScriptId, Reform)]) -> Family {
  var family = example_family()
  for (id, reform) in reforms { expect family.add_reform(id, reform) is none }
  family
}
