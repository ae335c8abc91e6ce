// The example's scripts, and ways to change their letters, for other tests.
import ./reforms { Reform }

pub const old_aru: ScriptId = ancestor_id
pub const temple_aru: ScriptId = 1
pub const river_hand: ScriptId = 2
pub const skarn_runes: ScriptId = 3
pub const ledger_wedge: ScriptId = 4
pub const court_veshti: ScriptId = 5
pub const isle_round: ScriptId = 6

pub const example_ids: List<ScriptId> = [
  old_aru,
  temple_aru,
  river_hand,
  skarn_runes,
  ledger_wedge,
  court_veshti,
  isle_round,
]

pub fn example_with(reforms: [(ScriptId, Reform)]) -> Family {
  var family = example_family()
  for (id, reform) in reforms { expect family.add_reform(id, reform) is none }
  family
}
