// Time is counted in generations since the ancestor. A daughter's begin when her parent's end.
import ./family { Family, ScriptId, ancestor_id }

// A script, partway through its own generations.
pub data Stage { id: ScriptId, generation: Int }

// Only a script that's finished goes by its plain name.
pub fn Stage.name(self, family: Family) -> Text {
  name = family.name_of(@id)
  if @generation < (family.school_of(@id)?.generations else 0) {
    "{name} generation {@generation}"
  } else {
    name
  }
}

fn finishing_time(family: Family, id: ScriptId) -> Int {
  family.lineage(id).sum(forebear => family.school_of(forebear)?.generations else 0)
}

pub fn total_generations(family: Family) -> Int {
  family.branches.keys().map(id => finishing_time(family, id)).max() else 0
}

// Returns how far the line that leads to a script had come by some time.
pub fn stage_at(family: Family, id: ScriptId, time: Int) -> Stage {
  branch = family.branches.get(id) else return Stage { id: ancestor_id, generation: 0 }
  elapsed = time - finishing_time(family, branch.parent)
  if elapsed <= 0 { return stage_at(family, branch.parent, time) }
  Stage { id, generation: min(elapsed, branch.school.generations) }
}
