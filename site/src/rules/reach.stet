// How far a control's change to the family may go.
import ./family {
  Branch, Family, ScriptId, differs_only_at, differs_only_in_copy, keeps_copies,
  differs_only_in_names, differs_only_within, has_same_tree,
}
import ./reforms { Origin }
import ./school { School }
import ./scripts { Scripts }
import ./strokes { Stroke }

pub type Setting = tool | habit | haste | generations | seed

pub type Reach =
  | name(ScriptId)
  | school(ScriptId, Setting)
  | reforms(ScriptId)
  | copy_of(ScriptId, Origin)
  | removal(ScriptId)
  | new_daughter
  | letters
  | last_stroke(sound: Text)

pub spec fn Reach.allows(self, before: Family, after: Family) -> Bool {
  match self {
    :name(id) => differs_only_at(before, after, id) and differs_only_in_names(before, after)
    :school(id, _) | :reforms(id) | :copy_of(id, _) => differs_only_at(before, after, id)
      and after.ancestor_name == before.ancestor_name
      and match before.branches.get(id) {
        some(was) => after.branches.get(id) is some(now) and @allows_of_branch(was, now)
        none => not after.branches.has(id)
      }
    :removal(id) => differs_only_within(before, after, id) and is_part_of(after, before)
    :new_daughter => is_part_of(before, after)
    :letters => has_same_tree(before, after)
    :last_stroke(sound) => has_same_tree(before, after)
      and after.originals.size == before.originals.size
      and every i, was in before.originals {
        now = after.originals[i]
        now == was
          or (now.sound == was.sound == sound and differ_by_last_stroke(was.drawing, now.drawing))
      }
  }
}

spec fn Reach.allows_of_branch(self, was: Branch, now: Branch) -> Bool {
  match self {
    :school(_, setting) => now == Branch { ..was, school: now.school }
      and differs_only_in(setting, was.school, now.school)
    :reforms(_) => now == Branch { ..was, reforms: now.reforms, recopies: now.recopies }
      and keeps_copies(was, now)
    :copy_of(_, letter) => differs_only_in_copy(was, now, letter)
    else => false
  }
}

spec fn differs_only_in(setting: Setting, was: School, now: School) -> Bool {
  match setting {
    :tool => now == School { ..was, tool: now.tool }
    :habit => now == School { ..was, habit: now.habit }
    :haste => now == School { ..was, haste: now.haste }
    :generations => now == School { ..was, generations: now.generations }
    :seed => now == School { ..was, seed: now.seed }
  }
}

spec fn differ_by_last_stroke(a: [Stroke], b: [Stroke]) -> Bool {
  (a.size == b.size + 1 and a[..b.size] == b) or (b.size == a.size + 1 and b[..a.size] == a)
}

// Whether `whole` is the same as `smaller`, except that it may have more branches.
spec fn is_part_of(smaller: Family, whole: Family) -> Bool {
  whole.ancestor_name == smaller.ancestor_name
    and whole.originals == smaller.originals
    and every id, branch in smaller.branches { whole.branches.get(id) == branch }
}

// Whether a change must leave this script's alphabet alone.
pub spec fn Reach.spares(self, family: Family, id: ScriptId) -> Bool {
  match self {
    :name(_) | :new_daughter => true
    :school(changed, _) | :reforms(changed) | :copy_of(changed, _) | :removal(changed) =>
      not family.is_within(id, changed)
    :letters | :last_stroke(_) => false
  }
}

// A branch's controls can't alter a letter or a mark of its ancestors or its cousins.
pub proof fn controls_spare_relatives(reach: Reach, before: Scripts, after: Scripts, id: ScriptId) {
  require reach.allows(before.family, after.family)
  require before.family.has(id) and reach.spares(before.family, id)
  claim after.alphabet(id) == before.alphabet(id)
  claim after.family.inventory(id) == before.family.inventory(id)
  decreases id

  if before.family.branches.get(id) is some(branch) {
    controls_spare_relatives(reach, before, after, branch.parent)
  }
}
