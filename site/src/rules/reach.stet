// How far a control's change to the family may go. A claim in app.stet holds every control to its
// reach, and promises.stet says what each reach then leaves alone.
import ./family {
  Branch, Family, ScriptId, differs_only_at, differs_only_by_taking_back, differs_only_in_choices,
  differs_only_in_names, differs_only_within, has_same_tree,
}
import ./reforms { Origin, Reform }
import ./school { School }
import ./strokes { Stroke }

pub type Setting = tool | habit | haste | generations | seed

pub type Reach =
  | name(ScriptId)
  | school(ScriptId, Setting)
  | reforms(ScriptId)
  | taking_back(ScriptId, Reform)
  | copy_of(ScriptId, Origin)
  | marks_of(ScriptId, Origin)
  | removal(ScriptId)
  | new_daughter
  | letters
  | last_stroke(sound: Text)

pub spec fn Reach.allows(self, before: Family, after: Family) -> Bool {
  match self {
    :name(id) => differs_only_at(before, after, id) and differs_only_in_names(before, after)
    :school(id, setting) => differs_only_in_branch(before, after, id, (was, now) => {
      now == Branch { ..was, school: now.school }
        and differs_only_in(setting, was.school, now.school)
    })
    :reforms(id) => differs_only_in_branch(before, after, id, (was, now) => {
      now == Branch { ..was, reforms: now.reforms }
    })
    :copy_of(id, letter) => differs_only_in_branch(before, after, id, (was, now) => {
      differs_only_in_choices(was, now, letter) and now.bare == was.bare
    })
    :marks_of(id, letter) => differs_only_in_branch(before, after, id, (was, now) => {
      differs_only_in_choices(was, now, letter) and now.recopies == was.recopies
    })
    :taking_back(id, reform) => differs_only_by_taking_back(before, after, id, reform)
    :removal(id) => differs_only_within(before, after, id) and is_part_of(after, before)
    :new_daughter => is_part_of(before, after)
    :letters => has_same_tree(before, after)
    :last_stroke(sound) => has_same_tree(before, after)
      and after.originals.size == before.originals.size
      and every i, was in before.originals {
        now = after.originals[i]
        now == was
          or (now.sound == was.sound == sound and differ_by_last_stroke(was.drawing, now.drawing))
      }
  }
}

// Whether nothing differs but one branch, which has neither come nor gone, and differs as allowed.
spec fn differs_only_in_branch(
  before: Family,
  after: Family,
  id: ScriptId,
  is_allowed: fn(Branch, Branch) -> Bool,
) -> Bool {
  differs_only_at(before, after, id)
    and after.ancestor_name == before.ancestor_name
    and match before.branches.get(id) {
      some(was) => after.branches.get(id) is some(now) and is_allowed(was, now)
      none => not after.branches.has(id)
    }
}

spec fn differs_only_in(setting: Setting, was: School, now: School) -> Bool {
  match setting {
    :tool => now == School { ..was, tool: now.tool }
    :habit => now == School { ..was, habit: now.habit }
    :haste => now == School { ..was, haste: now.haste }
    :generations => now == School { ..was, generations: now.generations }
    :seed => now == School { ..was, seed: now.seed }
  }
}

spec fn differ_by_last_stroke(a: [Stroke], b: [Stroke]) -> Bool {
  (a.size == b.size + 1 and a[..b.size] == b) or (b.size == a.size + 1 and b[..a.size] == a)
}

// Whether `whole` is the same as `smaller`, except that it may have more branches.
spec fn is_part_of(smaller: Family, whole: Family) -> Bool {
  whole.ancestor_name == smaller.ancestor_name
    and whole.originals == smaller.originals
    and every id, branch in smaller.branches { whole.branches.get(id) == branch }
}
