// How far a control's change to the family may go.
import ./ancestor { Sound }
import ./copying { differ_only_in_marks }
import ./family {
  Branch, Family, ScriptId, differs_only_at, differs_only_by_taking_back, differs_only_in_choices,
  differs_only_in_names, differs_only_within, has_same_tree,
}
import ./reforms { Origin, Reform }
import ./school { School }
import ./scripts {
  Scripts, follows_from_forebears, forebears_are_outside, has_same_descent, is_untouched,
  same_task_gives_same_history, same_task_gives_same_inventory, same_task_gives_same_strokes,
}
import ./strokes { Stroke }

pub type Setting = tool | habit | haste | generations | seed

pub type Reach =
  | name(ScriptId)
  | school(ScriptId, Setting)
  | reforms(ScriptId)
  | taking_back(ScriptId, Reform)
  | copy_of(ScriptId, Origin)
  | marks_of(ScriptId, Origin)
  | removal(ScriptId)
  | new_daughter
  | letters
  | last_stroke(sound: Text)

pub spec fn Reach.allows(self, before: Family, after: Family) -> Bool {
  match self {
    :name(id) => differs_only_at(before, after, id) and differs_only_in_names(before, after)
    :school(id, setting) => differs_only_in_branch(before, after, id, (was, now) => {
      now == Branch { ..was, school: now.school }
        and differs_only_in(setting, was.school, now.school)
    })
    :reforms(id) => differs_only_in_branch(before, after, id, (was, now) => {
      now == Branch { ..was, reforms: now.reforms }
    })
    :copy_of(id, letter) => differs_only_in_branch(before, after, id, (was, now) => {
      differs_only_in_choices(was, now, letter) and now.bare == was.bare
    })
    :marks_of(id, letter) => differs_only_in_branch(before, after, id, (was, now) => {
      differs_only_in_choices(was, now, letter) and now.recopies == was.recopies
    })
    :taking_back(id, reform) => differs_only_by_taking_back(before, after, id, reform)
    :removal(id) => differs_only_within(before, after, id) and is_part_of(after, before)
    :new_daughter => is_part_of(before, after)
    :letters => has_same_tree(before, after)
    :last_stroke(sound) => has_same_tree(before, after)
      and after.originals.size == before.originals.size
      and every i, was in before.originals {
        now = after.originals[i]
        now == was
          or (now.sound == was.sound == sound and differ_by_last_stroke(was.drawing, now.drawing))
      }
  }
}

// Whether nothing differs but one branch, which has neither come nor gone, and differs as allowed.
spec fn differs_only_in_branch(
  before: Family,
  after: Family,
  id: ScriptId,
  is_allowed: fn(Branch, Branch) -> Bool,
) -> Bool {
  differs_only_at(before, after, id)
    and after.ancestor_name == before.ancestor_name
    and match before.branches.get(id) {
      some(was) => after.branches.get(id) is some(now) and is_allowed(was, now)
      none => not after.branches.has(id)
    }
}

spec fn differs_only_in(setting: Setting, was: School, now: School) -> Bool {
  match setting {
    :tool => now == School { ..was, tool: now.tool }
    :habit => now == School { ..was, habit: now.habit }
    :haste => now == School { ..was, haste: now.haste }
    :generations => now == School { ..was, generations: now.generations }
    :seed => now == School { ..was, seed: now.seed }
  }
}

spec fn differ_by_last_stroke(a: [Stroke], b: [Stroke]) -> Bool {
  (a.size == b.size + 1 and a[..b.size] == b) or (b.size == a.size + 1 and b[..a.size] == a)
}

// Whether `whole` is the same as `smaller`, except that it may have more branches.
spec fn is_part_of(smaller: Family, whole: Family) -> Bool {
  whole.ancestor_name == smaller.ancestor_name
    and whole.originals == smaller.originals
    and every id, branch in smaller.branches { whole.branches.get(id) == branch }
}

// Whether a change must leave this script's alphabet alone.
pub spec fn Reach.spares(self, family: Family, id: ScriptId) -> Bool {
  match self {
    :name(_) | :new_daughter => true
    :school(changed, _)
      | :reforms(changed)
      | :taking_back(changed, _)
      | :copy_of(changed, _)
      | :marks_of(changed, _)
      | :removal(changed) => not family.is_within(id, changed)
    :letters | :last_stroke(_) => false
  }
}

// A branch's controls can't alter a letter or a mark of its ancestors or its cousins.
pub proof fn controls_spare_relatives(reach: Reach, before: Scripts, after: Scripts, id: ScriptId) {
  require reach.allows(before.family, after.family)
  require before.family.has(id) and reach.spares(before.family, id)
  claim is_untouched(before, after, id)

  forebears_are_outside(before.family, id)
  follows_from_forebears(before, after, id)
}

// Whether a script has a letter for this sound in both families, which has come down by the same
// sounds. One that was dropped, or that lapsed and gave way to another, hasn't.
spec fn has_same_line(a: Scripts, b: Scripts, id: ScriptId, sound: Sound) -> Bool {
  decreases id

  a.inventory(id).origin_of(sound) is some(letter)
    and b.inventory(id).origin_of(sound) == letter
    and if a.family.branches.get(id) is some(branch) {
      has_same_line(a, b, branch.parent, letter.source)
    }
}

// A gain, a drop or Take back leaves the descent of every letter that it neither adds nor takes
// away as it was. So by `other_letters_keep_their_strokes`, it changes none of their strokes.
pub proof fn reforms_spare_other_letters(
  reach: Reach,
  before: Scripts,
  after: Scripts,
  id: ScriptId,
  sound: Sound,
) {
  require reach is :reforms(_) | :taking_back(_, _) and reach.allows(before.family, after.family)
  require before.family.has(id) and has_same_line(before, after, id, sound)
  claim has_same_descent(before, after, id, sound)
  decreases id

  if before.family.branches.get(id) is some(branch)
      and before.inventory(id).origin_of(sound) is some(letter) {
    // The script still has this letter, so none of its choices for it was cleared.
    prove after.inventory(id).has_letter(letter.sound)
    prove if letter.is_gained() {
      after.family.branches.get(id)?.reforms.has(:gain(letter)) == true
    }

    prove after.family.branches.get(id)?.chance_of(letter) == branch.chance_of(letter)
    reforms_spare_other_letters(reach, before, after, branch.parent, letter.source)
  }
}

// Whether a script's letter is one of `founder`'s, or descends from that.
spec fn descends_from(
  scripts: Scripts,
  id: ScriptId,
  sound: Sound,
  founder: ScriptId,
  forebear: Origin,
) -> Bool {
  decreases id

  branch = scripts.family.branches.get(id) else return false
  letter = scripts.inventory(id).origin_of(sound) else return false
  (id == founder and letter == forebear)
    or descends_from(scripts, branch.parent, letter.source, founder, forebear)
}

// Copy again and Restore likewise spare every letter that doesn't descend from the one that's
// copied.
pub proof fn recopies_spare_other_letters(
  before: Scripts,
  after: Scripts,
  changed: ScriptId,
  copied: Origin,
  id: ScriptId,
  sound: Sound,
) {
  require Reach.copy_of(changed, copied).allows(before.family, after.family)
  require before.family.has(id) and before.inventory(id).has_letter(sound)
  require not descends_from(before, id, sound, changed, copied)
  claim has_same_descent(before, after, id, sound)
  decreases id

  recopies_keep_inventories(before, after, changed, copied, id)
  if before.family.branches.get(id) is some(branch)
      and before.inventory(id).origin_of(sound) is some(letter) {
    recopies_spare_other_letters(before, after, changed, copied, branch.parent, letter.source)
  }
}

proof fn recopies_keep_inventories(
  before: Scripts,
  after: Scripts,
  changed: ScriptId,
  copied: Origin,
  id: ScriptId,
) {
  require Reach.copy_of(changed, copied).allows(before.family, after.family)
  require before.family.has(id)
  claim after.inventory(id) == before.inventory(id)
  decreases id

  if before.family.branches.get(id) is some(branch) {
    recopies_keep_inventories(before, after, changed, copied, branch.parent)
  }
}

// Leaving off marks or putting them back changes no stroke, in any generation of any script.
pub proof fn bareness_spares_strokes(
  before: Scripts,
  after: Scripts,
  changed: ScriptId,
  letter: Origin,
  id: ScriptId,
  generation: Size,
) {
  require Reach.marks_of(changed, letter).allows(before.family, after.family)
  require before.family.has(id) and generation <= (before.family.school_of(id)?.generations else 0)
  claim after.inventory(id) == before.inventory(id)
  claim differ_only_in_marks(
    before.alphabet_after(id, generation),
    after.alphabet_after(id, generation),
  )
  decreases id

  if before.family.branches.get(id) is some(branch) {
    last = before.family.school_of(branch.parent)?.generations else 0
    bareness_spares_strokes(before, after, changed, letter, branch.parent, last)
    prove differ_only_in_marks(before.alphabet(branch.parent), after.alphabet(branch.parent))
    same_task_gives_same_inventory(before, after, id)
    same_task_gives_same_strokes(before, after, id, generation)
  }
}

// In the script itself, the scribes' work is as it was, and so is each letter that isn't chosen.
pub proof fn bareness_spares_other_letters(
  before: Scripts,
  after: Scripts,
  id: ScriptId,
  letter: Origin,
) {
  require Reach.marks_of(id, letter).allows(before.family, after.family)
  claim after.history(id) == before.history(id)
  claim if before.family.branches.get(id) is some(branch) {
    every i, other in before.inventory(id).letters {
      other == letter or branch.bare.has(other) or after.alphabet(id)[i] == before.alphabet(id)[i]
    }
  }

  if before.family.branches.get(id) is some(branch) {
    controls_spare_relatives(:marks_of(id, letter), before, after, branch.parent)
    same_task_gives_same_inventory(before, after, id)
    same_task_gives_same_history(before, after, id)
  }
}
