// Taking back a gain or a drop. It's the one edit of a branch that reaches into its descendants,
// since their choices for a letter mustn't pass to the next one that has its sound.
part of family

// Removes the reform in one place of a daughter's list. A gain takes with it its letter's fresh
// copy and the choice to leave off its marks, there and in each descendant that then has no letter
// for the sound.
pub fn Family.take_back(edit self, id: ScriptId, at: Size) {
  claim if (old @branches).get(id) is some(was) and at < was.reforms.size {
    @branches.get(id) is some(now)
      and now.reforms == was.reforms[..at] + was.reforms[at + 1..]
      and differs_only_by_taking_back(old self, self, id, was.reforms[at])
  } else {
    identical(self, old self)
  }

  claim if (old @branches).get(id)?.reforms.get(at) is some(:gain(letter))
      and letter.is_gained()
      and @branches.get(id) is some(now)
      and not now.reforms.has(:gain(letter)) {
    not now.has_choice_for(letter) and leaves_no_stray_choice(self, id, letter.sound)
  }

  if edit @branches.get(id) is some(branch) and at < branch.reforms.size {
    removed = branch.reforms.remove(at)
    if removed is :gain(letter) and letter.is_gained() and not branch.reforms.has(removed) {
      branch.clear_choices(letter)
      prove every other, _ in @branches {
        @is_within(other, id) == (old self).is_within(other, id)
      } by {
        parents_decide_descent(old self, self, other, id)
      }

      @clear_stray_choices(id, letter.sound)
      prove differs_only_within(old self, self, id)
    }
  }
}

// Clears the choices for an inherited letter in each descendant that has no letter for its sound.
fn Family.clear_stray_choices(edit self, founder: ScriptId, sound: Sound) {
  claim leaves_no_stray_choice(self, founder, sound)
  claim differs_only_within(old self, self, founder) and @ancestor_name == old @ancestor_name
  claim identical(@branches.get(founder), (old @branches).get(founder))
  claim every id: ScriptId { loses_only_stray_choices(old self, self, id, sound) }

  before = copy self
  inventories = before.inventories()
  for id, edit branch in @branches {
    invariant every other, now in @branches {
      before.branches.get(other) is some(was)
        and if not _rest.has(other)
            and other != founder
            and before.is_within(other, founder)
            and inventories.get(other)?.has_letter(sound) == false {
              differs_only_in_choices(was, now, Origin.inherited(sound))
                and not now.has_choice_for(Origin.inherited(sound))
            } else {
              identical(now, was)
            }
    }

    script = inventories.get(id) else panic("every script has one")
    if id != founder and before.is_within(id, founder) and not script.has_letter(sound) {
      branch.clear_choices(Origin.inherited(sound))
    }
  }

  // Clearing choices changes neither the tree nor the letters that any script has.
  prove are_inventories_of(inventories, self)
  prove every id, _ in @branches {
    @is_within(id, founder) == before.is_within(id, founder)
      and lacks_letter(self, id, sound) == (inventories.get(id)?.has_letter(sound) == false)
  } by {
    parents_decide_descent(before, self, id, founder)
    prove every others: Inventories {
      if are_inventories_of(others, self) { others.get(id) == inventories.get(id) }
    } by {
      inventories_agree(self, inventories, others, id)
    }
  }
}

// The words that those claims use.

// Whether nothing differs but one daughter's reforms, and the choices that went with a gain.
pub spec fn differs_only_by_taking_back(
  before: Family,
  after: Family,
  changed: ScriptId,
  reform: Reform,
) -> Bool {
  differs_only_within(before, after, changed)
    and after.ancestor_name == before.ancestor_name
    and every id: ScriptId {
      if id == changed and before.branches.get(id) is some(was) {
        after.branches.get(id) is some(now) and loses_only_own_choices(was, now, reform)
      } else {
        after.branches.get(id) == before.branches.get(id)
          or (reform is :gain(letter) and loses_only_stray_choices(before, after, id, letter.sound))
      }
    }
}

// Whether a branch is as it was, but for its reforms and its choices for a letter that it no longer
// gains.
spec fn loses_only_own_choices(was: Branch, now: Branch, removed: Reform) -> Bool {
  reformed = Branch { ..was, reforms: now.reforms }
  now == reformed
    or (removed is :gain(letter)
      and letter.is_gained()
      and not now.reforms.has(removed)
      and differs_only_in_choices(reformed, now, letter))
}

// Whether a branch is as it was, but for its choices for an inherited letter that it now lacks.
spec fn loses_only_stray_choices(
  before: Family,
  after: Family,
  id: ScriptId,
  sound: Sound,
) -> Bool {
  after.branches.get(id) == before.branches.get(id)
    or (before.branches.get(id) is some(was)
      and after.branches.get(id) is some(now)
      and differs_only_in_choices(was, now, Origin.inherited(sound))
      and lacks_letter(after, id, sound))
}

// Whether no descendant that lacks a letter for this sound has a choice waiting for the next one.
spec fn leaves_no_stray_choice(family: Family, founder: ScriptId, sound: Sound) -> Bool {
  every id, branch in family.branches {
    if id != founder and family.is_within(id, founder) and lacks_letter(family, id, sound) {
      not branch.has_choice_for(Origin.inherited(sound))
    }
  }
}

// A family has just one set of inventories. Put this way, a proof can use whichever copy it has.
spec fn lacks_letter(family: Family, id: ScriptId, sound: Sound) -> Bool {
  every inventories: Inventories {
    if are_inventories_of(inventories, family) { inventories.get(id)?.has_letter(sound) == false }
  }
}

// Two steps in their proofs.

proof fn inventories_agree(family: Family, a: Inventories, b: Inventories, id: ScriptId) {
  claim if family.has(id) and are_inventories_of(a, family) and are_inventories_of(b, family) {
    a.get(id) == b.get(id)
  }

  decreases id

  if family.branches.get(id) is some(branch) { inventories_agree(family, a, b, branch.parent) }
}

proof fn parents_decide_descent(a: Family, b: Family, id: ScriptId, founder: ScriptId) {
  require every other: ScriptId {
    a.branches.get(other)?.parent == b.branches.get(other)?.parent
  }

  claim a.is_within(id, founder) == b.is_within(id, founder)
  decreases id

  if a.branches.get(id) is some(branch) { parents_decide_descent(a, b, branch.parent, founder) }
}
