// The steps toward the promises in promises.stet. Nothing here is a rule of the program, so any of
// it may change, so long as those are still proved.
import ./ancestor { Original, Sound }
import ./copying { copy_letter, hand_down, is_copy_of }
import ./family { Branch, Family, ScriptId, ancestor_id, has_same_tree }
import ./letters { Alphabet, Letter, letter_for }
import ./promises {
  descends_from, differ_only_in_marks, has_same_line, is_never_dropped, is_same_but_for_marks,
  is_untouched, keeps_strokes,
}
import ./reach { Reach }
import ./reforms { Origin }
import ./school { School }
import ./scripts { Scripts }

// The same choices give the same script.

// Whether a daughter has the same letters to copy in both families, by the same school and chances.
spec fn has_same_task(before: Scripts, after: Scripts, id: ScriptId) -> Bool {
  before.family.branches.get(id) is some(was)
    and after.family.branches.get(id) is some(now)
    and now == Branch { ..was, name: now.name, bare: now.bare }
    and after.inventory(was.parent) == before.inventory(was.parent)
}

pub proof fn same_task_gives_same_inventory(before: Scripts, after: Scripts, id: ScriptId) {
  require has_same_task(before, after, id)
  claim after.inventory(id) == before.inventory(id)
}

proof fn history_is_handed_down(scripts: Scripts, id: ScriptId, school: School) {
  require scripts.family.school_of(id) == school
  claim scripts.history(id) == hand_down(scripts.history(id)[0], school)
}

// What a daughter's scribes make doesn't depend on which of her own letters are to be bare.
pub proof fn same_task_gives_same_history(before: Scripts, after: Scripts, id: ScriptId) {
  require has_same_task(before, after, id)
  require before.family.branches.get(id) is some(branch)
    and after.alphabet(branch.parent) == before.alphabet(branch.parent)
  claim after.history(id) == before.history(id)

  same_task_gives_same_inventory(before, after, id)
  if before.family.branches.get(id) is some(branch) {
    prove every i in 0..before.history(id)[0].size {
      after.history(id)[0][i] == before.history(id)[0][i]
    }

    prove after.history(id)[0] == before.history(id)[0]
    history_is_handed_down(before, id, branch.school)
    history_is_handed_down(after, id, branch.school)
  }
}

// A daughter's letters follow from her parent's and her own choices.
proof fn follows_from_parent(before: Scripts, after: Scripts, id: ScriptId) {
  require before.family.branches.get(id) is some(was)
    and after.family.branches.get(id) is some(now)
    and now == Branch { ..was, name: now.name }
    and after.alphabet(was.parent) == before.alphabet(was.parent)
    and after.inventory(was.parent) == before.inventory(was.parent)
  claim is_untouched(before, after, id)

  same_task_gives_same_inventory(before, after, id)
  same_task_gives_same_history(before, after, id)
  prove after.family.branches.get(id)?.bare_places(after.inventory(id).letters)
    == before.family.branches.get(id)?.bare_places(before.inventory(id).letters)
}

// So a script follows from the ancestor's letters and the branches that lead to it, whatever their
// names.
pub proof fn follows_from_forebears(before: Scripts, after: Scripts, id: ScriptId) {
  require before.family.has(id) and after.family.originals == before.family.originals
  require every forebear, was in before.family.branches {
    if before.family.is_within(id, forebear) {
      after.family.branches.get(forebear) is some(now) and now == Branch { ..was, name: now.name }
    }
  }

  claim is_untouched(before, after, id)
  decreases id

  if before.family.branches.get(id) is some(branch) {
    follows_from_forebears(before, after, branch.parent)
    follows_from_parent(before, after, id)
  }
}

// A script that's outside a branch has all its forebears outside it too.
pub proof fn forebears_are_outside(family: Family, id: ScriptId) {
  claim every founder: ScriptId {
    every forebear: ScriptId {
      if family.is_within(id, forebear) and not family.is_within(id, founder) {
        not family.is_within(forebear, founder)
      }
    }
  }

  decreases id

  if family.branches.get(id) is some(branch) { forebears_are_outside(family, branch.parent) }
}

// A letter's strokes depend on its own descent alone.

proof fn copying_ignores_marks(a: Letter, b: Letter, school: School, generation: Int) {
  require is_same_but_for_marks(a, b)
  claim is_same_but_for_marks(
    copy_letter(a, school, generation),
    copy_letter(b, school, generation),
  )
}

// What a school makes of a letter's strokes depends neither on its marks nor on the alphabet that
// it's in. `a` and `b` are two histories, and the letter is in place `i` of one and `j` of the
// other.
proof fn drifts_alone(a: [Alphabet], i: Size, b: [Alphabet], j: Size, school: School, n: Size) {
  require n < a.size and n < b.size and i < a[0].size and j < b[0].size
  require is_same_but_for_marks(a[0][i], b[0][j])
  require every k in 1..a.size { is_copy_of(a[k], a[k - 1], school, k) }
  require every k in 1..b.size { is_copy_of(b[k], b[k - 1], school, k) }
  claim i < a[n].size and j < b[n].size and is_same_but_for_marks(a[n][i], b[n][j])
  decreases n

  if n > 0 {
    drifts_alone(a, i, b, j, school, n - 1)
    copying_ignores_marks(a[n - 1][i], b[n - 1][j], school, n)
  }
}

proof fn letter_is_in_its_place(scripts: Scripts, id: ScriptId, place: Size) {
  require scripts.family.has(id) and place < scripts.inventory(id).letters.size
  claim scripts.alphabet(id).get(place) is some(letter)
    and letter_for(scripts.alphabet(id), scripts.inventory(id).letters[place].sound) == letter
}

// Whether a script has a letter for this sound in both families, which has come down from the same
// drawing, by the same sounds, schools and chances.
spec fn has_same_descent(a: Scripts, b: Scripts, id: ScriptId, sound: Sound) -> Bool {
  decreases id

  if id == ancestor_id {
    return any original in a.family.originals {
      original.sound == sound and b.family.originals.has(original)
    }
  }

  a.family.branches.get(id) is some(was)
    and b.family.branches.get(id) is some(now)
    and now.parent == was.parent
    and now.school == was.school
    and a.inventory(id).origin_of(sound) is some(origin)
    and b.inventory(id).origin_of(sound) == origin
    and now.chance_of(origin) == was.chance_of(origin)
    and has_same_descent(a, b, was.parent, origin.source)
}

// However other letters are added, redrawn, removed, gained or dropped, one whose own descent is
// left alone keeps its strokes.
pub proof fn same_descent_gives_same_strokes(
  before: Scripts,
  after: Scripts,
  id: ScriptId,
  sound: Sound,
) {
  require has_same_descent(before, after, id, sound)
  claim keeps_strokes(before, after, id, sound)
  decreases id

  if before.family.branches.get(id) is some(branch)
      and before.inventory(id).place_of(sound) is some(i)
      and after.inventory(id).place_of(sound) is some(j) {
    source = before.inventory(id).letters[i].source
    same_descent_gives_same_strokes(before, after, branch.parent, source)
    letter_is_in_its_place(before, id, i)
    letter_is_in_its_place(after, id, j)
    (was, now) = (before.history(id), after.history(id))
    drifts_alone(was, i, now, j, branch.school, branch.school.generations)
  }
}

proof fn same_letter_is_found(a: [Letter], b: [Letter], sound: Sound) {
  require differ_only_in_marks(a, b)
  claim if letter_for(a, sound) is some(was) {
    letter_for(b, sound) is some(now) and is_same_but_for_marks(was, now)
  }
}

// Whatever marks a school is given, it makes the same strokes in every generation.
pub proof fn same_task_gives_same_strokes(
  before: Scripts,
  after: Scripts,
  id: ScriptId,
  generation: Size,
) {
  require has_same_task(before, after, id)
  require before.family.branches.get(id) is some(branch)
    and generation <= branch.school.generations
    and differ_only_in_marks(before.alphabet(branch.parent), after.alphabet(branch.parent))
  claim differ_only_in_marks(
    before.alphabet_after(id, generation),
    after.alphabet_after(id, generation),
  )

  same_task_gives_same_inventory(before, after, id)
  if before.family.branches.get(id) is some(branch) {
    (was, now) = (before.history(id), after.history(id))
    prove every i, origin in before.inventory(id).letters {
      is_same_but_for_marks(was[0][i], now[0][i])
    } by {
      same_letter_is_found(
        before.alphabet(branch.parent),
        after.alphabet(branch.parent),
        origin.source,
      )
    }

    prove every i in 0..was[0].size {
      i < was[generation].size
        and i < now[generation].size
        and is_same_but_for_marks(was[generation][i], now[generation][i])
    } by {
      drifts_alone(was, i, now, i, branch.school, generation)
    }
  }
}

// Each way of changing one letter leaves the others' descent as it was.

pub proof fn originals_keep_other_descents(
  before: Scripts,
  after: Scripts,
  id: ScriptId,
  original: Original,
) {
  require has_same_tree(before.family, after.family) and before.family.has(id)
  require before.family.originals.has(original) and after.family.originals.has(original)
  require is_never_dropped(before.family, id, original.sound)
  claim has_same_descent(before, after, id, original.sound)
  decreases id

  if before.family.branches.get(id) is some(branch) {
    originals_keep_other_descents(before, after, branch.parent, original)
  }
}

pub proof fn reforms_keep_other_descents(
  reach: Reach,
  before: Scripts,
  after: Scripts,
  id: ScriptId,
  sound: Sound,
) {
  require reach is :reforms(_) | :taking_back(_, _) and reach.allows(before.family, after.family)
  require before.family.has(id) and has_same_line(before, after, id, sound)
  claim has_same_descent(before, after, id, sound)
  decreases id

  if before.family.branches.get(id) is some(branch)
      and before.inventory(id).origin_of(sound) is some(letter) {
    // The script still has this letter, so none of its choices for it was cleared.
    prove after.inventory(id).has_letter(letter.sound)
    prove if letter.is_gained() {
      after.family.branches.get(id)?.reforms.has(:gain(letter)) == true
    }

    prove after.family.branches.get(id)?.chance_of(letter) == branch.chance_of(letter)
    reforms_keep_other_descents(reach, before, after, branch.parent, letter.source)
  }
}

proof fn recopies_keep_inventories(
  before: Scripts,
  after: Scripts,
  changed: ScriptId,
  copied: Origin,
  id: ScriptId,
) {
  require Reach.copy_of(changed, copied).allows(before.family, after.family)
  require before.family.has(id)
  claim after.inventory(id) == before.inventory(id)
  decreases id

  if before.family.branches.get(id) is some(branch) {
    recopies_keep_inventories(before, after, changed, copied, branch.parent)
  }
}

pub proof fn recopies_keep_other_descents(
  before: Scripts,
  after: Scripts,
  changed: ScriptId,
  copied: Origin,
  id: ScriptId,
  sound: Sound,
) {
  require Reach.copy_of(changed, copied).allows(before.family, after.family)
  require before.family.has(id) and before.inventory(id).has_letter(sound)
  require not descends_from(before, id, sound, changed, copied)
  claim has_same_descent(before, after, id, sound)
  decreases id

  recopies_keep_inventories(before, after, changed, copied, id)
  if before.family.branches.get(id) is some(branch)
      and before.inventory(id).origin_of(sound) is some(letter) {
    recopies_keep_other_descents(before, after, changed, copied, branch.parent, letter.source)
  }
}
