// What README.md calls proved of a family's scripts, where no one function or type can claim it,
// as when a rule compares the family before a change with the one after. Each proof fn here is one
// such promise, and each spec fn is a word that they use. None of it is in the built page.
//
// To see what's promised, read the requires and the claims. The lines below those are the proof,
// whose steps are in lemmas.stet.
import ./ancestor { Original, Sound }
import ./copying { has_same_letters }
import ./family { Family, ScriptId, differs_only_in_names, differs_only_within, has_same_tree }
import ./lemmas {
  follows_from_forebears, forebears_are_outside, originals_keep_other_descents,
  recopies_keep_other_descents, reforms_keep_other_descents, same_descent_gives_same_strokes,
  same_task_gives_same_history, same_task_gives_same_inventory, same_task_gives_same_strokes,
}
import ./letters { Letter, are_distinct, letter_for }
import ./reach { Reach }
import ./reforms { Origin }
import ./scripts { Scripts, has_sounds_of }

// Descent: no letter or sound is lost on the way down.

// A daughter has one letter for each that she takes from her parent, and no two of them are
// confusable.
pub proof fn daughters_are_complete(scripts: Scripts, id: ScriptId) {
  claim if scripts.family.branches.has(id) {
    has_same_letters(scripts.alphabet(id), scripts.alphabet_after(id, 0))
      and are_distinct(scripts.alphabet(id))
  }
}

// In every generation, a script has the sounds of its inventory in the same order. So a spelling
// that's made from that only uses letters which the script really has.
pub proof fn sounds_keep_their_places(scripts: Scripts, id: ScriptId, generation: Size) {
  require scripts.family.has(id)
  require generation <= (scripts.family.school_of(id)?.generations else 0)
  claim has_sounds_of(scripts.alphabet(id), scripts.inventory(id).letters)
  claim has_sounds_of(scripts.alphabet_after(id, generation), scripts.inventory(id).letters)
}

// Every sound that a script can write, all its descendants can write.
pub proof fn sounds_are_never_lost(
  scripts: Scripts,
  founder: ScriptId,
  id: ScriptId,
  sound: Sound,
) {
  require scripts.family.is_within(id, founder) and scripts.inventory(founder).can_write(sound)
  claim scripts.inventory(id).can_write(sound)
  decreases id

  if id != founder and scripts.family.branches.get(id) is some(branch) {
    sounds_are_never_lost(scripts, founder, branch.parent, sound)
  }
}

// Branches: changing one leaves its ancestors and cousins untouched.

// Whether a script has the same letters and stand-ins in both families, in every generation.
pub spec fn is_untouched(before: Scripts, after: Scripts, id: ScriptId) -> Bool {
  after.alphabet(id) == before.alphabet(id)
    and after.history(id) == before.history(id)
    and after.inventory(id) == before.inventory(id)
}

// Changing or removing one branch leaves every script that doesn't descend from it as it was.
pub proof fn relatives_are_untouched(
  before: Scripts,
  after: Scripts,
  changed: ScriptId,
  id: ScriptId,
) {
  require differs_only_within(before.family, after.family, changed)
  require before.family.has(id) and not before.family.is_within(id, changed)
  claim is_untouched(before, after, id)

  forebears_are_outside(before.family, id)
  follows_from_forebears(before, after, id)
}

// A name makes no difference to any alphabet. Nor does anything outside the family, such as the
// changes that led to it, so an undo or a reload brings back the very same letters.
pub proof fn choices_decide_alphabets(before: Scripts, after: Scripts, id: ScriptId) {
  require differs_only_in_names(before.family, after.family) and before.family.has(id)
  claim is_untouched(before, after, id)

  follows_from_forebears(before, after, id)
}

// Whether a change must leave this script's alphabet alone.
spec fn spares(reach: Reach, family: Family, id: ScriptId) -> Bool {
  match reach {
    :name(_) | :new_daughter => true
    :school(changed, _)
      | :reforms(changed)
      | :taking_back(changed, _)
      | :copy_of(changed, _)
      | :marks_of(changed, _)
      | :removal(changed) => not family.is_within(id, changed)
    :letters | :last_stroke(_) => false
  }
}

// A branch's controls can't alter a letter or a mark of its ancestors or its cousins.
pub proof fn controls_spare_relatives(reach: Reach, before: Scripts, after: Scripts, id: ScriptId) {
  require reach.allows(before.family, after.family)
  require before.family.has(id) and spares(reach, before.family, id)
  claim is_untouched(before, after, id)

  forebears_are_outside(before.family, id)
  follows_from_forebears(before, after, id)
}

// Letters: changing one leaves the others' strokes alone.

// Whether two letters are the same, apart from their marks.
pub spec fn is_same_but_for_marks(a: Letter, b: Letter) -> Bool {
  a.sound == b.sound and a.shape == b.shape and a.habit == b.habit and a.chance == b.chance
}

// Whether a script's last generation has a letter for this sound in both families, with the same
// strokes. Its marks may differ, since it may have gained or lost a look-alike.
pub spec fn keeps_strokes(before: Scripts, after: Scripts, id: ScriptId, sound: Sound) -> Bool {
  letter_for(before.alphabet(id), sound) is some(was)
    and letter_for(after.alphabet(id), sound) is some(now)
    and is_same_but_for_marks(was, now)
}

// Whether neither a script nor any of its forebears drops this sound.
pub spec fn is_never_dropped(family: Family, id: ScriptId, sound: Sound) -> Bool {
  every forebear, branch in family.branches {
    if family.is_within(id, forebear) {
      every reform in branch.reforms { not (reform is :drop(gone) and gone.sound == sound) }
    }
  }
}

// Adding, redrawing or removing the ancestor's other letters leaves this one's strokes as they
// were, in every script whose line hasn't dropped it.
pub proof fn originals_spare_other_letters(
  before: Scripts,
  after: Scripts,
  id: ScriptId,
  original: Original,
) {
  require has_same_tree(before.family, after.family) and before.family.has(id)
  require before.family.originals.has(original) and after.family.originals.has(original)
  require is_never_dropped(before.family, id, original.sound)
  claim keeps_strokes(before, after, id, original.sound)

  originals_keep_other_descents(before, after, id, original)
  same_descent_gives_same_strokes(before, after, id, original.sound)
}

// Whether a script has a letter for this sound in both families, which has come down by the same
// sounds. One that was dropped, or that lapsed and gave way to another, hasn't.
pub spec fn has_same_line(a: Scripts, b: Scripts, id: ScriptId, sound: Sound) -> Bool {
  decreases id

  a.inventory(id).origin_of(sound) is some(letter)
    and b.inventory(id).origin_of(sound) == letter
    and if a.family.branches.get(id) is some(branch) {
      has_same_line(a, b, branch.parent, letter.source)
    }
}

// A gain, a drop or Take back changes the strokes of no letter that it neither adds nor takes away.
pub proof fn reforms_spare_other_letters(
  reach: Reach,
  before: Scripts,
  after: Scripts,
  id: ScriptId,
  sound: Sound,
) {
  require reach is :reforms(_) | :taking_back(_, _) and reach.allows(before.family, after.family)
  require before.family.has(id) and has_same_line(before, after, id, sound)
  claim keeps_strokes(before, after, id, sound)

  reforms_keep_other_descents(reach, before, after, id, sound)
  same_descent_gives_same_strokes(before, after, id, sound)
}

// Whether a script's letter is one of `founder`'s, or descends from that.
pub spec fn descends_from(
  scripts: Scripts,
  id: ScriptId,
  sound: Sound,
  founder: ScriptId,
  forebear: Origin,
) -> Bool {
  decreases id

  branch = scripts.family.branches.get(id) else return false
  letter = scripts.inventory(id).origin_of(sound) else return false
  (id == founder and letter == forebear)
    or descends_from(scripts, branch.parent, letter.source, founder, forebear)
}

// Copy again and Restore likewise spare every letter that doesn't descend from the one that's
// copied.
pub proof fn recopies_spare_other_letters(
  before: Scripts,
  after: Scripts,
  changed: ScriptId,
  copied: Origin,
  id: ScriptId,
  sound: Sound,
) {
  require Reach.copy_of(changed, copied).allows(before.family, after.family)
  require before.family.has(id) and before.inventory(id).has_letter(sound)
  require not descends_from(before, id, sound, changed, copied)
  claim keeps_strokes(before, after, id, sound)

  recopies_keep_other_descents(before, after, changed, copied, id, sound)
  same_descent_gives_same_strokes(before, after, id, sound)
}

// Marks: leaving them off changes no stroke, and no other letter of that script.

pub spec fn differ_only_in_marks(a: [Letter], b: [Letter]) -> Bool {
  a.size == b.size and every i in 0..a.size { is_same_but_for_marks(a[i], b[i]) }
}

// Leaving off marks or putting them back changes no stroke, in any generation of any script.
pub proof fn bareness_spares_strokes(
  before: Scripts,
  after: Scripts,
  changed: ScriptId,
  letter: Origin,
  id: ScriptId,
  generation: Size,
) {
  require Reach.marks_of(changed, letter).allows(before.family, after.family)
  require before.family.has(id) and generation <= (before.family.school_of(id)?.generations else 0)
  claim after.inventory(id) == before.inventory(id)
  claim differ_only_in_marks(
    before.alphabet_after(id, generation),
    after.alphabet_after(id, generation),
  )
  decreases id

  if before.family.branches.get(id) is some(branch) {
    last = before.family.school_of(branch.parent)?.generations else 0
    bareness_spares_strokes(before, after, changed, letter, branch.parent, last)
    prove differ_only_in_marks(before.alphabet(branch.parent), after.alphabet(branch.parent))
    same_task_gives_same_inventory(before, after, id)
    same_task_gives_same_strokes(before, after, id, generation)
  }
}

// In the script itself, the scribes' work is as it was, and so is each letter that isn't chosen.
pub proof fn bareness_spares_other_letters(
  before: Scripts,
  after: Scripts,
  id: ScriptId,
  letter: Origin,
) {
  require Reach.marks_of(id, letter).allows(before.family, after.family)
  claim after.history(id) == before.history(id)
  claim if before.family.branches.get(id) is some(branch) {
    every i, other in before.inventory(id).letters {
      other == letter or branch.bare.has(other) or after.alphabet(id)[i] == before.alphabet(id)[i]
    }
  }

  if before.family.branches.get(id) is some(branch) {
    controls_spare_relatives(:marks_of(id, letter), before, after, branch.parent)
    same_task_gives_same_inventory(before, after, id)
    same_task_gives_same_history(before, after, id)
  }
}
