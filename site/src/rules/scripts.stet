// The alphabets that follow from a family's tree.
import ./ancestor { Original, Sound }
import ./copying {
  differ_only_in_marks, drifts_alone, hand_down, has_same_letters, is_copy_of,
  is_same_but_for_marks,
}
import ./family {
  Branch, Family, Inventories, ScriptId, ancestor_id, are_inventories_of, differs_only_in_names,
  differs_only_within, has_same_tree,
}
import ./letters {
  Alphabet, Letter, are_distinct, first_copy, is_finished, leave_off_marks, letter_for,
}
import ./likeness { Shape }
import ./reforms { Inventory, Origin }
import ./school { School }

// One school's work on the alphabet that it was given, which is the first of `alphabets`.
// `finished` is the last of them, once marks are left off in the places that are true in `bare`.
// That comes after the marking, so that the other letters' marks don't depend on it.
pub type Descent {
  pub readonly school: School,
  pub readonly alphabets: List<Alphabet>,
  bare: List<Bool>,
  finished: Alphabet,
}
  claim @alphabets.size >= 2 and @alphabets == hand_down(@alphabets[0], @school)
  claim @alphabets.size == @school.generations + 1
  claim every n in 1..@alphabets.size { is_copy_of(@alphabets[n], @alphabets[n - 1], @school, n) }
  claim is_finished(@finished, @alphabets[@school.generations], @bare) and are_distinct(@finished)
  claim @finished == leave_off_marks(@alphabets[@school.generations], @bare)

fn Descent.new(models: [Letter], school: School, bare: [Bool]) -> Descent {
  proved require bare.size == models.size

  alphabets = hand_down(models, school)
  finished = leave_off_marks(alphabets[school.generations], bare)
  Descent { school, alphabets, bare, finished }
}

pub type Scripts {
  pub readonly family: Family,
  ancestor: Alphabet,
  descents: Descents,
  inventories: Inventories,
}
  claim @ancestor == ancestral_letters(@family.originals)
  claim is_as_drawn(@ancestor, @family.originals) and not @descents.has(ancestor_id)
  claim are_inventories_of(@inventories, @family)
  // Each branch shows its own school's work on the letters that it takes from its parent, so
  // nothing is out of date.
  claim every id, branch in @family.branches {
    is_current(@inventories, @ancestor, @descents, id, branch)
  }

type Descents = Map<ScriptId, Frozen<Descent>>

// The ancestor has just the letters that the writer drew, and no marks.
spec fn is_as_drawn(letters: [Letter], originals: [Original]) -> Bool {
  letters.size == originals.size and every i, letter in letters {
    letter.sound == originals[i].sound
      and letter.shape.strokes == originals[i].drawing
      and letter.marks.is_empty()
      and letter.habit is :plain
      and letter.chance == first_copy
  }
}

spec fn is_current(
  inventories: Inventories,
  first: [Letter],
  descents: Descents,
  id: ScriptId,
  branch: Branch,
) -> Bool {
  parent = final_alphabet(first, descents, branch.parent)
  descents.get(id) is some(descent)
    and inventories.get(id) is some(inventory)
    and descent.school == branch.school
    and descent.bare == branch.bare_places(inventory.letters)
    and has_sounds_of(final_alphabet(first, descents, id), inventory.letters)
    and are_models(descent.alphabets[0], parent, inventory.letters, branch)
}

spec fn has_sounds_of(letters: [Letter], origins: [Origin]) -> Bool {
  letters.size == origins.size and every i, letter in letters { letter.sound == origins[i].sound }
}

// Whether each model is one letter of the parent, with its strokes and marks, under its new sound.
spec fn are_models(models: [Letter], parent: [Letter], origins: [Origin], branch: Branch) -> Bool {
  models.size == origins.size and every i, origin in origins {
    letter_for(parent, origin.source) is some(source)
      and models[i] == Letter { ..source, sound: origin.sound, chance: branch.chance_of(origin) }
  }
}

// Any family can be worked out: no drawing makes the copying panic, and the marking always ends.
pub fn Scripts.new(family: Family) -> Scripts {
  claim identical(result.family, family)
  claim never panics
  claim terminates

  grow(family, Map())
}

// Works out the scripts of a changed family, reusing the branches that the change didn't reach.
pub fn Scripts.updated(self, family: Family) -> Scripts {
  claim identical(result.family, family)
  claim never panics
  claim terminates

  grow(family, @descents)
}

pub fn Scripts.inventory(self, id: ScriptId) -> Inventory {
  @inventories.get(id) else Inventory.empty()
}

pub fn Scripts.alphabet(self, id: ScriptId) -> [Letter] { final_alphabet(@ancestor, @descents, id) }

// Returns a script as it was after some generations of its own school. After none, it has the
// letters that it takes from its parent.
pub fn Scripts.alphabet_after(self, id: ScriptId, generations: Int) -> [Letter] {
  descent = @descents.get(id) else return @ancestor
  if generations == descent.school.generations { return descent.finished }
  descent.alphabets[generations]
}

// Returns the letters that a script takes from its parent, and then the alphabet of each
// generation as its scribes marked it, before any marks are left off. The ancestor has none.
pub fn Scripts.history(self, id: ScriptId) -> [Alphabet] {
  claim if @family.school_of(id) is some(school) {
    result.size == school.generations + 1
      and @alphabet_after(id, school.generations) == @alphabet(id)
      and (every n in 0..school.generations { result[n] == @alphabet_after(id, n) })
      and every n in 1..result.size { is_copy_of(result[n], result[n - 1], school, n) }
  } else {
    result.is_empty()
  }

  claim if @family.branches.get(id) is some(branch) {
    are_models(result[0], @alphabet(branch.parent), @inventory(id).letters, branch)
      and is_finished(
        @alphabet(id),
        result[result.size - 1],
        branch.bare_places(@inventory(id).letters),
      )
  }

  if not @family.branches.has(id) { return [] }
  descent = @descents.get(id) else panic("every branch has been worked out")
  descent.alphabets
}

// Whether a letter's marks are left off, by a choice that hasn't lapsed.
pub fn Scripts.is_bare(self, id: ScriptId, sound: Str) -> Bool {
  descent = @descents.get(id) else return false
  place = descent.finished.find_where(letter => letter.sound == sound) else return false
  descent.bare[place] and descent.finished[place].marks.is_empty()
}

fn ancestral_letters(originals: [Original]) -> Alphabet {
  claim is_as_drawn(result, originals)

  originals.map(original => Letter { sound: original.sound, shape: Shape(original.drawing) })
}

fn final_alphabet(first: [Letter], descents: Descents, id: ScriptId) -> [Letter] {
  if id == ancestor_id { return first }
  descent = descents.get(id) else return []
  descent.finished
}

fn grow(family: Family, earlier: Descents) -> Scripts {
  claim identical(result.family, family)

  (first, inventories) = (ancestral_letters(family.originals), family.inventories())
  var descents = Map<ScriptId, Frozen<Descent>>()

  // A parent's id is less than its daughters', so it's worked out before them.
  ids = family.branches.keys().sorted()
  for at, id in ids {
    invariant every done, branch in family.branches {
      if at == ids.size or done < ids[at] { is_current(inventories, first, descents, done, branch) }
    }

    invariant not descents.has(ancestor_id)

    branch = family.branches.get(id) else panic("the id is one of the keys")
    inventory = inventories.get(id) else panic("every script has one")
    prove inventories.get(branch.parent) is some(parent)
      and has_sounds_of(final_alphabet(first, descents, branch.parent), parent.letters)
      and every origin in inventory.letters { parent.has_letter(origin.source) }
    models = models_from(final_alphabet(first, descents, branch.parent), inventory.letters, branch)
    bare = branch.bare_places(inventory.letters)
    descents[id] = descend(models, branch.school, bare, earlier.get(id))
  }

  Scripts { family, ancestor: first, descents, inventories }
}

// Returns the letters that a daughter's first scribes set out to copy.
fn models_from(parent: [Letter], origins: [Origin], branch: Branch) -> Alphabet {
  proved require every origin in origins {
    any letter in parent { letter.sound == origin.source }
  }

  claim are_models(result, parent, origins, branch)
  claim never panics

  origins.map(origin => {
    source = letter_for(parent, origin.source) else panic("a source is one of the parent's letters")
    Letter { ..source, sound: origin.sound, chance: branch.chance_of(origin) }
  })
}

fn descend(
  models: [Letter],
  school: School,
  bare: [Bool],
  earlier: Frozen<Descent>?,
) -> Frozen<Descent> {
  proved require bare.size == models.size
  claim result.school == school and result.bare == bare and result.alphabets[0] == models

  if earlier is some(known)
      and known.school == school
      and known.bare == bare
      and known.alphabets[0] == models {
    return known
  }

  Frozen.of(Descent(models, school, bare))
}

// Whether a daughter has the same letters to copy in both families, by the same school and chances.
pub spec fn has_same_task(before: Scripts, after: Scripts, id: ScriptId) -> Bool {
  before.family.branches.get(id) is some(was)
    and after.family.branches.get(id) is some(now)
    and now.parent == was.parent
    and now.school == was.school
    and now.reforms == was.reforms
    and now.recopies == was.recopies
    and after.inventory(was.parent) == before.inventory(was.parent)
}

pub proof fn same_task_gives_same_inventory(before: Scripts, after: Scripts, id: ScriptId) {
  require has_same_task(before, after, id)
  claim after.inventory(id) == before.inventory(id)
}

proof fn history_is_handed_down(scripts: Scripts, id: ScriptId, school: School) {
  require scripts.family.school_of(id) == school
  claim scripts.history(id) == hand_down(scripts.history(id)[0], school)
}

// What a daughter's scribes make doesn't depend on which of her own letters are to be bare.
pub proof fn same_task_gives_same_history(before: Scripts, after: Scripts, id: ScriptId) {
  require has_same_task(before, after, id)
  require before.family.branches.get(id) is some(branch)
    and after.alphabet(branch.parent) == before.alphabet(branch.parent)
  claim after.history(id) == before.history(id)

  same_task_gives_same_inventory(before, after, id)
  if before.family.branches.get(id) is some(branch) {
    prove every i in 0..before.history(id)[0].size {
      after.history(id)[0][i] == before.history(id)[0][i]
    }

    prove after.history(id)[0] == before.history(id)[0]
    history_is_handed_down(before, id, branch.school)
    history_is_handed_down(after, id, branch.school)
  }
}

// Whether a script has the same letters and stand-ins in both families, in every generation.
pub spec fn is_untouched(before: Scripts, after: Scripts, id: ScriptId) -> Bool {
  after.alphabet(id) == before.alphabet(id)
    and after.history(id) == before.history(id)
    and after.inventory(id) == before.inventory(id)
}

// A daughter's letters follow from her parent's and her own choices.
proof fn follows_from_parent(before: Scripts, after: Scripts, id: ScriptId) {
  require before.family.branches.get(id) is some(was)
    and after.family.branches.get(id) is some(now)
    and now == Branch { ..was, name: now.name }
    and after.alphabet(was.parent) == before.alphabet(was.parent)
    and after.inventory(was.parent) == before.inventory(was.parent)
  claim is_untouched(before, after, id)

  same_task_gives_same_inventory(before, after, id)
  same_task_gives_same_history(before, after, id)
  prove after.descents.get(id)?.bare == before.descents.get(id)?.bare
}

// So a script follows from the ancestor's letters and the branches that lead to it, whatever their
// names.
pub proof fn follows_from_forebears(before: Scripts, after: Scripts, id: ScriptId) {
  require before.family.has(id) and after.family.originals == before.family.originals
  require every forebear, was in before.family.branches {
    if before.family.is_within(id, forebear) {
      after.family.branches.get(forebear) is some(now) and now == Branch { ..was, name: now.name }
    }
  }

  claim is_untouched(before, after, id)
  decreases id

  if before.family.branches.get(id) is some(branch) {
    follows_from_forebears(before, after, branch.parent)
    follows_from_parent(before, after, id)
  }
}

// A script that's outside a branch has all its forebears outside it too.
pub proof fn forebears_are_outside(family: Family, id: ScriptId) {
  claim every founder: ScriptId {
    every forebear: ScriptId {
      if family.is_within(id, forebear) and not family.is_within(id, founder) {
        not family.is_within(forebear, founder)
      }
    }
  }

  decreases id

  if family.branches.get(id) is some(branch) { forebears_are_outside(family, branch.parent) }
}

// Changing or removing one branch leaves every script that doesn't descend from it as it was.
pub proof fn relatives_are_untouched(
  before: Scripts,
  after: Scripts,
  changed: ScriptId,
  id: ScriptId,
) {
  require differs_only_within(before.family, after.family, changed)
  require before.family.has(id) and not before.family.is_within(id, changed)
  claim is_untouched(before, after, id)

  forebears_are_outside(before.family, id)
  follows_from_forebears(before, after, id)
}

// A name makes no difference to any alphabet. Nor does anything outside the family, such as the
// changes that led to it, so an undo or a reload brings back the very same letters.
pub proof fn choices_decide_alphabets(before: Scripts, after: Scripts, id: ScriptId) {
  require differs_only_in_names(before.family, after.family) and before.family.has(id)
  claim is_untouched(before, after, id)

  follows_from_forebears(before, after, id)
}

// A daughter has one letter for each that it takes from its parent, and no two of them are
// confusable.
pub proof fn daughters_are_complete(scripts: Scripts, id: ScriptId) {
  claim if scripts.family.branches.has(id) {
    has_same_letters(scripts.alphabet(id), scripts.alphabet_after(id, 0))
      and are_distinct(scripts.alphabet(id))
  }
}

// In every generation, a script has the sounds of its inventory in the same order. So a spelling
// that's made from that only uses letters which the script really has.
pub proof fn sounds_keep_their_places(scripts: Scripts, id: ScriptId, generation: Size) {
  require scripts.family.has(id)
  require generation <= (scripts.family.school_of(id)?.generations else 0)
  claim has_sounds_of(scripts.alphabet(id), scripts.inventory(id).letters)
  claim has_sounds_of(scripts.alphabet_after(id, generation), scripts.inventory(id).letters)
}

proof fn letter_is_in_its_place(scripts: Scripts, id: ScriptId, place: Size) {
  require scripts.family.has(id) and place < scripts.inventory(id).letters.size
  claim scripts.alphabet(id).get(place) is some(letter)
    and letter_for(scripts.alphabet(id), scripts.inventory(id).letters[place].sound) == letter
}

// Every sound that a script can write, all its descendants can write.
pub proof fn sounds_are_never_lost(
  scripts: Scripts,
  founder: ScriptId,
  id: ScriptId,
  sound: Sound,
) {
  require scripts.family.is_within(id, founder) and scripts.inventory(founder).can_write(sound)
  claim scripts.inventory(id).can_write(sound)
  decreases id

  if id != founder and scripts.family.branches.get(id) is some(branch) {
    sounds_are_never_lost(scripts, founder, branch.parent, sound)
  }
}

// Whether a script has a letter for this sound in both families, which has come down from the same
// drawing, by the same sounds, schools and chances.
pub spec fn has_same_descent(a: Scripts, b: Scripts, id: ScriptId, sound: Sound) -> Bool {
  decreases id

  if id == ancestor_id {
    return any original in a.family.originals {
      original.sound == sound and b.family.originals.has(original)
    }
  }

  a.family.branches.get(id) is some(was)
    and b.family.branches.get(id) is some(now)
    and now.parent == was.parent
    and now.school == was.school
    and a.inventory(id).origin_of(sound) is some(origin)
    and b.inventory(id).origin_of(sound) == origin
    and now.chance_of(origin) == was.chance_of(origin)
    and has_same_descent(a, b, was.parent, origin.source)
}

// However other letters are added, redrawn, removed, gained or dropped, one whose own descent is
// left alone keeps its strokes. Its marks may change, since it may gain or lose a look-alike.
pub proof fn other_letters_keep_their_strokes(
  before: Scripts,
  after: Scripts,
  id: ScriptId,
  sound: Sound,
) {
  require has_same_descent(before, after, id, sound)
  claim letter_for(before.alphabet(id), sound) is some(was)
    and letter_for(after.alphabet(id), sound) is some(now)
    and is_same_but_for_marks(was, now)
  decreases id

  if before.family.branches.get(id) is some(branch)
      and before.inventory(id).place_of(sound) is some(i)
      and after.inventory(id).place_of(sound) is some(j) {
    source = before.inventory(id).letters[i].source
    other_letters_keep_their_strokes(before, after, branch.parent, source)
    letter_is_in_its_place(before, id, i)
    letter_is_in_its_place(after, id, j)
    (was, now) = (before.history(id), after.history(id))
    drifts_alone(was, i, now, j, branch.school, branch.school.generations)
  }
}

// Whatever marks a school is given, it makes the same strokes in every generation.
pub proof fn same_task_gives_same_strokes(
  before: Scripts,
  after: Scripts,
  id: ScriptId,
  generation: Size,
) {
  require has_same_task(before, after, id)
  require before.family.branches.get(id) is some(branch)
    and generation <= branch.school.generations
    and differ_only_in_marks(before.alphabet(branch.parent), after.alphabet(branch.parent))
  claim differ_only_in_marks(
    before.alphabet_after(id, generation),
    after.alphabet_after(id, generation),
  )

  same_task_gives_same_inventory(before, after, id)
  if before.family.branches.get(id) is some(branch) {
    (was, now) = (before.history(id), after.history(id))
    prove every i, origin in before.inventory(id).letters {
      is_same_but_for_marks(was[0][i], now[0][i])
    } by {
      same_letter_is_found(
        before.alphabet(branch.parent),
        after.alphabet(branch.parent),
        origin.source,
      )
    }

    prove every i in 0..was[0].size {
      i < was[generation].size
        and i < now[generation].size
        and is_same_but_for_marks(was[generation][i], now[generation][i])
    } by {
      drifts_alone(was, i, now, i, branch.school, generation)
    }
  }
}

proof fn same_letter_is_found(a: [Letter], b: [Letter], sound: Sound) {
  require differ_only_in_marks(a, b)
  claim if letter_for(a, sound) is some(was) {
    letter_for(b, sound) is some(now) and is_same_but_for_marks(was, now)
  }
}

// Adding, redrawing or removing the ancestor's other letters leaves this one's descent as it was,
// in every script whose line hasn't dropped it.
pub proof fn other_originals_keep_their_descent(
  before: Scripts,
  after: Scripts,
  id: ScriptId,
  original: Original,
) {
  require has_same_tree(before.family, after.family) and before.family.has(id)
  require before.family.originals.has(original) and after.family.originals.has(original)
  require every forebear, branch in before.family.branches {
    if before.family.is_within(id, forebear) {
      every reform in branch.reforms {
        not (reform is :drop(gone) and gone.sound == original.sound)
      }
    }
  }

  claim has_same_descent(before, after, id, original.sound)
  decreases id

  if before.family.branches.get(id) is some(branch) {
    other_originals_keep_their_descent(before, after, branch.parent, original)
  }
}
