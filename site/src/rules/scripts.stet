// The alphabets that follow from a family's tree. The claims here say how each is made from its
// parent's. What then holds of a whole line, or across a change, is in promises.stet.
import ./ancestor { Original }
import ./copying { hand_down, is_copy_of }
import ./family { Branch, Family, Inventories, ScriptId, ancestor_id, are_inventories_of }
import ./letters {
  Alphabet, Letter, are_distinct, first_copy, is_finished, leave_off_marks, letter_for,
  look_alike_if_bare,
}
import ./likeness { Percent, Shape, likeness }
import ./reforms { Inventory, Origin }
import ./school { School }

// One school's work on the alphabet that it was given, which is the first of `alphabets`.
// `finished` is the last of them, once marks are left off in the places that are true in `bare`.
// That comes after the marking, so that the other letters' marks don't depend on it.
pub type Descent {
  pub readonly school: School,
  pub readonly alphabets: List<Alphabet>,
  bare: List<Bool>,
  finished: Alphabet,
}
  claim @alphabets.size >= 2 and @alphabets == hand_down(@alphabets[0], @school)
  claim @alphabets.size == @school.generations + 1
  claim every n in 1..@alphabets.size { is_copy_of(@alphabets[n], @alphabets[n - 1], @school, n) }
  claim is_finished(@finished, @alphabets[@school.generations], @bare) and are_distinct(@finished)
  claim @finished == leave_off_marks(@alphabets[@school.generations], @bare)

fn Descent.new(models: [Letter], school: School, bare: [Bool]) -> Descent {
  proved require bare.size == models.size

  alphabets = hand_down(models, school)
  finished = leave_off_marks(alphabets[school.generations], bare)
  Descent { school, alphabets, bare, finished }
}

pub type Scripts {
  pub readonly family: Family,
  ancestor: Alphabet,
  descents: Descents,
  inventories: Inventories,
}
  claim @ancestor == ancestral_letters(@family.originals)
  claim is_as_drawn(@ancestor, @family.originals) and not @descents.has(ancestor_id)
  claim are_inventories_of(@inventories, @family)
  // Each branch shows its own school's work on the letters that it takes from its parent, so
  // nothing is out of date.
  claim every id, branch in @family.branches {
    is_current(@inventories, @ancestor, @descents, id, branch)
  }

type Descents = Map<ScriptId, Frozen<Descent>>

// The ancestor has just the letters that the writer drew, and no marks.
spec fn is_as_drawn(letters: [Letter], originals: [Original]) -> Bool {
  letters.size == originals.size and every i, letter in letters {
    letter.sound == originals[i].sound
      and letter.shape.strokes == originals[i].drawing
      and letter.marks.is_empty()
      and letter.habit is :plain
      and letter.chance == first_copy
  }
}

spec fn is_current(
  inventories: Inventories,
  first: [Letter],
  descents: Descents,
  id: ScriptId,
  branch: Branch,
) -> Bool {
  parent = final_alphabet(first, descents, branch.parent)
  descents.get(id) is some(descent)
    and inventories.get(id) is some(inventory)
    and descent.school == branch.school
    and descent.bare == branch.bare_places(inventory.letters)
    and has_sounds_of(final_alphabet(first, descents, id), inventory.letters)
    and are_models(descent.alphabets[0], parent, inventory.letters, branch)
}

pub spec fn has_sounds_of(letters: [Letter], origins: [Origin]) -> Bool {
  letters.size == origins.size and every i, letter in letters { letter.sound == origins[i].sound }
}

// Whether each model is one letter of the parent, with its strokes and marks, under its new sound.
spec fn are_models(models: [Letter], parent: [Letter], origins: [Origin], branch: Branch) -> Bool {
  models.size == origins.size and every i, origin in origins {
    letter_for(parent, origin.source) is some(source)
      and models[i] == Letter { ..source, sound: origin.sound, chance: branch.chance_of(origin) }
  }
}

// Any family can be worked out: no drawing makes the copying panic, and the marking always ends.
pub fn Scripts.new(family: Family) -> Scripts {
  claim identical(result.family, family)
  claim never panics
  claim terminates

  grow(family, Map())
}

// Works out the scripts of a changed family, reusing the branches that the change didn't reach.
pub fn Scripts.updated(self, family: Family) -> Scripts {
  claim identical(result.family, family)
  claim never panics
  claim terminates

  grow(family, @descents)
}

pub fn Scripts.inventory(self, id: ScriptId) -> Inventory {
  @inventories.get(id) else Inventory.empty()
}

pub fn Scripts.alphabet(self, id: ScriptId) -> [Letter] { final_alphabet(@ancestor, @descents, id) }

// Returns a script as it was after some generations of its own school. After none, it has the
// letters that it takes from its parent.
pub fn Scripts.alphabet_after(self, id: ScriptId, generations: Int) -> [Letter] {
  descent = @descents.get(id) else return @ancestor
  if generations == descent.school.generations { return descent.finished }
  descent.alphabets[generations]
}

// Returns the letters that a script takes from its parent, and then the alphabet of each
// generation as its scribes marked it, before any marks are left off. The ancestor has none.
pub fn Scripts.history(self, id: ScriptId) -> [Alphabet] {
  claim if @family.school_of(id) is some(school) {
    result.size == school.generations + 1
      and @alphabet_after(id, school.generations) == @alphabet(id)
      and (every n in 0..school.generations { result[n] == @alphabet_after(id, n) })
      and every n in 1..result.size { is_copy_of(result[n], result[n - 1], school, n) }
  } else {
    result.is_empty()
  }

  claim if @family.branches.get(id) is some(branch) {
    are_models(result[0], @alphabet(branch.parent), @inventory(id).letters, branch)
      and is_finished(
        @alphabet(id),
        result[result.size - 1],
        branch.bare_places(@inventory(id).letters),
      )
  }

  if not @family.branches.has(id) { return [] }
  descent = @descents.get(id) else panic("every branch has been worked out")
  descent.alphabets
}

// Whether a letter's marks are left off, by a choice that hasn't lapsed.
pub fn Scripts.is_bare(self, id: ScriptId, sound: Str) -> Bool {
  descent = @descents.get(id) else return false
  place = descent.finished.find_where(letter => letter.sound == sound) else return false
  descent.bare[place] and descent.finished[place].marks.is_empty()
}

// A letter that has no marks, and is too like another for that one to do without its own.
pub data LookAlike { sound: Text, likeness: Percent }

// Returns why a letter needs its marks, if it does.
pub fn Scripts.need_for_marks(self, id: ScriptId, sound: Str) -> LookAlike? {
  letters = @alphabet(id)
  place = try @inventory(id).place_of(sound)
  other = letters[try look_alike_if_bare(letters, place)]
  LookAlike { sound: other.sound, likeness: likeness(letters[place].shape, other.shape) }
}

fn ancestral_letters(originals: [Original]) -> Alphabet {
  claim is_as_drawn(result, originals)

  originals.map(original => Letter { sound: original.sound, shape: Shape(original.drawing) })
}

fn final_alphabet(first: [Letter], descents: Descents, id: ScriptId) -> [Letter] {
  if id == ancestor_id { return first }
  descent = descents.get(id) else return []
  descent.finished
}

fn grow(family: Family, earlier: Descents) -> Scripts {
  claim identical(result.family, family)

  (first, inventories) = (ancestral_letters(family.originals), family.inventories())
  var descents = Map<ScriptId, Frozen<Descent>>()

  // A parent's id is less than its daughters', so it's worked out before them.
  ids = family.branches.keys().sorted()
  for at, id in ids {
    invariant every done, branch in family.branches {
      if at == ids.size or done < ids[at] { is_current(inventories, first, descents, done, branch) }
    }

    invariant not descents.has(ancestor_id)

    branch = family.branches.get(id) else panic("the id is one of the keys")
    inventory = inventories.get(id) else panic("every script has one")
    prove inventories.get(branch.parent) is some(parent)
      and has_sounds_of(final_alphabet(first, descents, branch.parent), parent.letters)
      and every origin in inventory.letters { parent.has_letter(origin.source) }
    models = models_from(final_alphabet(first, descents, branch.parent), inventory.letters, branch)
    bare = branch.bare_places(inventory.letters)
    descents[id] = descend(models, branch.school, bare, earlier.get(id))
  }

  Scripts { family, ancestor: first, descents, inventories }
}

// Returns the letters that a daughter's first scribes set out to copy.
fn models_from(parent: [Letter], origins: [Origin], branch: Branch) -> Alphabet {
  proved require every origin in origins {
    any letter in parent { letter.sound == origin.source }
  }

  claim are_models(result, parent, origins, branch)
  claim never panics

  origins.map(origin => {
    source = letter_for(parent, origin.source) else panic("a source is one of the parent's letters")
    Letter { ..source, sound: origin.sound, chance: branch.chance_of(origin) }
  })
}

fn descend(
  models: [Letter],
  school: School,
  bare: [Bool],
  earlier: Frozen<Descent>?,
) -> Frozen<Descent> {
  proved require bare.size == models.size
  claim result.school == school and result.bare == bare and result.alphabets[0] == models

  if earlier is some(known)
      and known.school == school
      and known.bare == bare
      and known.alphabets[0] == models {
    return known
  }

  Frozen.of(Descent(models, school, bare))
}
