// The alphabets that follow from a family's tree.
import ./ancestor { Original, Sound }
import ./copying { drifts_alone, hand_down, has_same_letters, is_copy_of, is_same_but_for_marks }
import ./family {
  Branch, Family, ScriptId, ancestor_id, differs_only_in_names, differs_only_within, has_same_tree,
}
import ./letters { Alphabet, Letter, are_distinct, letter_for }
import ./likeness { Shape }
import ./reforms { Origin }
import ./school { School }

// One school's work on the alphabet that it was given, which is the first of `alphabets`.
pub type Descent { pub readonly school: School, pub readonly alphabets: List<Alphabet> }
  claim @alphabets.size >= 2 and @alphabets == hand_down(@alphabets[0], @school)
  claim @alphabets.size == @school.generations + 1
  claim every n in 1..@alphabets.size { is_copy_of(@alphabets[n], @alphabets[n - 1], @school, n) }

fn Descent.new(models: [Letter], school: School) -> Descent {
  Descent { school, alphabets: hand_down(models, school) }
}

pub type Scripts { pub readonly family: Family, ancestor: Alphabet, descents: Descents }
  claim @ancestor == ancestral_letters(@family.originals)
  claim is_as_drawn(@ancestor, @family.originals)
  // Each branch shows its own school's work on the letters that it takes from its parent, so
  // nothing is out of date.
  claim every id, branch in @family.branches {
    is_current(@family, @ancestor, @descents, id, branch)
  }

type Descents = Map<ScriptId, Frozen<Descent>>

// The ancestor has just the letters that the writer drew, and no marks.
spec fn is_as_drawn(letters: [Letter], originals: [Original]) -> Bool {
  letters.size == originals.size and every i, letter in letters {
    letter.sound == originals[i].sound
      and letter.shape.strokes == originals[i].drawing
      and letter.marks.is_empty()
      and letter.habit is :plain
  }
}

spec fn is_current(
  family: Family,
  first: [Letter],
  descents: Descents,
  id: ScriptId,
  branch: Branch,
) -> Bool {
  (parent, origins) = (final_alphabet(first, descents, branch.parent), family.inventory(id).letters)
  descents.get(id) is some(descent)
    and descent.school == branch.school
    and has_sounds_of(final_alphabet(first, descents, id), origins)
    and are_models(descent.alphabets[0], parent, origins, branch)
}

spec fn has_sounds_of(letters: [Letter], origins: [Origin]) -> Bool {
  letters.size == origins.size and every i, letter in letters { letter.sound == origins[i].sound }
}

// Whether each model is one letter of the parent, with its strokes and marks, under its new sound.
spec fn are_models(models: [Letter], parent: [Letter], origins: [Origin], branch: Branch) -> Bool {
  models.size == origins.size and every i, origin in origins {
    letter_for(parent, origin.source) is some(source)
      and models[i] == Letter { ..source, sound: origin.sound, chance: branch.chance_of(origin) }
  }
}

// Any family can be worked out: no drawing makes the copying panic, and the marking always ends.
pub fn Scripts.new(family: Family) -> Scripts {
  claim identical(result.family, family)
  claim never panics
  claim terminates

  grow(family, Map())
}

// Works out the scripts of a changed family, reusing the branches that the change didn't reach.
pub fn Scripts.updated(self, family: Family) -> Scripts {
  claim identical(result.family, family)
  claim never panics
  claim terminates

  grow(family, @descents)
}

pub fn Scripts.alphabet(self, id: ScriptId) -> [Letter] { final_alphabet(@ancestor, @descents, id) }

// Returns a script as it was after some generations of its own school. After none, it has the
// letters that it takes from its parent.
pub fn Scripts.alphabet_after(self, id: ScriptId, generations: Int) -> [Letter] {
  descent = @descents.get(id) else return @ancestor
  descent.alphabets[generations]
}

// Returns the letters that a script takes from its parent, and then the alphabet of each
// generation. The ancestor has none.
pub fn Scripts.history(self, id: ScriptId) -> [Alphabet] {
  claim if @family.school_of(id) is some(school) {
    result.size == school.generations + 1
      and result[school.generations] == @alphabet(id)
      and every n in 1..result.size { is_copy_of(result[n], result[n - 1], school, n) }
  } else {
    result.is_empty()
  }

  claim if @family.branches.get(id) is some(branch) {
    are_models(result[0], @alphabet(branch.parent), @family.inventory(id).letters, branch)
  }

  claim every n, alphabet in result { alphabet == @alphabet_after(id, n) }

  if not @family.branches.has(id) { return [] }
  descent = @descents.get(id) else panic("every branch has been worked out")
  descent.alphabets
}

fn ancestral_letters(originals: [Original]) -> Alphabet {
  claim is_as_drawn(result, originals)

  originals.map(original => Letter { sound: original.sound, shape: Shape(original.drawing) })
}

fn final_alphabet(first: [Letter], descents: Descents, id: ScriptId) -> [Letter] {
  if id == ancestor_id { return first }
  descent = descents.get(id) else return []
  descent.alphabets[descent.alphabets.size - 1]
}

fn grow(family: Family, earlier: Descents) -> Scripts {
  claim identical(result.family, family)

  first = ancestral_letters(family.originals)
  var descents = Map<ScriptId, Frozen<Descent>>()

  // A parent's id is less than its daughters', so it's worked out before them.
  ids = family.branches.keys().sorted()
  for at, id in ids {
    invariant every done, branch in family.branches {
      if at == ids.size or done < ids[at] { is_current(family, first, descents, done, branch) }
    }

    branch = family.branches.get(id) else panic("the id is one of the keys")
    models = models_from(
      final_alphabet(first, descents, branch.parent),
      family.inventory(id).letters,
      branch,
    )
    descents[id] = descend(models, branch.school, earlier.get(id))
  }

  Scripts { family, ancestor: first, descents }
}

// Returns the letters that a daughter's first scribes set out to copy.
fn models_from(parent: [Letter], origins: [Origin], branch: Branch) -> Alphabet {
  claim are_models(result, parent, origins, branch)

  origins.map(origin => {
    source = letter_for(parent, origin.source) else panic("a source is one of the parent's letters")
    Letter { ..source, sound: origin.sound, chance: branch.chance_of(origin) }
  })
}

fn descend(models: [Letter], school: School, earlier: Frozen<Descent>?) -> Frozen<Descent> {
  claim result.school == school and result.alphabets[0] == models

  if earlier is some(known) and known.school == school and known.alphabets[0] == models {
    return known
  }

  Frozen.of(Descent(models, school))
}

// Changing or removing one branch leaves every script that doesn't descend from it as it was.
pub proof fn relatives_are_untouched(
  before: Scripts,
  after: Scripts,
  changed: ScriptId,
  id: ScriptId,
) {
  require differs_only_within(before.family, after.family, changed)
  require before.family.has(id) and not before.family.is_within(id, changed)
  claim after.alphabet(id) == before.alphabet(id)
  claim after.family.inventory(id) == before.family.inventory(id)
  decreases id

  if before.family.branches.get(id) is some(branch) {
    relatives_are_untouched(before, after, changed, branch.parent)
  }
}

// A name makes no difference to any alphabet. Nor does anything outside the family, such as the
// changes that led to it, so an undo or a reload brings back the very same letters.
pub proof fn choices_decide_alphabets(before: Scripts, after: Scripts, id: ScriptId) {
  require differs_only_in_names(before.family, after.family) and before.family.has(id)
  claim after.alphabet(id) == before.alphabet(id)
  claim after.family.inventory(id) == before.family.inventory(id)
  decreases id

  if before.family.branches.get(id) is some(branch) {
    choices_decide_alphabets(before, after, branch.parent)
  }
}

// A daughter has one letter for each that it takes from its parent, and no two of them are
// confusable.
pub proof fn daughters_are_complete(scripts: Scripts, id: ScriptId) {
  claim if scripts.family.branches.has(id) {
    has_same_letters(scripts.alphabet(id), scripts.alphabet_after(id, 0))
      and are_distinct(scripts.alphabet(id))
  }
}

// In every generation, a script has the sounds of its inventory in the same order. So a spelling
// that's made from that only uses letters which the script really has.
pub proof fn sounds_keep_their_places(scripts: Scripts, id: ScriptId, generation: Size) {
  require scripts.family.has(id)
  require generation <= (scripts.family.school_of(id)?.generations else 0)
  claim has_sounds_of(scripts.alphabet(id), scripts.family.inventory(id).letters)
  claim has_sounds_of(scripts.alphabet_after(id, generation), scripts.family.inventory(id).letters)
}

// Whether a script has a letter for this sound in both families, which has come down from the same
// drawing, by the same sounds, schools and chances.
pub spec fn has_same_descent(a: Family, b: Family, id: ScriptId, sound: Sound) -> Bool {
  decreases id

  if id == ancestor_id {
    return any original in a.originals { original.sound == sound and b.originals.has(original) }
  }

  a.branches.get(id) is some(was)
    and b.branches.get(id) is some(now)
    and now.parent == was.parent
    and now.school == was.school
    and a.inventory(id).origin_of(sound) is some(origin)
    and b.inventory(id).origin_of(sound) == origin
    and now.chance_of(origin) == was.chance_of(origin)
    and has_same_descent(a, b, was.parent, origin.source)
}

// However other letters are added, redrawn, removed, gained or dropped, one whose own descent is
// left alone keeps its strokes. Its marks may change, since it may gain or lose a look-alike.
pub proof fn other_letters_keep_their_strokes(
  before: Scripts,
  after: Scripts,
  id: ScriptId,
  sound: Sound,
) {
  require has_same_descent(before.family, after.family, id, sound)
  claim letter_for(before.alphabet(id), sound) is some(was)
    and letter_for(after.alphabet(id), sound) is some(now)
    and is_same_but_for_marks(was, now)
  decreases id

  if before.family.branches.get(id) is some(branch)
      and before.family.inventory(id).place_of(sound) is some(i)
      and after.family.inventory(id).place_of(sound) is some(j) {
    source = before.family.inventory(id).letters[i].source
    other_letters_keep_their_strokes(before, after, branch.parent, source)
    drifts_alone(
      before.alphabet_after(id, 0),
      i,
      after.alphabet_after(id, 0),
      j,
      branch.school,
      branch.school.generations,
    )
  }
}
