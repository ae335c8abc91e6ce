// The alphabets that follow from a family's tree.
import ./ancestor { Original }
import ./copying { drifts_alone, hand_down, has_same_letters, is_copy_of, is_same_but_for_marks }
import ./family {
  Branch, Family, ScriptId, ancestor_id, differs_only_in_names, differs_only_within, has_same_tree,
}
import ./letters { Alphabet, Letter, are_distinct }
import ./likeness { Shape }
import ./school { School }

// One school's work on the alphabet that it was given, which is the first of `alphabets`.
pub type Descent { pub readonly school: School, pub readonly alphabets: List<Alphabet> }
  claim @alphabets.size >= 2 and @alphabets == hand_down(@alphabets[0], @school)
  claim @alphabets.size == @school.generations + 1
  claim every n in 1..@alphabets.size { is_copy_of(@alphabets[n], @alphabets[n - 1], @school, n) }

fn Descent.new(parent: [Letter], school: School) -> Descent {
  Descent { school, alphabets: hand_down(parent, school) }
}

pub type Scripts { pub readonly family: Family, ancestor: Alphabet, descents: Descents }
  claim @ancestor == ancestral_letters(@family.originals)
  claim is_as_drawn(@ancestor, @family.originals)
  // Each branch shows its own school's work on its parent's alphabet, so nothing is out of date.
  claim every id, branch in @family.branches { is_current(@ancestor, @descents, id, branch) }

type Descents = Map<ScriptId, Frozen<Descent>>

// The ancestor has just the letters that the writer drew, and no marks.
spec fn is_as_drawn(letters: [Letter], originals: [Original]) -> Bool {
  letters.size == originals.size and every i, letter in letters {
    letter.sound == originals[i].sound
      and letter.shape.strokes == originals[i].drawing
      and letter.marks.is_empty()
      and letter.habit is :plain
  }
}

spec fn is_current(first: [Letter], descents: Descents, id: ScriptId, branch: Branch) -> Bool {
  descents.get(id) is some(descent)
    and descent.school == branch.school
    and descent.alphabets[0] == final_alphabet(first, descents, branch.parent)
}

// Any family can be worked out: no drawing makes the copying panic, and the marking always ends.
pub fn Scripts.new(family: Family) -> Scripts {
  claim identical(result.family, family)
  claim never panics
  claim terminates

  grow(family, Map())
}

// Works out the scripts of a changed family, reusing the branches that the change didn't reach.
pub fn Scripts.updated(self, family: Family) -> Scripts {
  claim identical(result.family, family)
  claim never panics
  claim terminates

  grow(family, @descents)
}

pub fn Scripts.alphabet(self, id: ScriptId) -> [Letter] { final_alphabet(@ancestor, @descents, id) }

// Returns a script as it was after some generations of its own school. After none, it's the parent.
pub fn Scripts.alphabet_after(self, id: ScriptId, generations: Int) -> [Letter] {
  descent = @descents.get(id) else return @ancestor
  descent.alphabets[generations]
}

// Returns the parent's alphabet, and then that of each generation. The ancestor has none.
pub fn Scripts.history(self, id: ScriptId) -> [Alphabet] {
  claim if @family.school_of(id) is some(school) {
    result.size == school.generations + 1
      and result[school.generations] == @alphabet(id)
      and every n in 1..result.size { is_copy_of(result[n], result[n - 1], school, n) }
  } else {
    result.is_empty()
  }

  claim if @family.branches.get(id) is some(branch) { result[0] == @alphabet(branch.parent) }
  claim every n, alphabet in result { alphabet == @alphabet_after(id, n) }

  if not @family.branches.has(id) { return [] }
  descent = @descents.get(id) else panic("every branch has been worked out")
  descent.alphabets
}

fn ancestral_letters(originals: [Original]) -> Alphabet {
  claim is_as_drawn(result, originals)

  originals.map(original => Letter { sound: original.sound, shape: Shape(original.drawing) })
}

fn final_alphabet(first: [Letter], descents: Descents, id: ScriptId) -> [Letter] {
  if id == ancestor_id { return first }
  descent = descents.get(id) else return []
  descent.alphabets[descent.alphabets.size - 1]
}

fn grow(family: Family, earlier: Descents) -> Scripts {
  claim identical(result.family, family)

  first = ancestral_letters(family.originals)
  var descents = Map<ScriptId, Frozen<Descent>>()

  // A parent's id is less than its daughters', so it's worked out before them.
  ids = family.branches.keys().sorted()
  for at, id in ids {
    invariant every done, branch in family.branches {
      if at == ids.size or done < ids[at] { is_current(first, descents, done, branch) }
    }

    branch = family.branches.get(id) else panic("the id is one of the keys")
    descent =
      descend(final_alphabet(first, descents, branch.parent), branch.school, earlier.get(id))
    descents[id] = descent
  }

  Scripts { family, ancestor: first, descents }
}

fn descend(parent: [Letter], school: School, earlier: Frozen<Descent>?) -> Frozen<Descent> {
  claim result.school == school and result.alphabets[0] == parent

  if earlier is some(known) and known.school == school and known.alphabets[0] == parent {
    return known
  }

  Frozen.of(Descent(parent, school))
}

// Changing or removing one branch leaves every script that doesn't descend from it as it was.
pub proof fn relatives_are_untouched(
  before: Scripts,
  after: Scripts,
  changed: ScriptId,
  id: ScriptId,
) {
  require differs_only_within(before.family, after.family, changed)
  require before.family.has(id) and not before.family.is_within(id, changed)
  claim after.alphabet(id) == before.alphabet(id)
  decreases id

  if before.family.branches.get(id) is some(branch) {
    relatives_are_untouched(before, after, changed, branch.parent)
  }
}

// A name makes no difference to any alphabet. Nor does anything outside the family, such as the
// changes that led to it, so an undo or a reload brings back the very same letters.
pub proof fn choices_decide_alphabets(before: Scripts, after: Scripts, id: ScriptId) {
  require differs_only_in_names(before.family, after.family) and before.family.has(id)
  claim after.alphabet(id) == before.alphabet(id)
  decreases id

  if before.family.branches.get(id) is some(branch) {
    choices_decide_alphabets(before, after, branch.parent)
  }
}

// A daughter has one letter for each of its parent's, and no two of them are confusable.
pub proof fn daughters_are_complete(scripts: Scripts, id: ScriptId) {
  claim if scripts.family.branches.get(id) is some(branch) {
    has_same_letters(scripts.alphabet(id), scripts.alphabet(branch.parent))
      and are_distinct(scripts.alphabet(id))
  }
}

// Every script has the ancestor's sounds, in the ancestor's order.
pub proof fn sounds_keep_their_places(scripts: Scripts, id: ScriptId) {
  require scripts.family.has(id)
  claim scripts.alphabet(id).size == scripts.family.originals.size
  claim every i, letter in scripts.alphabet(id) {
    letter.sound == scripts.family.originals[i].sound
  }

  decreases id

  if scripts.family.branches.get(id) is some(branch) {
    sounds_keep_their_places(scripts, branch.parent)
  }
}

// However other letters are added, redrawn or removed, one that's left alone keeps its strokes in
// every script. Its marks may change, since it may gain or lose a look-alike.
pub proof fn other_letters_keep_their_strokes(
  before: Scripts,
  i: Size,
  after: Scripts,
  j: Size,
  id: ScriptId,
) {
  require has_same_tree(before.family, after.family) and before.family.has(id)
  require i < before.family.originals.size and j < after.family.originals.size
  require before.family.originals[i] == after.family.originals[j]
  claim before.alphabet(id).get(i) is some(was)
    and after.alphabet(id).get(j) is some(now)
    and is_same_but_for_marks(was, now)
  decreases id

  if before.family.branches.get(id) is some(branch) {
    other_letters_keep_their_strokes(before, i, after, j, branch.parent)
    drifts_alone(
      before.alphabet(branch.parent),
      i,
      after.alphabet(branch.parent),
      j,
      branch.school,
      branch.school.generations,
    )
  }
}
