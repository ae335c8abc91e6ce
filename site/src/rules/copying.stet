// How a school hands an alphabet down, a generation at a time.
//
// A saved family is worked out again each time that it's opened. So nothing here, or called from
// here, may change the strokes or the marks that it gives.
import random { Rng }
import ./geometry { pi }
import ./habits
import ./letters {
  Alphabet, Chance, Change, Letter, are_distinct, has_rival, is_fairly_marked, tell_apart,
}
import ./likeness { Shape }
import ./school { School, Tool }
import ./shortcuts
import ./strokes { Stroke, warp }
import ./tidying
import ./tools

// Whether each letter of `next` is the copy of the one letter in its place in `model`, with a mark
// added only where one was needed, and no two letters left confusable.
pub spec fn is_copy_of(next: [Letter], model: [Letter], school: School, generation: Int) -> Bool {
  next.size == model.size and are_distinct(next) and every i in 0..model.size {
    copy_letter(model[i], school, generation) returns _
      and is_fairly_marked(next[i], copy_letter(model[i], school, generation), next[..i])
  }
}

// Whether two alphabets have the same sounds in the same order, and the same ones left blank.
pub spec fn has_same_letters(a: [Letter], b: [Letter]) -> Bool {
  a.size == b.size and every i in 0..a.size {
    a[i].sound == b[i].sound and a[i].shape.strokes.is_empty() == b[i].shape.strokes.is_empty()
  }
}

// Returns the parent's alphabet, followed by that of each generation.
pub fn hand_down(parent: [Letter], school: School) -> List<Alphabet> {
  claim result.size == school.generations + 1 and result[0] == parent
  claim every n in 1..result.size { is_copy_of(result[n], result[n - 1], school, n) }

  // No letter is ever lost, gained, given another's sound or left with no strokes.
  claim every alphabet in result { has_same_letters(alphabet, parent) }

  var alphabets: List<Alphabet> = [parent]
  for generation in 1..=school.generations {
    // Each generation so far has copied the one before it.
    invariant alphabets.size == generation
      and every n in 1..generation { is_copy_of(alphabets[n], alphabets[n - 1], school, n) }

    alphabets.push(copy_alphabet(alphabets[generation - 1], school, generation))
  }

  alphabets
}

fn copy_alphabet(model: [Letter], school: School, generation: Int) -> Alphabet {
  claim is_copy_of(result, model, school, generation) and has_same_letters(result, model)

  tell_apart(model.map(letter => copy_letter(letter, school, generation)))
}

// This is given no other letter, so a letter's strokes can only come from its one parent.
pub fn copy_letter(model: Letter, school: School, generation: Int) -> Letter {
  claim result.sound == model.sound and result.marks == model.marks
  claim result.shape.strokes.is_empty() == model.shape.strokes.is_empty()

  if model.shape.strokes.is_empty() { return model }
  as_read = habits.as_read(model.shape.strokes, model.habit, school.habit)
  (strokes, changes) = copy_strokes(as_read, model.sound, model.chance, school, generation)
  Letter { ..model, shape: Shape(strokes), habit: school.habit, changes }
}

// This isn't given the letter's marks, so other letters can't affect its strokes through those.
fn copy_strokes(
  take strokes: List<Stroke>,
  sound: Str,
  chance: Chance,
  school: School,
  generation: Int,
) -> (List<Stroke>, List<Change>) {
  claim if not (old strokes).is_empty() { not result.0.is_empty() }

  var luck = luck_of(sound, chance, school, generation)
  slip(edit strokes, school, edit luck)
  var changes = take_shortcuts(edit strokes, school, edit luck)
  tools.suit_to_tool(edit strokes, school.tool)

  stroke_count = strokes.size
  tidying.remove_clutter(edit strokes)
  for _ in strokes.size..stroke_count { changes.push(:dropped) }
  tidying.close_gaps(edit strokes)
  tools.fit_to_lines(edit strokes, school.tool)

  if habits.flourish(strokes, school.habit, school.tool.can_curve) is some(flourish) {
    strokes.push(flourish)
  }

  (strokes, changes)
}

// Each copying of each letter has random numbers of its own, so that adding a letter or a
// generation doesn't change what happens to the others.
fn luck_of(sound: Str, chance: Chance, school: School, generation: Int) -> Rng {
  var seed: u32 = school.seed ^ chance
  for byte in sound.bytes { seed = (seed *% 16_777_619) ^ byte }
  random.stream(seed, generation)
}

// Bends a letter twice: by chance, and in the way that the school bends every letter. The second
// builds up over the generations, and gives the script a look of its own.
fn slip(edit strokes: [Stroke], school: School, edit luck: Rng) {
  var house_style = random.new(school.seed)
  bend(edit strokes, 2.0 + 4.0 * school.hurry(), edit house_style)
  bend(edit strokes, 6.0 + 30.0 * school.hurry(), edit luck)
}

fn bend(edit strokes: [Stroke], amount: F64, edit rng: Rng) {
  across = geometry.heading(2.0 * pi * rng.float()) / 170.0
  push = geometry.heading(2.0 * pi * rng.float()) * amount
  phase = 2.0 * pi * rng.float()
  warp(edit strokes, place => place + push * (place.dot(across) + phase).sin())
}

// The chances that a letter is joined, straightened and cut short in one generation, at full haste.
table temptations(tool: Tool) -> (F64, F64, F64) {
  :chisel => (0.08, 0.30, 0.14)
  :knife  => (0.06, 0.35, 0.16)
  :stylus => (0.03, 0.45, 0.12)
  :quill  => (0.22, 0.18, 0.12)
  :brush  => (0.32, 0.18, 0.12)
  :needle => (0.32, 0.08, 0.10)
}

fn take_shortcuts(edit strokes: List<Stroke>, school: School, edit luck: Rng) -> List<Change> {
  claim strokes.is_empty() == old strokes.is_empty()

  hurry = school.hurry()
  (joining, straightening, dropping) = temptations(school.tool)
  var changes = List<Change>()
  if luck.chance(dropping * hurry) and shortcuts.drop_stroke(edit strokes) {
    changes.push(:dropped)
  }

  reach = 200.0 + 250.0 * hurry
  if luck.chance(joining * hurry) and shortcuts.join(edit strokes, reach, school.tool.can_curve) {
    changes.push(:joined)
  }

  depth = 110.0 + 130.0 * hurry
  if luck.chance(straightening * hurry) and shortcuts.straighten(edit strokes, depth) {
    changes.push(:straightened)
  }

  changes
}

// A mark that a letter didn't inherit is there because of an earlier letter.
pub proof fn marks_have_rivals(
  next: [Letter],
  model: [Letter],
  school: School,
  generation: Int,
  i: Size,
  mark: Size,
) {
  require is_copy_of(next, model, school, generation)
  require i < next.size and model[i].marks.size <= mark < next[i].marks.size
  claim has_rival(next[i], mark, next[..i])
}
