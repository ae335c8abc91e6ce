// Letters, and the marks that scribes add to tell them apart.
import ./likeness { Percent, Shape, likeness, too_similar }
import ./school { Habit }

pub table Sign | label: Str      | is_above: Bool {
  dot          | "a dot above"   | true
  underdot     | "a dot below"   | false
  bar          | "a bar above"   | true
  cross        | "a cross above" | true
  slash        | "a slash above" | true
  underbar     | "a bar below"   | false
  hook         | "a hook above"  | true
  underhook    | "a hook below"  | false
}

// Something that one generation of scribes did to a letter's strokes.
pub table Change | label: Str {
  joined         | "Joined two strokes"
  straightened   | "Straightened a stroke"
  dropped        | "Dropped a stroke"
}

// Picks one of the copies that the same scribes could have made of a letter.
pub type Chance = u32

pub const first_copy: Chance = 0

// `habit` and `changes` are those of the generation that wrote it, and `chance` that of its branch,
// but `marks` are inherited too.
pub data Letter {
  sound: Text,
  shape: Shape,
  marks: List<Sign> = [],
  habit: Habit = :plain,
  changes: List<Change> = [],
  chance: Chance = first_copy,
}

pub fn Letter.bare(self) -> Letter { Letter { ..self, marks: [] } }

pub type Alphabet = List<Letter>

pub fn letter_for(letters: [Letter], sound: Str) -> read Letter? {
  letters.first_where(letter => letter.sound == sound)
}

// Two letters can be mistaken when their shapes are too similar and no mark tells them apart.
pub fn are_confusable(a: Letter, b: Letter) -> Bool {
  a.marks == b.marks and likeness(a.shape, b.shape) >= too_similar
}

pub spec fn are_distinct(letters: [Letter]) -> Bool {
  every later in 0..letters.size {
    every earlier in 0..later { not are_confusable(letters[earlier], letters[later]) }
  }
}

// Whether `marked` is `plain` with no other change than more marks, each of which was needed: with
// just the marks before that one, the letter was confusable with one of `others`.
pub spec fn is_fairly_marked(marked: Letter, plain: Letter, others: [Letter]) -> Bool {
  marked.sound == plain.sound
    and marked.shape == plain.shape
    and marked.habit == plain.habit
    and marked.changes == plain.changes
    and marked.chance == plain.chance
    and marked.marks.size >= plain.marks.size
    and marked.marks[..plain.marks.size] == plain.marks
    and every added in plain.marks.size..marked.marks.size { has_rival(marked, added, others) }
}

// Whether a letter, with just the marks before the one at `mark`, is too like one of `others`.
// The figure is written out, so that a change to `too_similar` can't loosen the claims with it.
pub spec fn has_rival(letter: Letter, mark: Int, others: [Letter]) -> Bool {
  0 <= mark <= letter.marks.size and any other in others {
    other.marks == letter.marks[..mark] and likeness(other.shape, letter.shape) >= 80
  }
}

// Goes through an alphabet in order, and marks each letter that's confusable with an earlier one.
pub fn tell_apart(letters: [Letter]) -> List<Letter> {
  claim result.size == letters.size
  claim every i in 0..letters.size { is_fairly_marked(result[i], letters[i], result[..i]) }
  claim are_distinct(result)

  var done = List<Letter>()
  for letter in letters { done.push(marked_apart_from(done, letter)) }
  done
}

fn marked_apart_from(others: [Letter], plain: Letter) -> Letter {
  claim is_fairly_marked(result, plain, others)
  claim every other in others { not are_confusable(other, result) }

  var letter = plain
  while others.any(other => are_confusable(other, letter)) {
    // Each mark leaves a rival behind for good, since that one now has fewer marks.
    decreases others.count(other => other.marks.size >= letter.marks.size)

    letter.marks.push(best_sign(letter, others))
  }

  letter
}

// Picks a sign that settles the matter if one does, and of those, one that's least used so far.
fn best_sign(letter: Letter, others: [Letter]) -> Sign {
  best = Sign.all.min_by(sign => {
    var trial = copy letter
    trial.marks.push(sign)
    times_used = others.count(other => other.marks.get(letter.marks.size) == sign)
    (others.any(other => are_confusable(other, trial)), times_used)
  })

  best else panic("there's always a sign")
}

// Whether the letter in one place is at least 80% like another that has no marks.
pub spec fn needs_marks(letters: [Letter], place: Int) -> Bool {
  0 <= place < letters.size and any other in 0..letters.size {
    other != place
      and letters[other].marks.is_empty()
      and likeness(letters[other].shape, letters[place].shape) >= 80
  }
}

// Returns the place of a letter that this one could be mistaken for, if it had no marks.
pub fn look_alike_if_bare(letters: [Letter], place: Size) -> Size? {
  require place < letters.size
  claim (result is not none) == needs_marks(letters, place)

  bare = letters[place].bare()
  for other in 0..letters.size {
    if other != place and are_confusable(letters[other], bare) { return other }
  }

  none
}

// Whether `finished` is `marked` with no other change than that each chosen letter has lost all its
// marks, unless it needs them.
pub spec fn is_finished(finished: [Letter], marked: [Letter], is_chosen: [Bool]) -> Bool {
  finished.size == marked.size == is_chosen.size and every i, letter in marked {
    finished[i]
      == if is_chosen[i] and not needs_marks(finished, i) {
        Letter { ..letter, marks: [] }
      } else {
        letter
      }
  }
}

// Leaves off the marks of the letters in the chosen places, but never so that two are confusable.
// Of two chosen look-alikes, it's the later that keeps its marks.
pub fn leave_off_marks(marked: [Letter], is_chosen: [Bool]) -> Alphabet {
  proved require is_chosen.size == marked.size and are_distinct(marked)
  claim is_finished(result, marked, is_chosen)
  claim are_distinct(result)

  var letters: Alphabet = marked
  for place in 0..marked.size {
    if is_chosen[place] and look_alike_if_bare(letters, place) is none { letters[place].marks = [] }
  }

  letters
}
