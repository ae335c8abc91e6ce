import ./geometry { point }
import ./strokes { Stroke, sketch }

const stem = "30 36"
const shorter_stem = "30 35"
const ring = "~30 ~63 ~36 ~03 ~30"

fn letter(drawing: Str, marks: List<Sign> = []) -> Letter {
  Letter { sound: "a", shape: Shape(sketch(drawing)), marks }
}

fn marks_given(letters: [Letter]) -> List<List<Sign>> { tell_apart(letters).map(it => it.marks) }

test "only the later of two similar letters is marked" {
  expect marks_given([letter(stem), letter(ring), letter(shorter_stem)]) == [[], [], [:dot]]
  expect marks_given([]) == []
}

fn stem_down_to(y: F64) -> Letter {
  line = Stroke.line(point(500.0, 20.0), point(500.0, y))
  Letter { sound: "a", shape: Shape([line]) }
}

test "80% alike earns a mark, and 79% doesn't" {
  // A stem of 15 cells is near 16 of another's 20, and one of 18 is near 19 of 24.
  expect marks_given([stem_down_to(600.0), stem_down_to(810.0)]) == [[], [:dot]]
  expect marks_given([stem_down_to(730.0), stem_down_to(980.0)]) == [[], []]
}

test "an inherited mark is kept, and is enough" {
  expect marks_given([letter(stem), letter(stem, marks: [:bar])]) == [[], [:bar]]
}

test "similar letters with the same mark need another" {
  barred = letter(stem, marks: [:bar])
  expect marks_given([barred, barred]) == [[:bar], [:bar, :dot]]
}

test "fifty copies of one letter all get different marks, and at most two each" {
  marks = marks_given(List.filled(50, letter(stem)))
  expect Set.of(marks).size == 50 and marks.all(signs => signs.size <= 2)
}

fn marks_left(letters: [Letter], is_chosen: [Bool]) -> List<List<Sign>> {
  leave_off_marks(letters, is_chosen).map(it => it.marks)
}

test "a chosen letter loses all its marks, and the others keep theirs" {
  letters = [letter(stem, marks: [:dot, :bar]), letter(stem, marks: [:dot]), letter(ring)]
  expect marks_left(letters, [true, false, true]) == [[], [:dot], []]
  expect marks_left([], []) == []
}

test "marks stay on a letter that's like an unmarked one, before it or after it" {
  (plain, dotted) = (letter(stem), letter(shorter_stem, marks: [:dot]))
  expect marks_left([plain, dotted], [false, true]) == [[], [:dot]]
  expect marks_left([dotted, plain], [true, each(true, false)]) == [[:dot], []]
}

test "of two chosen look-alikes, the later keeps its marks" {
  letters = [letter(stem, marks: [:dot]), letter(stem, marks: [:bar])]
  expect marks_left(letters, [true, true]) == [[], [:bar]]
  expect marks_left(letters, [false, true]) == [[:dot], []]
}

test "leaving off marks that aren't needed changes no other letter, even one that's chosen too" (
  picks: List<(u8, Bool)>,
) {
  // Each of these stems is like those of about its own length, but not like all the others.
  marked = tell_apart(picks.map(((length, _)) => stem_down_to(300.0 + 2.5 * F64(length))))
  is_chosen = picks.map(pick => pick.1)
  before = leave_off_marks(marked, is_chosen)
  for place in 0..marked.size {
    if look_alike_if_bare(before, place) is not none { continue }
    var more = copy is_chosen, expected = copy before
    more[place] = true
    expected[place].marks = []
    expect leave_off_marks(marked, more) == expected
  }
}
