import ./ancestor { invent_alphabet, latin_sounds }
import ./likeness { likeness }

fn invented(seed: Int) -> Alphabet {
  invent_alphabet(latin_sounds, seed)
    .map(it => Letter { sound: it.sound, shape: Shape(it.drawing) })
}

const hasty = School { tool: :brush, habit: :plain, haste: 100, generations: 12, seed: 5 }

fn all_changes(school: School) -> List<Change> {
  hand_down(invented(1), school).flat_map(alphabet => alphabet.flat_map(letter => letter.changes))
}

test "hasty scribes take every shortcut, calmer ones fewer, and unhurried ones none" {
  school = School { ..hasty, tool: Tool.all[each(0..Tool.all.size)] }
  changes = all_changes(school)
  expect Change.all.all(change => changes.has(change))
  expect 0 < all_changes(School { ..school, haste: 30 }).size < changes.size

  // Even without haste, a tool can lay one stroke along another, which counts as dropping it.
  expect not all_changes(School { ..school, haste: 0 }).any(change => change is not :dropped)
}

test "more generations carry on from where fewer left off" {
  fewer = hand_down(invented(1), School { ..hasty, generations: 5 })
  expect hand_down(invented(1), hasty)[..6] == fewer
}

test "a letter's strokes drift the same way without the rest of its alphabet" {
  alphabet = invented(2)
  last = hand_down(alphabet, hasty)[12]
  for i, letter in alphabet {
    expect hand_down([letter], hasty)[12][0].shape == last[i].shape
    expect last[i].shape != letter.shape
  }
}

test "haste brings letters together, and each new mark has a look-alike to account for it" {
  alphabets = hand_down(invented(3), School { ..hasty, tool: :knife })
  expect alphabets[12].any(letter => not letter.marks.is_empty())
  for n in 1..=12 {
    for i, letter in alphabets[n] {
      inherited = alphabets[n - 1][i].marks
      has_twin = alphabets[n][..i].any(
        it => it.marks == inherited and likeness(it.shape, letter.shape) >= 80
      )
      expect (letter.marks != inherited) == has_twin
    }
  }
}

test "any scrawl can be handed down, and each lost stroke is recorded" (
  strokes: List<Stroke>,
  school: School,
) {
  alphabets = hand_down([Letter { sound: "a", shape: Shape(strokes) }], school)
  for n in 2..alphabets.size {
    lost = alphabets[n - 1][0].shape.strokes.size - alphabets[n][0].shape.strokes.size
    expect lost == alphabets[n][0].changes.count(change => change is :joined | :dropped)
  }
}
