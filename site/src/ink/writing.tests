import ../rules/likeness { Shape }
import ../rules/strokes { sketch }

const sounds: List<Text> = ["t", "h", "e", "th", "ñ", "n"]

fn letters_of(sentence: Str) -> List<List<Size>> {
  spell(sentence, sounds).words.map(word => word.letters)
}

test "the longest sound wins, whatever its case" {
  expect letters_of("  The\nhet ") == [[3, 2], [1, 2, 0]]
  expect letters_of("") == []
}

test "an accent is dropped unless it has a letter of its own" {
  expect letters_of("ÉÑ n\u{303}") == [[2, 4], [4]]
}

test "an accent that has no letter makes no difference, wherever it stands" {
  // No one character is an h with a tilde, or the small form of İ.
  expect spell("h\u{303} İ", ["h", "i"]).missing == []
  expect letters_of("ţhe tḧe") == letters_of("the the")

  // Of two accents, the one that has a letter still counts.
  expect spell("ếệ", ["e", "ê"]).words[0].letters == [1, 1]
  expect spell("ñg ãe", ["ñ", "g", "ng", "ae"]).words.map(word => word.letters) == [[0, 1], [3]]
}

test "what has no letter is left out, and reported once" {
  expect spell("ten? 🐉 ?", sounds)
    == Spelling { words: [Word { text: "ten?", letters: [0, 2, 5] }], missing: ["?", "🐉"] }
}

test "letters stand side by side, in the direction that the school writes" {
  alphabet = [
    Letter { sound: "i", shape: Shape(sketch("30 36")) },
    Letter { sound: "l", shape: Shape(sketch("10 16 56")) },
  ]
  word = Word { text: "il", letters: [0, 1] }
  rightward = write(word, alphabet, none)
  expect rightward.width == 800
  expect rightward.letters.map(it => "{it.sound} {it.x}") == ["i -400", "l 0"]

  school = School { tool: :knife, habit: :leftward, haste: 0, generations: 1, seed: 0 }
  expect write(word, alphabet, school).letters.map(it => "{it.sound} {it.x}") == ["l -200", "i 200"]
}
