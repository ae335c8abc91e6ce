const sounds: List<Text> = ["t", "h", "e", "th", "ñ", "n"]

fn letters_of(sentence: Str) -> List<List<Size>> {
  spell(sentence, sounds).words.map(word => word.letters)
}

test "the longest sound wins, whatever its case" {
  expect letters_of("  The\nhet ") == [[3, 2], [1, 2, 0]]
  expect letters_of("") == []
}

test "an accent is dropped unless it has a letter of its own" {
  expect letters_of("ÉÑ n\u{303}") == [[2, 4], [4]]
}

test "an accent that has no letter makes no difference, wherever it stands" {
  // No one character is an h with a tilde, or the small form of İ.
  expect spell("h\u{303} İ", ["h", "i"]).missing == []
  expect letters_of("ţhe tḧe") == letters_of("the the")

  // Of two accents, the one that has a letter still counts.
  expect spell("ếệ", ["e", "ê"]).words[0].letters == [1, 1]
  expect spell("ñg ãe", ["ñ", "g", "ng", "ae"]).words.map(word => word.letters) == [[0, 1], [3]]
}

test "what has no letter is left out, and reported once" {
  expect spell("ten? 🐉 ?", sounds)
    == Spelling { words: [Word { text: "ten?", letters: [0, 2, 5] }], missing: ["?", "🐉"] }
}
