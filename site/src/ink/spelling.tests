import ../rules/reforms { drop, inventory_of }

const sounds: List<Sound> = ["t", "h", "e", "th", "ñ", "n"]

fn letters_of(sentence: Str) -> List<List<Size>> {
  spell(sentence, sounds).words.map(word => word.letters)
}

test "the longest sound wins, whatever its case" {
  expect letters_of("  The\nhet ") == [[3, 2], [1, 2, 0]]
  expect letters_of("") == []
}

test "a capital sigma has its letter at the end of a word too" {
  expect spell("ΟΔΟΣ", ["ο", "δ", "σ"])
    == Spelling { words: [Word { text: "ΟΔΟΣ", letters: [0, 1, 0, 2] }] }
}

test "any character that has a case is written by the same letter, wherever it stands in a word" {
  for code in Set.of(unicode.case_pairs()).keys() {
    typed = "{Char(code)}"
    sound = sound_from(typed) else panic("one character is a sound")
    if sound == "x" or unicode.mark_category(Char(code)) is not none { continue }
    spelling = spell("{typed} {typed}x x{typed}x x{typed}", ["x", sound])
    expect spelling.words.map(word => word.letters) == [[1], [1, 0], [0, 1, 0], [0, 1]]
  }
}

test "an accent is dropped unless it has a letter of its own" {
  expect letters_of("ÉÑ n\u{303}") == [[2, 4], [4]]
}

test "an accent that has no letter makes no difference, wherever it stands" {
  // No one character is an h with a tilde, or the small form of İ.
  expect spell("h\u{303} İ", ["h", "i"]).missing == []
  expect letters_of("ţhe tĥe") == letters_of("the the")

  // Of two accents, the one that has a letter still counts.
  expect spell("ếệ", ["e", "ê"]).words[0].letters == [1, 1]
  expect spell("ñg ãe", ["ñ", "g", "ng", "ae"]).words.map(word => word.letters) == [[0, 1], [3]]
}

test "a diaeresis splits a sound" {
  expect spell("Fëanor", ["f", "e", "a", "n", "o", "r", "ea"]).words[0].letters
    == [0, 1, 2, 3, 4, 5]
}

test "any letter with a diaeresis stands alone, unless some sound has that very character" {
  for code in 0xc0..0x2000 {
    (typed, apart) = ("{Char(code)}", unicode.nfd("{Char(code)}"))
    if not unicode.is_letter(Char(code)) or not apart.contains("\u{308}") { continue }
    (plain, own) = (unicode.lower(apart.first_chars(1)), unicode.nfc(unicode.lower(typed)))
    usual: List<Sound> = [
      "q",
      Sound(plain),
      Sound("q{plain}"),
      Sound("{plain}q"),
      Sound("q{plain}q"),
    ]
    for word in ["q{typed}q", "q{apart}q"] {
      expect spell(word, usual) == Spelling { words: [Word { text: word, letters: [0, 1, 0] }] }
      expect spell(word, usual + [Sound(own)]).words[0].letters == [0, 5, 0]
      expect spell(word, usual + [Sound("{own}q")]).words[0].letters == [0, 5]
      expect spell(word, usual + [Sound("{own}z")]).words[0].letters == [0, 1, 0]
    }
  }
}

test "what has no letter is left out, and reported once" {
  expect spell("ten? 🐉 ?", sounds)
    == Spelling { words: [Word { text: "ten?", letters: [0, 2, 5] }], missing: ["?", "🐉"] }
}

test "an accent that only a longer sound has is dropped where that sound doesn't fit" {
  expect spell("éa ét", ["e", "t", "éa"]).words.map(word => word.letters) == [[2], [0, 1]]
}

// What's typed, what that counts as in `sounds`, and how it's listed if it's left out. No sound
// reaches across a |.
table Key        | typed: Str | plain: Str | listed: Str {
  t              | "t"        | "t"        | ""
  capital_t      | "Ţ"        | "t"        | ""
  h              | "h"        | "h"        | ""
  accented_h     | "h\u{303}" | "h"        | ""
  e              | "é"        | "e"        | ""
  n              | "N"        | "n"        | ""
  enye           | "N\u{303}" | "ñ"        | ""
  lone_t         | "T\u{308}" | "|t|"      | ""
  lone_h         | "ḧ"        | "|h|"      | ""
  lone_enye      | "ñ\u{308}" | "|ñ|"      | ""
  lone_x         | "ẍ"        | "|x|"      | "ẍ"
  lone_capital_x | "X\u{308}" | "|x|"      | "ẍ"
  accented_x     | "X\u{303}" | "x"        | "x\u{303}"
  dragon         | "🐉"       | "🐉"       | "🐉"
  x              | "X"        | "x"        | "x"
  space          | " "        | " "        | ""
  no_break_space | "\u{a0}"   | " "        | ""
}

test "spelling agrees with replacing each sound by its number, the longest first" (
  keys: List<Key>,
) {
  var model = keys.map(key => key.plain).join("")
  for letter in [3, 0, 1, 2, 4, 5] { model = model.replace(sounds[letter], "{letter}") }
  model = model.replace("|", "")
  spelling = spell(keys.map(key => key.typed).join(""), sounds)
  numbers = spelling.words.map(word => word.letters.map(letter => "{letter}").join(""))
  expect numbers == model.replace("🐉", "").replace("x", "").words().list().map(word => "{word}")
  expect spelling.missing
    == Set.of(keys.map(key => "{key.listed}").filter(text => not text.is_empty())).keys()
}

test "any character that's left out is listed once and whole, however it's typed" {
  accents = each("", "\u{301}", "\u{323}\u{308}", "\u{5b8}")
  for code in 0xc0..0x3100 {
    if not unicode.is_letter(Char(code)) { continue }
    typed = "{Char(code)}{accents}"
    if unicode.grapheme_count("1{typed}2") != 3 { continue }
    expect spell("1{typed}2 {unicode.nfd(typed)} {unicode.lower(typed)}", ["1", "2", "12"]).missing
      == [unicode.nfc(unicode.lower(typed))]
  }
}

test "of a character that's partly written, only the rest is listed" {
  expect spell("कि खि", ["क"]).missing == ["ि", "खि"]
}

test "any text can be spelled with any sounds" (sentence: Text, any_sounds: List<Sound>) {
  expect spell(sentence, any_sounds).words.all(word => sentence.contains(word.text))
}

test "a dropped sound still counts as a sound, for its length and for its accents" {
  script = inventory_of(sounds).reformed([drop("th", ["e"]), drop("ñ", ["n", "h"])])
  spelling = spell_in(script, "Thñ tḧ ţ?")
  expect spelling.words.map(word => word.letters.map(at => script.letters[at].sound).join("-"))
    == ["e-n-h", "t-h", "t"]
  expect spelling.missing == ["?"]
}

test "a stand-in is spelled like a sentence, but only with the other letters" {
  script = inventory_of(sounds).reformed([drop("e", ["n"])])
  expect stand_in_from(" Thñ ", "n", script) == ["th", "ñ"]
  expect stand_in_from("t h", "n", script) == ["t", "h"]
  expect stand_in_from("th", "th", script) == ["t", "h"]
    and stand_in_from("ñ", "ñ", script) == ["n"]
  expect stand_in_from("te", "n", script) fails Obstacle.no_other_letter("e")
  expect stand_in_from("\u{301}", "n", script) fails Obstacle.no_stand_in
}
