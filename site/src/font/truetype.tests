import unicode
import ../ink/spelling { sound_from, spell, spell_in }
import ../rules/ancestor { Sound, latin_sounds, max_letters }
import ../rules/example { example_family, example_ids }
import ../rules/letters { Sign }
import ../rules/likeness { Shape }
import ../rules/reforms { Inventory, StandIn, drop, inventory_of }
import ../rules/scripts { Scripts }
import ../rules/strokes { Stroke, sketch }
import ./reader { CharacterTable, is_plainly_drawn, table_in, written_by }

// Makes a font of a script that has dropped nothing.
fn font_with(alphabet: [Letter], school: School?) -> List<u8> {
  font_file("Skarn", inventory_of(alphabet.map(letter => Sound(letter.sound))), alphabet, school)
}

fn font_of(sounds: [Str]) -> List<u8> {
  school = School { tool: :knife, habit: :plain, haste: 0, generations: 1, seed: 0 }
  font_with(sounds.map(sound => Letter { sound, shape: Shape(sketch("30 36")) }), school)
}

test "the checksum and the fixed tables' sizes are as the specification says" {
  font = if each(true, false) { font_of(["a", "th"]) } else { font_of([]) }
  expect sfnt.checksum(font) == 0xb1b0_afba
  expect ["head", "hhea", "maxp", "OS/2", "post"].map(tag => Int(table_in(font, tag).size))
    == [54, 36, 32, 96, 32]
}

test "a knife's cut stands on the baseline, worked out by hand" {
  font = font_of(["i"])
  header = words([1, 71, -22, 129, 622, 7, 0]) + List.filled(8, u8(1))
  moves = words([108, 21, 0, -21, -16, -21, 0, 21, 622, -202, -240, -202, 0, 202, 240, 202])
  expect table_in(font, "glyf") == header + moves + zero_words(1)
  expect table_in(font, "loca") == longs([0, 0, 0, 56])
  expect table_in(font, "hmtx") == words([400, 0, 400, 0, 200, 71])
}

test "a capital shares its letter's glyph, and a longer sound is a ligature" {
  font = font_of(["t", "th"])
  for (character, glyph) in [(0x74, 2), (0x54, 2), (0x68, 4), (0x20, 1)] {
    expect table_in(font, "cmap").contains(longs([character, character, glyph]))
  }

  expect table_in(font, "GSUB").ends_with(words([1, 1, 2, 1, 4, 3, 2, 4]))
}

test "a capital I is the letter i, even if a dotless one comes first" {
  expect table_in(font_of(["ı", "i"]), "cmap").contains(longs([0x49, 0x49, 3]))
}

test "whichever two letters share a capital, the font and the page write it with the same one" {
  cased = Set.of(unicode.case_pairs() + [0x131]).keys().map(code => Char(code))
  for small in cased.filter(it => sound_from("{it}") == "{it}") {
    capital = unicode.upper_char(small)
    usual = sound_from("{capital}") else panic("one character is a sound")
    if usual == "{small}" { continue }
    sounds: List<Sound> = [Sound("{small}"), usual]
    glyph = first_letter + spell("{capital}", sounds).words[0].letters[0]
    font = font_of(sounds.map(sound => sound[..]))
    expect table_in(font, "cmap").contains(longs([Int(capital), Int(capital), glyph]))
  }
}

// Gives each sound a stroke that's unlike the others'.
fn alphabet_of(sounds: [Sound]) -> List<Letter> {
  List.filled_by(sounds.size, i => {
    Letter { sound: sounds[i], shape: Shape(sketch("00 {i % 7}{i / 7} 36")) }
  })
}

// Returns the sounds that the page writes for a word, as in "b-ea-d".
fn written_by_page(word: Str, sounds: [Sound]) -> Text {
  spell(word, sounds).words.flat_map(it => it.letters).map(letter => sounds[letter]).join("-")
}

// Expects that the page writes each word as given, and that a font of these sounds does too.
fn expect_written(sounds: [Sound], cases: [(Text, Text)]) {
  alphabet = alphabet_of(sounds)
  font = font_with(alphabet, none)
  for (word, letters) in cases {
    expect written_by_page(word, sounds) == letters
    for characters in CharacterTable.all {
      expect written_by(font, characters, word, alphabet, none) == letters
    }
  }
}

test "each font of the example gives each character its own letter, by either table" {
  scripts = Scripts(example_family())
  for id in example_ids {
    (alphabet, school) = (scripts.alphabet(id), scripts.family.school_of(id))
    font = font_file("Skarn", scripts.inventory(id), alphabet, school)
    for characters in CharacterTable.all {
      expect written_by(font, characters, "abc", alphabet, school) == "a-b-c"
      expect written_by(font, characters, "Númenor", alphabet, school) == "n-u-m-e-n-o-r"
      expect written_by(font, characters, "Éowyn", alphabet, school) == "e-o-w-y-n"
      expect written_by(font, characters, "Zebra!", alphabet, school) == "z-e-b-r-a-?"
    }
  }
}

test "a font takes the longest sound, whichever comes first in the alphabet" {
  longer: List<Sound> = if each(true, false) { ["sc", "sch"] } else { ["sch", "sc"] }
  expect_written(latin_sounds + longer, [("schism", "sch-i-s-m"), ("scar", "sc-a-r")])
}

test "a diaeresis splits a sound in a font as on the page, and other accents don't" {
  expect_written(latin_sounds + ["ea", "ae"], [
    ("Fëanor", "f-e-a-n-o-r"),
    ("EÄRENDIL", "e-a-r-e-n-d-i-l"),
    ("aë", "a-e"),
    ("aé", "ae"),
    ("áe", "ae"),
    ("bead", "b-ea-d"),
  ])

  expect_written(latin_sounds + ["ea", "ae", "ë"], [("Fëanor", "f-ë-a-n-o-r")])
}

test "an accent that only a longer sound has counts just where that sound fits" {
  expect_written(latin_sounds + ["sc", "sch", "án"], [
    ("schism", "sch-i-s-m"), ("scar", "sc-a-r"), ("tán", "t-án"), ("tan", "t-a-n"), ("tá", "t-a"),
  ])
}

test "İ is an i and a dot in a font too, if some sound has that dot" {
  expect_written(["i", "n", "in"], [("İn", "in")])
  expect_written(["i", "n", "in", "i\u{307}"], [("İn", "i\u{307}-n"), ("In", "in")])
  expect_written(["i", "n", "i\u{307}n"], [("İn", "i\u{307}n"), ("in", "i-n")])
  expect_written(["i", "\u{307}"], [("İ", "i-\u{307}")])
}

// Expects that a font has the page's letters for each of these words that the page can write whole.
fn expect_same_as_page(typed_sounds: [Text], typed_words: [Text]) {
  sounds = Set.of(typed_sounds.filter_map(typed => sound_from(typed))).keys()
  whole_words = typed_words.filter(word => spell(word, sounds).missing.is_empty())
  expect_written(sounds, whole_words.map(word => (word, written_by_page(word, sounds))))
}

// Returns a template's words, with an accented letter for each A and its plain letter for each P.
fn filled(template: Str, accented: Char) -> List<Text> {
  plain = unicode.lower(unicode.nfd("{accented}").first_chars(1))
  template.words().list().map(word => word.replace("A", "{accented}").replace("P", plain))
}

test "a font treats each accented Latin letter as the page does, whichever sounds have it" {
  set_time_limit(120s)
  template = each(
    "q P",
    "q A",
    "q P A",
    "q P qP Pq",
    "q qP Pq",
    "q P A qP Pq",
    "q P qP Aq",
    "q P qA Pq",
    "q A qAq AA",
  )
  for code in 0xc0..=0x17f {
    expect_same_as_page(
      filled(template, Char(code)),
      filled("A qA Aq qAq AA AP PA qP Pq", Char(code)),
    )
  }
}

// There are few enough of these that sounds overlap. The small form of İ is an i and then a dot.
const keys: List<Text> = ["a", "e", "i", "E", "I", "á", "é", "ë", "Ë", "ä", "İ", "ı", "\u{307}"]

type Key = Int where 0 <= it < keys.size
type Keys = List<Key> where 1 <= it.size <= 3
type SoundKeys = List<Keys> where it.size <= 20

test "a font writes any Latin word as the page does, with any sounds" (
  sound_keys: SoundKeys,
  word_keys: List<Key>,
  has_plain_vowels: Bool,
) {
  sounds = sound_keys.map(sound => sound.map(key => keys[key]).join(""))
  word = word_keys.map(key => keys[key]).join("")

  // Words that are made of the sounds are likelier to need a ligature.
  typed_words =
    [word] + sounds.flat_map(sound => sounds.map(next => "{sound}{next}{word.first_chars(1)}"))
  expect_same_as_page(
    sounds + if has_plain_vowels { keys[..3] } else { [] },
    typed_words
      .map(it => it.replace("i\u{307}", "İ").replace("\u{307}", ""))
      .filter(it => not it.is_empty()),
  )
}

fn font_for(script: Inventory) -> (List<u8>, List<Letter>) {
  alphabet = alphabet_of(script.letters.map(letter => letter.sound))
  (font_file("Skarn", script, alphabet, none), alphabet)
}

test "a font writes stand-ins as the page does, whichever sounds are dropped" (
  sound_keys: SoundKeys,
  drops: List<(u8, Keys)>,
  word_keys: List<Key>,
) {
  typed = keys[..3] + sound_keys.map(sound => sound.map(key => keys[key]).join(""))
  sounds = Set.of(typed.filter_map(it => sound_from(it))).keys()
  script = inventory_of(sounds).reformed(drops.map(((pick, picks)) => {
    drop(sounds[pick % sounds.size], StandIn(picks.map(it => sounds[it % sounds.size])))
  }))

  (font, alphabet) = font_for(script)
  extra = word_keys.map(key => keys[key]).join("")
  for joined in [extra]
      + typed.flat_map(first => typed.map(next => "{first}{next}{extra.first_chars(1)}")) {
    word = joined.replace("i\u{307}", "İ").replace("\u{307}", "")
    spelling = spell_in(script, word)
    if not spelling.missing.is_empty() { continue }
    letters = spelling.words.flat_map(it => it.letters).map(at => alphabet[at].sound)
    expect written_by(font, :format_4, word, alphabet, none) == letters.join("-")
  }
}

test "with ligatures off, a dropped letter is still drawn as its whole stand-in" {
  (font, alphabet) = font_for(inventory_of(["k", "s", "x"]).reformed([drop("x", ["k", "s"])]))
  (k, s) = (FontGlyph(Glyph(alphabet[0], none)), FontGlyph(Glyph(alphabet[1], none)))
  expect is_plainly_drawn(font, 'X', FontGlyph {
    advance: k.advance + s.advance,
    points: k.points + s.points.map(((x, y)) => (x + k.advance, y)),
    contour_ends: k.contour_ends + s.contour_ends.map(end => end + k.points.size),
  })
}

fn signed_word(font: [u8], tag: Str, at: Size) -> Int {
  Int(i16.wrap(table_in(font, tag).be16(at) else panic("the table is too short")))
}

// Returns one of a font's names. The first is the one in menus, and the sixth is its PostScript
// name.
fn name_in(font: [u8], number: Size) -> [u8] {
  record = 6 + 12 * (number - 1)
  start = signed_word(font, "name", 4) + signed_word(font, "name", record + 10)
  table_in(font, "name")[start..start + signed_word(font, "name", record + 8)]
}

fn font_named(name: Str) -> List<u8> { font_file(name, Inventory.empty(), [], none) }

test "scripts whose names aren't in Latin letters can be installed side by side" {
  expect name_in(font_named("Эльф"), 6) != name_in(font_named("Гном"), 6)
}

test "any name gives a valid PostScript name of its own" (name: Text, extra: Char, repeats: u8) {
  long = name.repeat(repeats)
  first = name_in(font_named(long), 6).list()
  second = name_in(font_named("{long}{extra}"), 6).list()
  expect first != second and first.size <= 2 * 63
  expect first.all(byte => byte is 0 | '-' | 'a'..='z' | 'A'..='Z' | '0'..='9')
}

// A family's file may have been edited by hand.
test "a script with a very long name still has a font" {
  expect name_in(font_named("Aru".repeat(9000)), 1).starts_with(utf16("AruAru"))
}

// A letter only gains a mark when an earlier one has the same marks, so unless letters are dropped,
// the nth has fewer than n.
type Marks = List<Sign> where it.size < max_letters

test "a font can hold the most marks that a letter can have" {
  marks = List.filled(max_letters - 1, Sign.bar)
  font = font_with([Letter { sound: "a", shape: Shape(sketch("30 36")), marks }], none)
  (left, right) = (signed_word(font, "head", 36), signed_word(font, "head", 40))
  expect 0 < left and 10_000 < right < signed_word(font, "hhea", 10)
}

test "a font can hold a stand-in whose letters have dozens of marks" {
  alphabet = [
    Letter { sound: "a", shape: Shape(sketch("30 36")), marks: List.filled(80, Sign.bar) },
  ]
  script = inventory_of(["a", "b"]).reformed([drop("b", ["a", "a", "a"])])
  font = font_file("Skarn", script, alphabet, none)
  expect written_by(font, :format_4, "b", alphabet, none) == "a-a-a"
  expect 10_000 < signed_word(font, "head", 40) < signed_word(font, "hhea", 10)
}

test "a font's lines have room for all its ink, by each of its three sets of metrics" (
  drawn: List<(Stroke, Marks)>,
  school: School?,
) {
  alphabet = List.filled_by(min(drawn.size, max_letters), i => {
    Letter { sound: "{i}", shape: Shape([drawn[i].0]), marks: drawn[i].1 }
  })

  font = font_with(alphabet, school)
  (lowest, highest) = (signed_word(font, "head", 38), signed_word(font, "head", 42))
  expect signed_word(font, "hhea", 4) > highest and signed_word(font, "hhea", 6) < lowest
  expect signed_word(font, "OS/2", 68) > highest and signed_word(font, "OS/2", 70) < lowest
  expect signed_word(font, "OS/2", 74) > highest and -signed_word(font, "OS/2", 76) < lowest
}

expect utf16("é🐉") == words([0xe9, 0xd83d, 0xdc09])
