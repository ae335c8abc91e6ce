// Spells a sentence in an alphabet, and sets its glyphs side by side.
import unicode
import ../rules/letters { Letter }
import ../rules/school { School }
import ./frames { Frame, square }
import ./glyphs { Glyph }

// `letters` are positions in the alphabet, which are the same in every script of a family.
pub data Word { text: Text, letters: List<Size> }

// `missing` has the characters that were left out, because no letter stands for them.
pub data Spelling { words: List<Word> = [], missing: List<Text> = [] }

// Capitals make no difference to a sound, and nor does the way that an accent was typed.
pub fn normalized(text: Str) -> Text { unicode.nfc(unicode.lower(unicode.trim(text))) }

pub fn spell(sentence: Str, sounds: [Text]) -> Spelling {
  var spelling = Spelling {}
  for word in unicode.words(sentence) {
    letters =
      spell_word(without_spare_accents(normalized(word), sounds), sounds, edit spelling.missing)
    if not letters.is_empty() { spelling.words.push(Word { text: word, letters }) }
  }

  spelling
}

// Takes off each accent that no sound has on that character.
fn without_spare_accents(word: Str, sounds: [Text]) -> Text {
  var kept = "", cluster = ""
  for character in unicode.nfd(word).chars {
    if character is not '\u{300}'..='\u{36f}' {
      cluster.clear()
    } else if not sounds.any(
      it => it == "{character}" or unicode.nfd(it).contains("{cluster}{character}")
    ) {
      continue
    }

    kept.push_char(character)
    cluster.push_char(character)
  }

  unicode.nfc(kept)
}

fn spell_word(word: Str, sounds: [Text], edit missing: List<Text>) -> List<Size> {
  var letters = List<Size>(), next = 0
  for (at, character) in unicode.char_indices(word) {
    if at < next { continue }
    if longest_sound(word[at..], sounds) is some(letter) {
      letters.push(letter)
      next = at + sounds[letter].size
    } else if longest_sound(unicode.nfd("{character}"), sounds) is some(unaccented) {
      letters.push(unaccented)
    } else if not missing.has("{character}") {
      missing.push("{character}")
    }
  }

  letters
}

fn longest_sound(text: Str, sounds: [Text]) -> Size? {
  positions = List.filled_by(sounds.size, i => Size(i))
  positions.filter(i => text.starts_with(sounds[i])).max_by(i => sounds[i].size)
}

pub const word_space = 400

// A glyph, and how far to the right its square is moved.
pub data Placed { sound: Text, glyph: Glyph, x: Int }
pub data WrittenWord { letters: List<Placed> = [], width: Int = 0 }

pub fn is_leftward(school: School?) -> Bool { school?.habit == :leftward }

pub fn write(word: Word, alphabet: [Letter], school: School?) -> WrittenWord {
  from_left = if is_leftward(school) { word.letters.reversed() } else { word.letters }
  var written = WrittenWord {}
  for index in from_left {
    glyph = Glyph(alphabet[index], school)
    x = written.width - glyph.left
    written.width += glyph.right - glyph.left
    written.letters.push(Placed { sound: alphabet[index].sound, glyph, x })
  }

  written
}

// Lists each letter that a sentence uses, once.
pub fn letters_in(words: [Word]) -> List<Size> {
  Set.of(words.flat_map(word => word.letters)).keys()
}

// Every line has room for all of a sentence's letters, so words stand level wherever they wrap.
pub fn line_frame(letters: [Size], alphabet: [Letter], school: School?) -> Frame {
  square.holding_all(letters.map(index => Glyph(alphabet[index], school)))
}

// Returns the room that a word takes on a line.
pub fn WrittenWord.frame_on(self, line: Frame) -> Frame {
  claim every letter in @letters { result.holds(letter.glyph, letter.x) }
  claim if every letter in @letters { line.holds(letter.glyph, 0) } {
    result.top == line.top and result.bottom == line.bottom
  }

  var frame = Frame { ..line, left: 0, right: @width }
  for letter in @letters { frame = frame.holding(letter.glyph, x: letter.x) }
  frame
}
