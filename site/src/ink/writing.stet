// Sets a word's glyphs side by side, and words on a line.
import ../rules/letters { Letter }
import ../rules/school { School }
import ./frames { Frame, square }
import ./glyphs { Glyph }
import ./spelling { Word }

pub const word_space = 400

// A glyph, and how far to the right its square is moved.
pub data Placed { sound: Text, glyph: Glyph, x: Int }
pub data WrittenWord { letters: List<Placed> = [], width: Int = 0 }

pub fn is_leftward(school: School?) -> Bool { school?.habit == :leftward }

pub fn write(word: Word, alphabet: [Letter], school: School?) -> WrittenWord {
  from_left = if is_leftward(school) { word.letters.reversed() } else { word.letters }
  var written = WrittenWord {}
  for index in from_left {
    glyph = Glyph(alphabet[index], school)
    x = written.width - glyph.left
    written.width += glyph.right - glyph.left
    written.letters.push(Placed { sound: alphabet[index].sound, glyph, x })
  }

  written
}

// Lists each letter that a sentence uses, once.
pub fn letters_in(words: [Word]) -> List<Size> {
  Set.of(words.flat_map(word => word.letters)).keys()
}

// Every line has room for all of a sentence's letters, so words stand level wherever they wrap.
pub fn line_frame(letters: [Size], alphabet: [Letter], school: School?) -> Frame {
  square.holding_all(letters.map(index => Glyph(alphabet[index], school)))
}

// Returns the room that a word takes on a line.
pub fn WrittenWord.frame_on(self, line: Frame) -> Frame {
  claim every letter in @letters { result.holds(letter.glyph, letter.x) }
  claim if every letter in @letters { line.holds(letter.glyph, 0) } {
    result.top == line.top and result.bottom == line.bottom
  }

  var frame = Frame { ..line, left: 0, right: @width }
  for letter in @letters { frame = frame.holding(letter.glyph, x: letter.x) }
  frame
}
