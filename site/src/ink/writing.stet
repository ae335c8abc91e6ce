// Sets a word's glyphs side by side, and words on a line.
import ../rules/letters { Letter }
import ../rules/school { School }
import ./frames { Frame, square }
import ./glyphs { Glyph }
import ./spelling { Word }

pub const word_space = 400

// A glyph, and how far to the right its square is moved.
pub data Placed { sound: Text, glyph: Glyph, x: Int }
pub data WrittenWord { letters: List<Placed> = [], width: Int = 0 }

pub fn is_leftward(school: School?) -> Bool { school?.habit == :leftward }

pub fn write(word: Word, alphabet: [Letter], school: School?) -> WrittenWord {
  // Each of the word's letters is inked, with its own marks, in the direction of writing.
  claim result.letters.size == word.letters.size and every i, placed in result.letters {
    index = word.letters[if school?.habit == :leftward { word.letters.size - 1 - i } else { i }]
    index < alphabet.size and identical(placed.glyph, Glyph(alphabet[index], school))
  }

  from_left = if is_leftward(school) { word.letters.reversed() } else { word.letters }
  var written = WrittenWord {}
  for index in from_left {
    glyph = Glyph(alphabet[index], school)
    x = written.width - glyph.left
    written.width += glyph.right - glyph.left
    written.letters.push(Placed { sound: alphabet[index].sound, glyph, x })
  }

  written
}

// Lists each letter that a sentence uses, once.
pub fn letters_in(words: [Word]) -> List<Size> {
  claim every word in words {
    every letter in word.letters { result.has(letter) }
  }

  Set.of(words.flat_map(word => word.letters)).keys()
}

// Every line has room for all of a sentence's letters, so words stand level wherever they wrap.
pub fn line_frame(letters: [Size], alphabet: [Letter], school: School?) -> Frame {
  claim every index in letters {
    index < alphabet.size and result.holds(Glyph(alphabet[index], school), 0)
  }

  square.holding_all(letters.map(index => Glyph(alphabet[index], school)))
}

// Returns the room that a word takes on a line.
pub fn WrittenWord.frame_on(self, line: Frame) -> Frame {
  claim every letter in @letters { result.holds(letter.glyph, letter.x) }
  claim if every letter in @letters { line.holds(letter.glyph, 0) } {
    result.top == line.top and result.bottom == line.bottom
  }

  var frame = Frame { ..line, left: 0, right: @width }
  for letter in @letters { frame = frame.holding(letter.glyph, x: letter.x) }
  frame
}

// Each word is framed by itself, to keep typing quick, and yet all of a sentence's words have the
// same top and bottom.
pub proof fn words_stand_level(words: [Word], at: Size, alphabet: [Letter], school: School?) {
  require at < words.size

  claim if line_frame(letters_in(words), alphabet, school) returns line {
    if write(words[at], alphabet, school).frame_on(line) returns frame {
      frame.top == line.top and frame.bottom == line.bottom
    }
  }
}
