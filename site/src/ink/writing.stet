// Spells a sentence in an alphabet, and sets its glyphs side by side.
import unicode
import ../rules/letters { Letter }
import ../rules/school { School }
import ./frames { Frame, square }
import ./glyphs { Glyph }

// `letters` are positions in the alphabet, which are the same in every script of a family.
pub data Word { text: Text, letters: List<Size> }

// `missing` has the characters that were left out, because no letter stands for them.
pub data Spelling { words: List<Word> = [], missing: List<Text> = [] }

// Capitals make no difference to a sound, and nor does the way that an accent was typed.
pub fn normalized(text: Str) -> Text { unicode.nfc(unicode.lower(unicode.trim(text))) }

pub fn spell(sentence: Str, sounds: [Text]) -> Spelling {
  var spelling = Spelling {}
  for word in unicode.words(sentence) {
    letters = spell_word(normalized(word), sounds, edit spelling.missing)
    if not letters.is_empty() { spelling.words.push(Word { text: word, letters }) }
  }

  spelling
}

fn spell_word(word: Str, sounds: [Text], edit missing: List<Text>) -> List<Size> {
  var letters = List<Size>(), next = 0
  for (at, character) in unicode.char_indices(word) {
    if at < next { continue }
    if longest_sound(word[at..], sounds) is some(letter) {
      letters.push(letter)
      next = at + sounds[letter].size
    } else if longest_sound(unicode.nfd("{character}"), sounds) is some(unaccented) {
      letters.push(unaccented)
    } else if not missing.has("{character}") {
      missing.push("{character}")
    }
  }

  letters
}

fn longest_sound(text: Str, sounds: [Text]) -> Size? {
  positions = List.filled_by(sounds.size, i => Size(i))
  positions.filter(i => text.starts_with(sounds[i])).max_by(i => sounds[i].size)
}

pub const word_space = 400

// A glyph, and how far to the right its square is moved.
pub data Placed { sound: Text, glyph: Glyph, x: Int }
pub data WrittenWord { letters: List<Placed> = [], width: Int = 0 }

pub fn is_leftward(school: School?) -> Bool { school?.habit == :leftward }

pub fn write(word: Word, alphabet: [Letter], school: School?) -> WrittenWord {
  from_left = if is_leftward(school) { word.letters.reversed() } else { word.letters }
  var written = WrittenWord {}
  for index in from_left {
    glyph = Glyph(alphabet[index], school)
    x = written.width - glyph.left
    written.width += glyph.right - glyph.left
    written.letters.push(Placed { sound: alphabet[index].sound, glyph, x })
  }

  written
}

// Returns a frame for each word of a sentence. They all have the same top and bottom, so that words
// stand level, and lines stay apart, wherever the sentence wraps.
pub fn frame_words(words: [WrittenWord]) -> List<Frame> {
  claim result.size == words.size and every i in 0..words.size {
    every letter in words[i].letters { result[i].holds(letter.glyph, letter.x) }
  }

  claim every frame in result {
    frame.top == result[0].top and frame.bottom == result[0].bottom
  }

  fitted = words.map(word => frame_word(word))
  top = fitted.map(frame => frame.top).min() else return []
  bottom = fitted.map(frame => frame.bottom).max() else return []
  fitted.map(frame => Frame { ..frame, top, bottom })
}

fn frame_word(word: WrittenWord) -> Frame {
  claim every letter in word.letters { result.holds(letter.glyph, letter.x) }

  var frame = Frame { ..square, right: word.width }
  for letter in word.letters { frame = frame.holding(letter.glyph, x: letter.x) }
  frame
}
