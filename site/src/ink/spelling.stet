// Spells a sentence with an alphabet's sounds.
import unicode

// `letters` are positions in the alphabet, which are the same in every script of a family.
pub data Word { text: Text, letters: List<Size> }

// `missing` has the characters that were left out, because no letter stands for them.
pub data Spelling { words: List<Word> = [], missing: List<Text> = [] }

// Capitals make no difference to a sound, and nor does the way that an accent was typed.
pub fn normalized(text: Str) -> Text { unicode.nfc(unicode.lower(unicode.trim(text))) }

pub fn spell(sentence: Str, sounds: [Text]) -> Spelling {
  var spelling = Spelling {}
  for word in unicode.words(sentence) {
    letters =
      spell_word(without_spare_accents(normalized(word), sounds), sounds, edit spelling.missing)
    if not letters.is_empty() { spelling.words.push(Word { text: word, letters }) }
  }

  spelling
}

// Takes off each accent that no sound has on that character.
fn without_spare_accents(word: Str, sounds: [Text]) -> Text {
  var kept = "", cluster = ""
  for character in unicode.nfd(word).chars {
    if character is not '\u{300}'..='\u{36f}' {
      cluster.clear()
    } else if not sounds.any(
      it => it == "{character}" or unicode.nfd(it).contains("{cluster}{character}")
    ) {
      continue
    }

    kept.push_char(character)
    cluster.push_char(character)
  }

  unicode.nfc(kept)
}

fn spell_word(word: Str, sounds: [Text], edit missing: List<Text>) -> List<Size> {
  var letters = List<Size>(), next = 0
  for (at, character) in unicode.char_indices(word) {
    if at < next { continue }
    if longest_sound(word[at..], sounds) is some(letter) {
      letters.push(letter)
      next = at + sounds[letter].size
    } else if longest_sound(unicode.nfd("{character}"), sounds) is some(unaccented) {
      letters.push(unaccented)
    } else if not missing.has("{character}") {
      missing.push("{character}")
    }
  }

  letters
}

fn longest_sound(text: Str, sounds: [Text]) -> Size? {
  positions = List.filled_by(sounds.size, i => Size(i))
  positions.filter(i => text.starts_with(sounds[i])).max_by(i => sounds[i].size)
}
