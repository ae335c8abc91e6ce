// Spells a sentence with an alphabet's sounds.
import unicode
import ../rules/ancestor { Sound }
import ../rules/reforms { Inventory, Obstacle, StandIn }

// `letters` are positions in the alphabet that the word was spelled with.
pub data Word { text: Text, letters: List<Size> }

// `missing` has the characters that were left out, because no letter stands for them. They're in
// lower case, with the accents that were typed.
pub data Spelling { words: List<Word> = [], missing: List<Text> = [] }

// Capitals make no difference to a sound, and nor does the way that an accent was typed. Left to
// itself, `lower` would turn a Σ that ends a word into another letter, ς.
fn normalized(text: Str) -> Text {
  unicode.nfc(unicode.lower(unicode.trim(text).replace("Σ", "σ")))
}

// Any kind of space ends a word, so a sound that had one could never be written.
pub fn sound_from(typed: Str) -> Sound? {
  [word] = unicode.words(typed) else return none
  Sound.of(normalized(word))
}

// Spells what's typed for a letter that's to be dropped, with a script's other letters.
pub fn stand_in_from(typed: Str, dropped: Sound, script: Inventory) -> StandIn {
  others = script.letters.map(letter => letter.sound).filter(sound => sound != dropped)
  spelling = spell(typed, others)
  if spelling.missing.first() is some(text) { fail Obstacle.no_other_letter(text) }
  if spelling.words.is_empty() { fail Obstacle.no_stand_in }
  letters = spelling.words.flat_map(word => word.letters)
  StandIn.of(letters.map(at => others[at])) else fail Obstacle.too_long(dropped)
}

// Some bytes of a run, and the letter that stands for them, if there is one.
data Piece { start: Size, text: Text, letter: Size? }

// A stand-in is only put in once the sounds have been found, so it never joins its neighbors.
pub fn spell_in(script: Inventory, sentence: Str) -> Spelling {
  spec heard = spell(sentence, script.sounds())
  claim result.missing == heard.missing and result.words.size == heard.words.size
  claim every i, word in result.words {
    word.text == heard.words[i].text
      and word.letters
        == heard.words[i].letters.flat_map(at => script.places_for(script.sounds()[at]))
  }

  claim every word in result.words {
    every letter in word.letters { letter < script.letters.size }
  }

  sounds = script.sounds()
  spelling = spell(sentence, sounds)
  words = spelling.words.map(word => {
    Word { text: word.text, letters: word.letters.flat_map(at => script.places_for(sounds[at])) }
  })

  Spelling { words, missing: spelling.missing }
}

pub fn spell(sentence: Str, sounds: [Sound]) -> Spelling {
  spec typed = unicode.words(sentence)

  // Every word is written, in order, unless none of it can be.
  claim result.words
    == typed.map(word => spell_word(word, sounds)).filter(word => not word.letters.is_empty())
  claim every word in result.words {
    every letter in word.letters { letter < sounds.size }
  }

  // Whatever is left out is listed once, and nothing else is.
  claim every word in typed {
    every run in runs_of(word, sounds) {
      every text in run.left_out(sounds) { result.missing.has(text) }
    }
  }

  claim every text in result.missing {
    any word in typed {
      any run in runs_of(word, sounds) { run.left_out(sounds).has(text) }
    }
  }

  claim every i, text in result.missing { not result.missing[..i].has(text) }

  words = unicode.words(sentence)
  var missing = List<Text>()
  for word in words {
    for run in runs_of(word, sounds) {
      for text in run.left_out(sounds) {
        if not missing.has(text) { missing.push(text) }
      }
    }
  }

  Spelling {
    words: words.map(word => spell_word(word, sounds)).filter(word => not word.letters.is_empty()),
    missing,
  }
}

fn spell_word(typed: Str, sounds: [Sound]) -> Word {
  claim result.text == typed
    and result.letters == pieces_of(typed, sounds).filter_map(piece => piece.letter)
  claim every letter in result.letters { letter < sounds.size }

  Word { text: typed, letters: pieces_of(typed, sounds).filter_map(piece => piece.letter) }
}

fn pieces_of(typed: Str, sounds: [Sound]) -> List<Piece> {
  claim result == runs_of(typed, sounds).flat_map(run => cut_up(run.text, sounds))
  claim every piece in result {
    any run in runs_of(typed, sounds) { piece.is_rightly_cut(run.text, sounds) }
  }

  runs_of(typed, sounds).flat_map(run => cut_up(run.text, sounds))
}

// A stretch of a word, without its capitals and spare accents. No sound reaches beyond it.
pub type Run {
  pub readonly text: Text = "",
  pub readonly stands_alone: Bool,
  characters: List<Character> = [],
}

// A character with all the accents that were typed on it, and where it starts in its run's text.
data Character { start: Size, typed: Text }

// Names each piece that has no letter by the character that was typed there. But if the start of
// that character is written, only the piece itself is named.
fn Run.left_out(self, sounds: [Sound]) -> List<Text> {
  spec unwritten = cut_up(@text, sounds).filter(piece => piece.letter is none)
  claim result.size == unwritten.size and every i, text in result {
    text == unwritten[i].text or any character in @characters { text == character.typed }
  }

  pieces = cut_up(@text, sounds).filter(piece => piece.letter is none)
  pieces.map(piece => {
    character = @characters.last_where(it => it.start <= piece.start)
      else panic("a run starts with a character")
    if pieces.any(it => it.start == character.start) { character.typed } else { piece.text }
  })
}

// A character whose diaeresis is spare is a run by itself.
pub fn runs_of(typed: Str, sounds: [Sound]) -> List<Run> {
  var runs = List<Run>()
  for character in unicode.graphemes(normalized(typed)) {
    text = without_spare_accents(character, sounds)
    stands_alone = has_diaeresis(character) and not has_diaeresis(text)
    if stands_alone or runs.last()?.stands_alone != false { runs.push(Run { stands_alone }) }
    edit run = runs[runs.size - 1]
    run.characters.push(Character { start: run.text.size, typed: character })
    run.text.add(text)
  }

  runs
}

fn has_diaeresis(text: Str) -> Bool { unicode.nfd(text).contains("\u{308}") }

// Takes off each accent that no sound has on that character.
fn without_spare_accents(word: Str, sounds: [Sound]) -> Text {
  var kept = "", cluster = ""
  for character in unicode.nfd(word).chars {
    if character is not '\u{300}'..='\u{36f}' {
      cluster.clear()
    } else if not sounds.any(
      it => it == "{character}" or unicode.nfd(it).contains("{cluster}{character}")
    ) {
      continue
    }

    kept.push_char(character)
    cluster.push_char(character)
  }

  unicode.nfc(kept)
}

fn cut_up(word: Str, sounds: [Sound]) -> List<Piece> {
  claim are_pieces_of(result, word, sounds)
  claim never panics
  claim terminates

  var pieces = List<Piece>(), start: Size = 0
  while start < word.size {
    // The pieces so far are those of the word as far as `start`.
    invariant start <= word.size
      and are_end_to_end(pieces, start)
      and every piece in pieces { piece.is_rightly_cut(word, sounds) }

    piece = piece_at(word, start, sounds)
    start += piece.text.size
    pieces.push(piece)
  }

  pieces
}

// No part of the word is skipped, or used twice.
spec fn are_pieces_of(pieces: [Piece], word: Str, sounds: [Sound]) -> Bool {
  are_end_to_end(pieces, word.size) and every piece in pieces { piece.is_rightly_cut(word, sounds) }
}

spec fn are_end_to_end(pieces: [Piece], size: Int) -> Bool {
  (pieces.first()?.start else size) == 0 and every i, piece in pieces {
    piece.start + piece.text.size == (pieces.get(i + 1)?.start else size)
  }
}

// A piece is the longest sound that fits there. If none does, it's one character, which has the
// letter of its unaccented form if there is one.
spec fn Piece.is_rightly_cut(self, word: Str, sounds: [Sound]) -> Bool {
  if @start > word.size { return false }
  rest = word.bytes[@start..]
  rest.starts_with(@text)
    and if any sound in sounds { rest.starts_with(sound) } {
      @letter is some(letter) and is_longest(@letter, rest, sounds) and @text == sounds[letter]
    } else {
      @text.char_count() == 1 and is_longest(@letter, unicode.nfd(@text), sounds)
    }
}

// Whether `letter` has the longest sound that `text` begins with. It's none if there's no such
// sound.
spec fn is_longest(letter: Size?, text: [u8], sounds: [Sound]) -> Bool {
  found = letter else return every sound in sounds { not text.starts_with(sound) }
  found < sounds.size and text.starts_with(sounds[found]) and every sound in sounds {
    if text.starts_with(sound) { sound.size <= sounds[found].size }
  }
}

fn piece_at(word: Str, start: Size, sounds: [Sound]) -> Piece {
  require start < word.size
  claim result.start == start and result.is_rightly_cut(word, sounds)

  rest = word[start..]
  if longest_sound(rest, sounds) is some(letter) {
    return Piece { start, text: sounds[letter], letter }
  }

  character = rest.first_chars(1)
  Piece { start, text: character, letter: longest_sound(unicode.nfd(character), sounds) }
}

fn longest_sound(text: Str, sounds: [Sound]) -> Size? {
  claim is_longest(result, text, sounds)

  positions = List.filled_by(sounds.size, i => Size(i))
  positions.filter(i => text.starts_with(sounds[i])).max_by(i => sounds[i].size)
}
