// Spells a sentence with an alphabet's sounds. The file follows the steps: each word is parted into
// runs, each run is cut into pieces, and the pieces' letters are gathered into words. Last, a
// script puts in its stand-ins.
import unicode
import ../rules/ancestor { Sound }
import ../rules/reforms { Inventory, Obstacle, StandIn }

// `letters` are positions in the alphabet that the word was spelled with.
pub data Word { text: Text, letters: List<Size> }

// `missing` has the characters that were left out, because no letter stands for them. They're in
// lower case, with the accents that were typed.
pub data Spelling { words: List<Word> = [], missing: List<Text> = [] }

// Step 1. A word loses its capitals and its spare accents, and is parted into runs.

// A stretch of a word, without its capitals and spare accents. No sound reaches beyond it.
pub type Run {
  pub readonly text: Text = "",
  pub readonly stands_alone: Bool,
  characters: List<Character> = [],
}

// A character with all the accents that were typed on it, and where it starts in its run's text.
data Character { start: Size, typed: Text }

// A character whose diaeresis is spare is a run by itself.
pub fn runs_of(typed: Str, sounds: [Sound]) -> List<Run> {
  var runs = List<Run>()
  for character in unicode.graphemes(normalized(typed)) {
    text = without_spare_accents(character, sounds)
    stands_alone = has_diaeresis(character) and not has_diaeresis(text)
    if stands_alone or runs.last()?.stands_alone != false { runs.push(Run { stands_alone }) }
    edit run = runs[runs.size - 1]
    run.characters.push(Character { start: run.text.size, typed: character })
    run.text.add(text)
  }

  runs
}

// Capitals make no difference to a sound, and nor does the way that an accent was typed. Left to
// itself, `lower` would turn a Σ that ends a word into another letter, ς.
fn normalized(text: Str) -> Text {
  unicode.nfc(unicode.lower(unicode.trim(text).replace("Σ", "σ")))
}

// Takes off each of a character's accents that no sound has on it. A character may have several
// parts, as a flag or a syllable does, and an accent belongs to the part that it follows.
fn without_spare_accents(character: Str, sounds: [Sound]) -> Text {
  var kept = "", current_part = ""
  for code in unicode.nfd(character).chars {
    if code is not '\u{300}'..='\u{36f}' {
      current_part.clear()
    } else if not sounds.any(
      it => it == "{code}" or unicode.nfd(it).contains("{current_part}{code}")
    ) {
      continue
    }

    kept.push_char(code)
    current_part.push_char(code)
  }

  unicode.nfc(kept)
}

fn has_diaeresis(text: Str) -> Bool { unicode.nfd(text).contains("\u{308}") }

// Step 2. A run is cut into pieces, by taking the longest sound that fits each time.

// Some bytes of a run, and the letter that stands for them, if there is one.
data Piece { start: Size, text: Text, letter: Size? }

fn cut_up(run: Str, sounds: [Sound]) -> List<Piece> {
  claim are_pieces_of(result, run, sounds)
  claim never panics
  claim terminates

  var pieces = List<Piece>(), start: Size = 0
  while start < run.size {
    // The pieces so far are those of the run as far as `start`.
    invariant start <= run.size
      and are_end_to_end(pieces, start)
      and every piece in pieces { piece.is_rightly_cut(run, sounds) }

    piece = piece_at(run, start, sounds)
    start += piece.text.size
    pieces.push(piece)
  }

  pieces
}

fn piece_at(run: Str, start: Size, sounds: [Sound]) -> Piece {
  require start < run.size
  claim result.start == start and result.is_rightly_cut(run, sounds)

  rest = run[start..]
  if longest_sound(rest, sounds) is some(letter) {
    return Piece { start, text: sounds[letter], letter }
  }

  character = rest.first_chars(1)
  Piece { start, text: character, letter: longest_sound(unicode.nfd(character), sounds) }
}

fn longest_sound(text: Str, sounds: [Sound]) -> Size? {
  claim is_longest(result, text, sounds)

  positions = List.filled_by(sounds.size, i => Size(i))
  positions.filter(i => text.starts_with(sounds[i])).max_by(i => sounds[i].size)
}

// No part of the run is skipped, or used twice.
spec fn are_pieces_of(pieces: [Piece], run: Str, sounds: [Sound]) -> Bool {
  are_end_to_end(pieces, run.size) and every piece in pieces { piece.is_rightly_cut(run, sounds) }
}

spec fn are_end_to_end(pieces: [Piece], size: Int) -> Bool {
  (pieces.first()?.start else size) == 0 and every i, piece in pieces {
    piece.start + piece.text.size == (pieces.get(i + 1)?.start else size)
  }
}

// A piece is the longest sound that fits there. If none does, it's one character, which has the
// letter of its unaccented form if there is one.
spec fn Piece.is_rightly_cut(self, run: Str, sounds: [Sound]) -> Bool {
  if @start > run.size { return false }
  rest = run.bytes[@start..]
  rest.starts_with(@text)
    and if any sound in sounds { rest.starts_with(sound) } {
      @letter is some(letter) and is_longest(@letter, rest, sounds) and @text == sounds[letter]
    } else {
      @text.char_count() == 1 and is_longest(@letter, unicode.nfd(@text), sounds)
    }
}

// Whether `letter` has the longest sound that `text` begins with. It's none if there's no such
// sound.
spec fn is_longest(letter: Size?, text: [u8], sounds: [Sound]) -> Bool {
  found = letter else return every sound in sounds { not text.starts_with(sound) }
  found < sounds.size and text.starts_with(sounds[found]) and every sound in sounds {
    if text.starts_with(sound) { sound.size <= sounds[found].size }
  }
}

// Step 3. The pieces that have letters are written, and the others are listed as left out.

// What becomes of one word that was typed.
data Reading { word: Word, left_out: List<Text> = [] }

pub fn spell(sentence: Str, sounds: [Sound]) -> Spelling {
  spec expected = unicode.words(sentence).map(typed => read_word(typed, sounds))

  // Every word is written, in order, unless none of it can be.
  claim result.words == expected.map(it => it.word).filter(word => not word.letters.is_empty())
  claim every word in result.words {
    every letter in word.letters { letter < sounds.size }
  }

  // Whatever is left out is listed once, and nothing else is.
  claim every text: Text {
    result.missing.has(text) == expected.flat_map(it => it.left_out).has(text)
  }

  claim every i, text in result.missing { not result.missing[..i].has(text) }

  readings = unicode.words(sentence).map(typed => read_word(typed, sounds))
  Spelling {
    words: readings.map(it => it.word).filter(word => not word.letters.is_empty()),
    missing: without_repeats(readings.flat_map(it => it.left_out)),
  }
}

fn read_word(typed: Str, sounds: [Sound]) -> Reading {
  spec runs = runs_of(typed, sounds)
  claim result.word.text == typed
  claim result.word.letters
    == runs.flat_map(run => cut_up(run.text, sounds).filter_map(it => it.letter))
  claim result.left_out == runs.flat_map(run => run.left_out(cut_up(run.text, sounds)))
  claim every letter in result.word.letters { letter < sounds.size }

  var reading = Reading { word: Word { text: typed, letters: [] } }
  for run in runs_of(typed, sounds) {
    pieces = cut_up(run.text, sounds)
    reading.word.letters.append(pieces.filter_map(it => it.letter))
    reading.left_out.append(run.left_out(pieces))
  }

  reading
}

// Names each of a run's pieces that has no letter by the character that was typed there. But if the
// start of that character is written, only the piece itself is named.
fn Run.left_out(self, pieces: [Piece]) -> List<Text> {
  spec expected = pieces.filter(piece => piece.letter is none)
  claim result.size == expected.size and every i, text in result {
    text == expected[i].text or any character in @characters { text == character.typed }
  }

  unwritten = pieces.filter(piece => piece.letter is none)
  unwritten.map(piece => {
    character = @characters.last_where(it => it.start <= piece.start)
      else panic("a run starts with a character")
    if unwritten.any(it => it.start == character.start) { character.typed } else { piece.text }
  })
}

fn without_repeats(texts: [Text]) -> List<Text> {
  claim every text: Text { result.has(text) == texts.has(text) }
  claim every i, text in result { not result[..i].has(text) }

  Set.of(texts).keys()
}

// Step 4. A script writes each sound with its own letter, or with its stand-in.

// A stand-in is only put in once the sounds have been found, so it never joins its neighbors.
pub fn spell_in(script: Inventory, sentence: Str) -> Spelling {
  spec heard = spell(sentence, script.sounds())
  claim result.missing == heard.missing and result.words.size == heard.words.size
  claim every i, word in result.words {
    word.text == heard.words[i].text
      and word.letters
        == heard.words[i].letters.flat_map(at => script.places_for(script.sounds()[at]))
  }

  claim every word in result.words {
    every letter in word.letters { letter < script.letters.size }
  }

  sounds = script.sounds()
  spelling = spell(sentence, sounds)
  words = spelling.words.map(word => {
    Word { text: word.text, letters: word.letters.flat_map(at => script.places_for(sounds[at])) }
  })

  Spelling { words, missing: spelling.missing }
}

// What's typed in a form is read by the same steps.

// Any kind of space ends a word, so a sound that had one could never be written.
pub fn sound_from(typed: Str) -> Sound? {
  [word] = unicode.words(typed) else return none
  Sound.of(normalized(word))
}

// Spells what's typed for a letter that's to be dropped, with a script's other letters.
pub fn stand_in_from(typed: Str, dropped: Sound, script: Inventory) -> StandIn {
  others = script.letters.map(letter => letter.sound).filter(sound => sound != dropped)
  spelling = spell(typed, others)
  if spelling.missing.first() is some(text) { fail Obstacle.no_other_letter(text) }
  if spelling.words.is_empty() { fail Obstacle.no_stand_in }
  letters = spelling.words.flat_map(word => word.letters)
  StandIn.of(letters.map(at => others[at])) else fail Obstacle.too_long(dropped)
}
