// Works out which glyphs a font needs, to write what's typed with the letters that the page would.
// What a character counts as is always asked of the page's own spelling.
import unicode
import ../ink/spelling { runs_of, spell }
import ../rules/ancestor { Sound }
import ./characters { Ligature, Split }

// Glyph 0 is for characters that the font lacks, and glyph 1 is the space.
pub const first_letter = 2

// `looks` has the sound that each glyph looks like, from `first_letter` on. After the sounds' own
// glyphs come doubles, which differ from them in the ligatures that they join. One with no sound is
// blank.
pub data Typing {
  looks: List<Size?>,
  glyph_of: Map<Char, Int> = Map(),
  splits: List<Split> = [],
  ligatures: List<Ligature> = [],
}

pub fn Typing.new(sounds: [Sound]) -> Typing {
  var typing = Typing { looks: List.filled_by(sounds.size, i => some(Size(i))) }
  parts = typing.add_ligatures(sounds)
  typing.glyph_of[' '] = 1
  for typed in characters_to_type(sounds) {
    [run] = runs_of("{typed}", sounds) else continue
    var glyphs = List<Int>()
    for character in run.text.chars {
      if not run.stands_alone and parts.get(character) is some(part) {
        glyphs.push(part)
      } else if letter_for(character, sounds) is some(letter) {
        glyphs.push(typing.lone_glyph(letter))
      }
    }

    if glyphs.size > 1 {
      // İ is an i and a dot, if some sound has that dot.
      glyph = typing.add_double(letter_for(typed, sounds))
      typing.glyph_of[typed] = glyph
      typing.splits.push(Split { glyph, parts: glyphs })
    } else if glyphs is [glyph] {
      typing.glyph_of[typed] = glyph
    }
  }

  typing
}

// These are the accented Latin letters, and the sounds' own characters with their capitals.
fn characters_to_type(sounds: [Sound]) -> Set<Char> {
  var characters = Set<Char>()
  for code in 0xc0..=0x17f { characters.add(Char(code)) }
  for sound in sounds {
    for character in sound.chars {
      characters.add(character)
      characters.add(unicode.upper_char(character))
    }
  }

  characters
}

fn letter_for(character: Char, sounds: [Sound]) -> Size? {
  spell("{character}", sounds).words.first().map(word => word.letters[0])
}

// Returns the glyph of each character that's part of a longer sound.
fn Typing.add_ligatures(edit self, sounds: [Sound]) -> Map<Char, Int> {
  var glyph_of_part = Map<Char, Int>()
  for i, sound in sounds {
    if sound.char_count() == 1 { continue }
    var parts = List<Int>()
    for character in sound.chars {
      // A part that isn't a sound by itself still needs a glyph, for the ligature to replace.
      part = glyph_of_part.get(character)
        else sounds.find_where(it => it == "{character}").map(letter => first_letter + letter)
        else @add_double(letter_for(character, sounds))
      glyph_of_part[character] = part
      parts.push(part)
    }

    @ligatures.push(Ligature { parts, glyph: first_letter + i })
  }

  glyph_of_part
}

// Returns a glyph that looks like this letter, and joins no ligature.
fn Typing.lone_glyph(edit self, letter: Size) -> Int {
  own = first_letter + letter
  if @ligatures.any(ligature => ligature.parts.has(own)) { @add_double(letter) } else { own }
}

fn Typing.add_double(edit self, letter: Size?) -> Int {
  @looks.push(letter)
  first_letter + @looks.size - 1
}
