// Works out which glyphs a font needs, to write what's typed with the letters that the page would.
// What a character counts as is always asked of the page's own spelling.
import unicode
import ../ink/spelling { runs_of, spell }
import ../rules/ancestor { Sound }
import ../rules/reforms { Inventory }
import ./characters { Ligature, Split }

// Glyph 0 is for characters that the font lacks, and glyph 1 is the space.
pub const first_letter = 2

// `looks` has the letters that each glyph shows, from `first_letter` on. Each of the script's
// sounds has a glyph, in order, and after those come doubles, which differ from them in the
// ligatures that they join. One with no letters is blank.
pub data Typing {
  looks: List<List<Size>>,
  glyph_of: Map<Char, Int> = Map(),
  splits: List<Split> = [],
  ligatures: List<Ligature> = [],
}

pub fn Typing.new(script: Inventory) -> Typing {
  sounds = script.sounds()
  var typing = Typing { looks: sounds.map(sound => script.places_for(sound)) }
  parts = typing.add_ligatures(sounds)
  typing.glyph_of[' '] = 1
  for typed in characters_to_type(sounds) {
    [run] = runs_of("{typed}", sounds) else continue
    var glyphs = List<Int>()
    for character in run.text.chars {
      if not run.stands_alone and parts.get(character) is some(part) {
        glyphs.push(part)
      } else if sound_heard(character, sounds) is some(sound) {
        glyphs.push(typing.lone_glyph(sound))
      }
    }

    if glyphs.size > 1 {
      // İ is an i and a dot, if some sound has that dot.
      glyph = typing.add_double(sound_heard(typed, sounds))
      typing.glyph_of[typed] = glyph
      typing.splits.push(Split { glyph, parts: glyphs })
    } else if glyphs is [glyph] {
      typing.glyph_of[typed] = glyph
    }
  }

  typing
}

// A glyph that shows several letters is parted into theirs.
pub fn Typing.stand_ins(self) -> List<Split> {
  var stand_ins = List<Split>()
  for i, letters in @looks {
    if letters.size > 1 {
      stand_ins.push(Split { glyph: first_letter + i, parts: letters.map(at => first_letter + at) })
    }
  }

  stand_ins
}

// These are the accented Latin letters, and the sounds' own characters with their capitals.
fn characters_to_type(sounds: [Sound]) -> Set<Char> {
  var characters = Set<Char>()
  for code in 0xc0..=0x17f { characters.add(Char(code)) }
  for sound in sounds {
    for character in sound.chars {
      characters.add(character)
      characters.add(unicode.upper_char(character))
    }
  }

  characters
}

// Returns the place of the sound that the page takes a character for, when it stands by itself.
fn sound_heard(character: Char, sounds: [Sound]) -> Size? {
  spell("{character}", sounds).words.first().map(word => word.letters[0])
}

// Returns the glyph of each character that's part of a longer sound.
fn Typing.add_ligatures(edit self, sounds: [Sound]) -> Map<Char, Int> {
  var glyph_of_part = Map<Char, Int>()
  for i, sound in sounds {
    if sound.char_count() == 1 { continue }
    var parts = List<Int>()
    for character in sound.chars {
      // A part that isn't a sound by itself still needs a glyph, for the ligature to replace.
      part = glyph_of_part.get(character)
        else sounds.find_where(it => it == "{character}").map(at => first_letter + at)
        else @add_double(sound_heard(character, sounds))
      glyph_of_part[character] = part
      parts.push(part)
    }

    @ligatures.push(Ligature { parts, glyph: first_letter + i })
  }

  glyph_of_part
}

// Returns a glyph that looks like this sound's, and joins no ligature.
fn Typing.lone_glyph(edit self, sound: Size) -> Int {
  own = first_letter + sound
  if @ligatures.any(ligature => ligature.parts.has(own)) { @add_double(sound) } else { own }
}

fn Typing.add_double(edit self, sound: Size?) -> Int {
  @looks.push(sound.map(at => copy @looks[at]) else [])
  first_letter + @looks.size - 1
}
