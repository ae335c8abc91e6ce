// Reads a font as a word processor would. It follows the OpenType specification, and shares nothing
// with the code that writes the tables.
import ../ink/glyphs { Glyph }
import ../rules/letters { Letter }
import ../rules/school { School }
import ./drawings { FontGlyph }

pub fn table_in(font: [u8], tag: Str) -> [u8] {
  entries = List.filled_by(word(font, 4), i => 12 + 16 * i)
  entry = entries.first_where(at => font[at..].starts_with(tag)) else return []
  font[long(font, entry + 8)..][..long(font, entry + 12)]
}

fn word(bytes: [u8], at: Int) -> Int { bytes.be16(at) else panic("the table is too short") }
fn long(bytes: [u8], at: Int) -> Int { bytes.be32(at) else panic("the table is too short") }

// Reads a count, and then that many numbers.
fn counted(bytes: [u8], at: Int) -> List<Int> {
  List.filled_by(word(bytes, at), i => word(bytes, at + 2 + 2 * i))
}

// A program reads one of a font's two character tables.
pub table CharacterTable | encoding: Int {
  format_4               | 1
  format_12              | 10
}

// Returns the sounds of the letters that a font shows for some text, as in "b-ea-d". A letter is
// known by its ink and its width. There's a ? for a character that the font lacks, and a _ for a
// glyph that's no letter's.
pub fn written_by(
  font: [u8],
  characters: CharacterTable,
  text: Str,
  alphabet: [Letter],
  school: School?,
) -> Text {
  var glyphs = List<Int>()
  for character in text.chars { glyphs.push(glyph_for(font, characters, Int(character))) }
  sounds = shaped(table_in(font, "GSUB"), glyphs).map(glyph => {
    letter = alphabet.first_where(it => looks_like(font, glyph, FontGlyph(Glyph(it, school))))
    if glyph == 0 { "?" } else { "{letter?.sound else "_"}" }
  })

  sounds.join("-")
}

// Whether a character has this drawing in a program that makes no substitutions.
pub fn is_plainly_drawn(font: [u8], character: Char, drawn: FontGlyph) -> Bool {
  looks_like(font, glyph_for(font, :format_4, Int(character)), drawn)
}

fn looks_like(font: [u8], glyph: Int, drawn: FontGlyph) -> Bool {
  offsets = table_in(font, "loca")
  word(table_in(font, "hmtx"), 4 * glyph) == drawn.advance
    and table_in(font, "glyf")[long(offsets, 4 * glyph)..long(offsets, 4 * glyph + 4)]
      == drawn.bytes()
}

fn glyph_for(font: [u8], characters: CharacterTable, code: Int) -> Int {
  cmap = table_in(font, "cmap")
  records = List.filled_by(word(cmap, 2), i => 4 + 8 * i)
  record = records.first_where(
    at => word(cmap, at) == 3 and word(cmap, at + 2) == characters.encoding
  ) else panic("the font lacks that table")
  ranges = cmap[long(cmap, record + 4)..]
  match characters {
    :format_4 => glyph_in_format_4(ranges, code)
    :format_12 => glyph_in_format_12(ranges, code)
  }
}

// Both searches stop at the first range that ends late enough, since the ranges have to be sorted.
fn glyph_in_format_4(ranges: [u8], code: Int) -> Int {
  column = word(ranges, 6)
  if word(ranges, 0) != 4 or word(ranges, 2) != 16 + 4 * column { panic("it isn't format 4") }
  for at in 0..column by 2 {
    if word(ranges, 14 + at) < code { continue }
    if word(ranges, 16 + column + at) > code { return 0 }
    if word(ranges, 16 + 3 * column + at) != 0 { panic("a list of glyphs isn't read here") }
    return (code + word(ranges, 16 + 2 * column + at)) % 0x1_0000
  }

  0
}

fn glyph_in_format_12(ranges: [u8], code: Int) -> Int {
  if word(ranges, 0) != 12 { panic("it isn't format 12") }
  for i in 0..long(ranges, 12) {
    range = ranges[16 + 12 * i..]
    if long(range, 4) < code { continue }
    return if long(range, 0) > code { 0 } else { long(range, 8) + code - long(range, 0) }
  }

  0
}

// Applies each lookup that's on by default for Latin text, in the order of the font's list.
fn shaped(gsub: [u8], typed: [Int]) -> List<Int> {
  if gsub.is_empty() { return typed }
  (scripts, features, lookups) =
    (gsub[word(gsub, 4)..], gsub[word(gsub, 6)..], gsub[word(gsub, 8)..])
  latin = scripts[word(scripts, (scripts.find_bytes("latn") else panic("no Latin")) + 4)..]
  wanted = counted(latin[word(latin, 0)..], 4)
    .filter(feature => features[2 + 6 * feature..].starts_with("liga"))
    .flat_map(feature => counted(features[word(features, 6 + 6 * feature)..], 2))
  var glyphs: List<Int> = typed
  for i, offset in counted(lookups, 0) {
    if wanted.has(i) { glyphs = after_lookup(lookups[offset..], glyphs) }
  }

  glyphs
}

fn after_lookup(lookup: [u8], glyphs: [Int]) -> List<Int> {
  var done = List<Int>(), at = 0
  while at < glyphs.size {
    (used, shown) = first_match(lookup, glyphs[at..])
    done.append(shown)
    at += used
  }

  done
}

// Returns how many glyphs are replaced by the first rule that fits, and by what.
fn first_match(lookup: [u8], glyphs: [Int]) -> (Int, List<Int>) {
  kind = word(lookup, 0)
  if kind is not 2 | 4 { panic("only splits and ligatures are read here") }
  for offset in counted(lookup, 4) {
    subtable = lookup[offset..]
    covered = counted(subtable[word(subtable, 2)..], 2).find(glyphs[0]) else continue
    rules = subtable[counted(subtable, 4)[covered]..]
    if kind == 2 { return (1, counted(rules, 0)) }
    for rule in counted(rules, 0) {
      size = word(rules, rule + 2)
      if every i in 1..size { glyphs.get(i) == word(rules, rule + 2 + 2 * i) } {
        return (size, [word(rules, rule)])
      }
    }
  }

  (1, [glyphs[0]])
}
