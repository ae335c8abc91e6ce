// Makes a script into a TrueType font. The tables' fields are in the OpenType specification's
// order.
import codec
import sha256
import ../ink/frames { Frame, square }
import ../ink/glyphs { Glyph, whole }
import ../ink/writing { word_space }
import ../rules/letters { Letter }
import ../rules/reforms { Inventory }
import ../rules/school { School }
import ../rules/strokes { baseline, square_size }
import ./characters { character_map, substitutions }
import ./drawings { Extent, FontGlyph }
import ./sfnt { Table, assemble, longs, words, zero_words }
import ./typing { Typing, first_letter }

// A line is this tall, unless some letter needs more.
const usual_line = Frame { ..square, top: -100, bottom: 1150 }

// `alphabet` has the script's letters, as one of its generations wrote them.
pub fn font_file(name: Str, script: Inventory, alphabet: [Letter], school: School?) -> List<u8> {
  require alphabet.size == script.letters.size

  glyphs = alphabet.map(letter => Glyph(letter, school))
  line = usual_line.holding_all(glyphs)
  (ascent, descent) = (whole(baseline) - line.top, line.bottom - whole(baseline))

  // A stand-in is drawn whole too, for programs that have ligatures off and so won't part it.
  typed = Typing(script)
  drawn = List.filled(first_letter, FontGlyph { advance: word_space })
    + typed.looks.map(letters => FontGlyph.side_by_side(letters.map(letter => glyphs[letter])))

  var tables = outline_tables(drawn) + metric_tables(drawn, ascent, descent)
  tables.append([character_map(typed.glyph_of), names(name), style(ascent, descent), postscript()])
  if substitutions(typed.splits, typed.ligatures, typed.stand_ins()) is some(rules) {
    tables.push(rules)
  }

  assemble(tables)
}

fn outline_tables(drawn: [FontGlyph]) -> List<Table> {
  var outlines = List<u8>()
  var offsets: List<Int> = [0]
  for glyph in drawn {
    outlines.append(glyph.bytes())
    offsets.push(outlines.size)
  }

  most_points = drawn.map(glyph => glyph.points.size).max() else 0
  most_contours = drawn.map(glyph => glyph.contour_ends.size).max() else 0
  limits = words([1, 0, drawn.size, most_points, most_contours, 0, 0, 2]) + zero_words(8)
  [
    Table { tag: "glyf", bytes: outlines },
    Table { tag: "loca", bytes: longs(offsets) },
    Table { tag: "maxp", bytes: limits },
  ]
}

fn metric_tables(drawn: [FontGlyph], ascent: Int, descent: Int) -> List<Table> {
  extent = Extent.around(drawn.flat_map(glyph => glyph.points))
  head = concat([
    longs([0x1_0000, 0x1_0000, 0, 0x5f0f_3cf5]),  // These are versions, a checksum and a signature.
    words([3, square_size]),
    zero_words(8),  // It has no dates, so that a script always gives the same file.
    extent.bytes(),
    words([0, 8, 2, 1, 0]),  // The 1 says that the offsets in loca have 32 bits.
  ])

  widest = drawn.map(glyph => glyph.advance).max() else 0
  least_gap = drawn.map(glyph => glyph.advance - glyph.extent().right).min() else 0
  line = words([1, 0, ascent, -descent, 0, widest, extent.left, least_gap, extent.right, 1])
  widths = drawn.flat_map(glyph => words([glyph.advance, glyph.extent().left]))
  [
    Table { tag: "head", bytes: head },
    Table { tag: "hhea", bytes: line + zero_words(7) + words([drawn.size]) },
    Table { tag: "hmtx", bytes: widths },
  ]
}

fn style(ascent: Int, descent: Int) -> Table {
  bytes = concat([
    words([4, 700, 400, 5, 0]),  // The weight and width are regular, and anyone may embed it.
    words([650, 600, 0, 75, 650, 600, 0, 350, 50, 300]),  // These place subscripts and the like.
    zero_words(6),
    longs([7, 0, 0, 0]),  // It covers Basic Latin, Latin-1 and Latin Extended-A.
    "NONE",
    words([0x40, 0x20, 0xffff, ascent, -descent, 0, ascent, descent]),
    longs([1, 0]),
    words([600, 600, 0, 0x20, 3]),
  ])

  Table { tag: "OS/2", bytes }
}

fn postscript() -> Table {
  Table { tag: "post", bytes: words([3, 0, 0, 0, -100, 50]) + zero_words(10) }
}

// The table's sizes have 16 bits, and a name that's read from a file has no limit.
const longest_name = 63

// The names are numbered from 1, and are labeled as American English, in UTF-16.
fn names(script_name: Str) -> Table {
  name = script_name.first_chars(longest_name)
  texts: List<Text> = [
    name,
    "Regular",
    "{name} Regular",
    name,
    "Version 1.0",
    postscript_name(script_name),
  ]
  var records = words([0, texts.size, 6 + 12 * texts.size]), strings = List<u8>()
  for i, text in texts {
    encoded = utf16(text)
    records.append(words([3, 1, 0x409, i + 1, encoded.size, strings.size]))
    strings.append(encoded)
  }

  Table { tag: "name", bytes: records + strings }
}

// Systems tell fonts apart by this. It may only have 63 ASCII characters, so it ends with a hash of
// the whole name.
fn postscript_name(name: Str) -> Text {
  plain = name.bytes.filter(byte => byte is 'a'..='z' | 'A'..='Z' | '0'..='9').utf8_lossy()
  "Daughters-{plain.first_chars(40)}-{codec.hex(sha256.sha256(name)[..4])}"
}

fn utf16(text: Str) -> List<u8> {
  var units = List<Int>()
  for character in text.chars {
    beyond = Int(character) - 0x1_0000
    if beyond < 0 {
      units.push(Int(character))
    } else {
      units.extend([0xd800 + beyond / 0x400, 0xdc00 + beyond % 0x400])
    }
  }

  words(units)
}
