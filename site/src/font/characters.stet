// The tables of a font that say which glyph is shown for what's typed.
import ./sfnt { Table, longs, search_hints, words, zero_words }

// Format 4 is the one that every program reads, and format 12 has the characters beyond 16 bits.
pub fn character_map(glyph_of: Map<Char, Int>) -> Table {
  pairs = glyph_of.map((character, glyph) => (Int(character), glyph)).sorted()
  short = format_4(pairs.filter(((code, _)) => code < 0xffff) + [(0xffff, 0)])
  header = words([0, 2, 3, 1, 0, 20, 3, 10, 0, 20 + short.size])
  Table { tag: "cmap", bytes: header + short + format_12(pairs) }
}

// Each character is a range by itself.
fn format_4(pairs: [(Int, Int)]) -> List<u8> {
  codes = words(pairs.map(((code, _)) => code))
  concat([
    words([4, 16 + 8 * pairs.size, 0, 2 * pairs.size]),
    search_hints(pairs.size, 2),
    codes,
    zero_words(1),
    codes,
    words(pairs.map(((code, glyph)) => glyph - code)),
    zero_words(pairs.size),
  ])
}

fn format_12(pairs: [(Int, Int)]) -> List<u8> {
  header = words([12, 0]) + longs([16 + 12 * pairs.size, 0, pairs.size])
  header + pairs.flat_map(((code, glyph)) => longs([code, code, glyph]))
}

// A sound such as "th" is a ligature, whose glyph replaces those of its parts.
pub data Ligature { parts: List<Int>, glyph: Int }

// A character that counts as several has a glyph that's replaced by theirs, and so has a sound
// that's written with several letters.
pub data Split { glyph: Int, parts: List<Int> }

// Every language has one feature, which makes the splits and then tries each ligature, the longest
// first. Stand-ins are parted last, so that their letters join nothing. A font that has none of
// these needs no table.
pub fn substitutions(splits: [Split], ligatures: [Ligature], stand_ins: [Split]) -> Table? {
  var lookups = List<List<u8>>()
  if not splits.is_empty() { lookups.push(listed([2, 0], splits.map(split_rule))) }
  if not ligatures.is_empty() {
    lookups.push(listed([4, 0], ligatures.sorted_by(it => -it.parts.size).map(ligature_rule)))
  }

  if not stand_ins.is_empty() { lookups.push(listed([2, 0], stand_ins.map(split_rule))) }
  if lookups.is_empty() { return none }
  scripts = concat([words([2]), "DFLT", words([14]), "latn", words([14, 4, 0, 0, 0xffff, 1, 0])])
  every_lookup = words([lookups.size] + List.filled_by(lookups.size, i => Int(i)))
  features = concat([words([1]), "liga", words([8, 0]), every_lookup])
  header = words([1, 0, 10, 10 + scripts.size, 10 + scripts.size + features.size])
  Table { tag: "GSUB", bytes: concat([header, scripts, features, listed([], lookups)]) }
}

// Writes a header, the number of items, where each one starts, and then the items.
fn listed(header: [Int], items: [List<u8>]) -> List<u8> {
  var index = words(header + [items.size]), contents = List<u8>()
  for item in items {
    index.append(words([2 * (header.size + 1 + items.size) + contents.size]))
    contents.extend(item)
  }

  index + contents
}

fn split_rule(split: Split) -> List<u8> { rule_for(split.glyph, [split.parts.size] + split.parts) }

fn ligature_rule(ligature: Ligature) -> List<u8> {
  rule_for(ligature.parts[0], [1, 4, ligature.glyph, ligature.parts.size] + ligature.parts[1..])
}

fn rule_for(glyph: Int, replacement: [Int]) -> List<u8> {
  header = words([1, 8, 1, 14])
  coverage = words([1, 1, glyph])
  header + coverage + words(replacement)
}
