// The files that a writer can take away.
import unicode
import ./family_file { family_text }
import ./font/truetype { font_file }
import ./rules/family { Family, ancestor_id }
import ./rules/letters { Letter }
import ./rules/reforms { Inventory }
import ./rules/school { School }

pub fn save_family(family: Family) {
  download("{family.name_of(ancestor_id)} family", "json", "application/json", family_text(family))
}

pub fn save_unreadable_family(text: Str) {
  download("unreadable family", "json", "application/json", text)
}

pub fn save_picture(title: Str, svg: Str) { download(title, "svg", "image/svg+xml", svg) }

pub fn save_font(name: Str, script: Inventory, alphabet: [Letter], school: School?) {
  download(name, "ttf", "font/ttf", font_file(name, script, alphabet, school))
}

fn download(title: Str, extension: Str, content_type: Str, contents: [u8]) {
  Files.download(Files.from_bytes("{file_stem(title)}.{extension}", content_type, contents))
}

fn file_stem(title: Str) -> Text {
  claim not result.is_empty()

  lower = unicode.lower(title)
  words = unicode.split_where(lower, c => not unicode.is_word_char(c))
  stem = words.filter(word => not word.is_empty()).join("-")
  if stem.is_empty() { "script" } else { stem }
}
