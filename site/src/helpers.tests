// What the page tests share.
import test_tabs { BrowserTab, css }
import ./ink/glyphs { Glyph, path_data }
import ./rules/family { ScriptId }
import ./rules/scripts { Scripts }

pub fn labeled(label: Str) -> Text { "[aria-label='{label}']" }

// Returns the outline of the one letter that's drawn within `selector`.
pub fn ink_in(tab: BrowserTab, selector: Str) -> Text {
  tab.attribute(css("{selector} .body"), "d") else ""
}

// Returns the outline that the rules give a letter.
pub fn expected_ink(scripts: Scripts, id: ScriptId, sound: Str) -> Text {
  letter = scripts.alphabet(id).first_where(it => it.sound == sound) else panic("no such letter")
  path_data(Glyph(letter, scripts.family.school_of(id)).body)
}

// Returns the outlines of the sentence's first word in a script, from left to right.
pub fn first_word(tab: BrowserTab, name: Str) -> List<Text> {
  letters = "{labeled("Written in {name}")} .writing svg:first-child g"
  List.filled_by(tab.count(css(letters)), i => ink_in(tab, "{letters}:nth-child({i + 1})"))
}
