// What the page tests share.
import json
import test_tabs { BrowserTab, css, open_blank_tab }
import ./ink/glyphs { Glyph, path_data }
import ./rules/ancestor { Original }
import ./rules/family { Branch, Family, ScriptId }
import ./rules/school { School }
import ./rules/scripts { Scripts }
import ./rules/strokes { sketch }

pub fn labeled(label: Str) -> Text { "[aria-label='{label}']" }

// Returns the outline of the one letter that's drawn within `selector`.
pub fn ink_in(tab: BrowserTab, selector: Str) -> Text {
  tab.attribute(css("{selector} .body"), "d") else ""
}

// Returns the outline that the rules give a letter.
pub fn expected_ink(scripts: Scripts, id: ScriptId, sound: Str) -> Text {
  letter = scripts.alphabet(id).first_where(it => it.sound == sound) else panic("no such letter")
  path_data(Glyph(letter, scripts.family.school_of(id)).body)
}

// Returns the outlines of the sentence's first word in a script, from left to right.
pub fn first_word(tab: BrowserTab, name: Str) -> List<Text> {
  letters = "{labeled("Written in {name}")} .writing svg:first-child g"
  List.filled_by(tab.count(css(letters)), i => ink_in(tab, "{letters}:nth-child({i + 1})"))
}

// Opens the page as someone who has saved this family would find it.
pub fn open_with(family: Family) -> BrowserTab {
  tab = open_blank_tab()
  tab.store(:local, "family", json.encode(family))
  tab.visit("/")
  tab
}

// A family small enough to work out by hand. Its "i" and "l" are the same stem, and "o" is a ring.
pub fn family_with_twins() -> Family {
  var family = Family("Mother")
  _ = family.add_letter(Original { sound: "o", drawing: sketch("~30 ~63 ~36 ~03 ~30") })
  _ = family.add_letter(Original { sound: "i", drawing: sketch("30 36") })
  _ = family.add_letter(Original { sound: "l", drawing: sketch("30 36") })
  school = School { tool: :chisel, habit: :plain, haste: 0, generations: 2, seed: 0 }
  _ = family.add_branch(Branch { name: "Daughter", parent: 0, school })
  _ = family.add_branch(Branch {
    name: "Granddaughter",
    parent: 1,
    school: School { ..school, tool: :knife },
  })

  family
}
