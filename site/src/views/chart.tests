import test_tabs { css, open_tab }
import ../ink/glyphs { Glyph, path_data }
import ../rules/example { example_family }
import ../rules/scripts { Scripts }

with test_tabs

test "each cell shows its own script's letter, in that script's ink" {
  set_time_limit(120s)
  tab = open_tab("/")
  tab.click("Comparison chart")
  family = example_family()
  scripts = Scripts(family)
  expect tab.texts(css(".chart thead th")) == [
    "Sound", "Old Aru", "Temple Aru", "Skarn Runes", "Ledger Wedge", "River Hand", "Court Veshti",
    "Isle Round",
  ]
  for id in 0..7 {
    for letter in scripts.alphabet(id) {
      cell = `.chart [aria-label="` + "{letter.sound} in {family.name_of(id)}" + `"]`
      glyph = Glyph(letter, family.school_of(id))
      expect tab.attribute(css("{cell} .body"), "d") == path_data(glyph.body)
      expect tab.count(css("{cell} .mark")) == min(letter.marks.size, 1)
    }
  }
}
