// Copy again and Restore.
import test_tabs { BrowserTab, css, open_tab }
import ../helpers { first_word, ink_in, labeled, stored_family }
import ../rules/example { example_family, old_aru }
import ../rules/letters { letter_for }
import ../rules/scripts { Scripts }
import ./letters_form { try_gain }

with test_tabs

// Lists the letters whose strokes differ from the example's.
fn reshaped(tab: BrowserTab) -> List<Text> {
  (before, after) = (Scripts(example_family()), Scripts(stored_family(tab)))
  after.family.subtree(old_aru).flat_map(id => {
    after.alphabet(id)
      .filter(letter => letter.shape != letter_for(before.alphabet(id), letter.sound)?.shape)
      .map(letter => "{letter.sound} in {after.family.name_of(id)}")
  })
}

test "Copy again changes one letter and its descendants, until it's restored" {
  set_time_limit(120s)
  tab = open_tab("/")
  tab.type("Sentence to write", "e")
  tab.click("Pick e")
  expect tab.is_disabled("Restore")
  var copies: List<Text> = [ink_in(tab, labeled("Pick e"))]
  for _ in 0..2 {
    tab.click("Copy again")
    expect reshaped(tab) == ["e in River Hand", "e in Court Veshti", "e in Isle Round"]
    expect not copies.has(ink_in(tab, labeled("Pick e")))
    copies.push(ink_in(tab, labeled("Pick e")))
  }

  expect tab.attribute(css(".tools .on-brush .body"), "d")
    == tab.attribute(css("{labeled("Pick e")} .body"), "d")
  lower = first_word(tab, "Isle Round")
  tab.reload()
  expect ink_in(tab, labeled("Pick e")) == copies[2] and first_word(tab, "Isle Round") == lower
  tab.click("Pick e")
  tab.click("Restore")
  expect stored_family(tab) == example_family() and ink_in(tab, labeled("Pick e")) == copies[0]
  tab.click("Undo")
  expect ink_in(tab, labeled("Pick e")) == copies[2]
}

test "a gained letter can be copied again, and taking it back leaves no trace" {
  tab = open_tab("/")
  try_gain(tab, "th", "t")
  first = ink_in(tab, labeled("Pick th"))
  tab.click("Copy again")
  expect ink_in(tab, labeled("Pick th")) != first
  expect reshaped(tab) == ["th in River Hand", "th in Court Veshti", "th in Isle Round"]
  tab.click("Take back: Gains “th” from t")
  expect stored_family(tab) == example_family()
}
