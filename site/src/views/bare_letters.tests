// Leaving off a letter's marks, and putting them back.
import test_tabs { css, open_tab }
import ../font/reader { written_by }
import ../helpers {
  change_unheard, choose_from_menu, click_all, ink_in, labeled, open_file, open_with, stored_family,
}
import ../rules/example { court_veshti, example_family, isle_round, river_hand, skarn_runes }
import ../rules/reforms { Origin }
import ../rules/scripts { Scripts }
import ./letters_form { expect_marks, mark_buttons, mark_notes, problems, try_drop }

with test_tabs

test "a bare letter has no mark on its card, in its panel, the sentence or the chart" {
  set_time_limit(120s)
  tab = open_tab("/")
  click_all(tab, ["Skarn Runes", "Pick l", "Leave off marks"])
  expect_marks(tab, skarn_runes, "l", [])
  expect_marks(tab, skarn_runes, "s", [:underdot])
  bare = ink_in(tab, labeled("Pick l"))
  expect ink_in(tab, ".script-card{labeled("Skarn Runes")} .letter:first-child") == bare
  expect ink_in(tab, "{labeled("Written in Skarn Runes")} {labeled("outlives")} g:nth-child(4)")
    == bare
  expect tab.count(css("{labeled("Written in Skarn Runes")} .mark")) == 2
  tab.click("Comparison chart")
  expect ink_in(tab, labeled("l in Skarn Runes")) == bare
  tab.click("Put marks back")
  expect stored_family(tab) == example_family() and mark_buttons(tab) == ["Leave off marks"]
  expect_marks(tab, skarn_runes, "l", [:underdot])
}

test "a bare letter has no mark in either picture, or in the font" {
  set_time_limit(120s)
  tab = open_tab("/")
  click_all(tab, ["Skarn Runes", "Pick l"])
  [l, s] = ["l", "s"].map(sound => ink_in(tab, labeled("Pick {sound}"))) else panic("there are two")
  click_all(tab, [
    "Leave off marks", "Download Skarn Runes", "This script, as a font (TTF)",
    "Download Skarn Runes", "This sentence, as a picture (SVG)", "Comparison chart",
    "Download chart",
  ])
  [font, sentence, chart] = tab.downloads() else panic("there should be three downloads")
  for picture in [sentence.text(), chart.text()] {
    expect picture.contains(ink_in(tab, labeled("Pick l"))) and not picture.contains(l)
    expect picture.contains(s)
  }

  example = Scripts(example_family())
  letters = example.alphabet(skarn_runes).map(it => if it.sound == "l" { it.bare() } else { it })
  expect written_by(font.body, :format_4, "lisz", letters, example.family.school_of(skarn_runes))
    == "l-i-s-z"
}

test "an inherited mark is left off in one script's last generation, and that's undone and saved" {
  set_time_limit(120s)
  tab = open_tab("/")
  tab.type("Sentence to write", "z")
  click_all(tab, ["Isle Round", "Pick z"])
  expect tab.count(css(".tools .mark")) == 6
  tab.click("Leave off marks")
  expect tab.count(css(".tools .mark")) == 0
  for id in [river_hand, court_veshti] { expect_marks(tab, id, "z", [:dot]) }
  dot = css("{labeled("Written in Isle Round")} .mark")
  tab.type("Time", "13")
  expect tab.is_visible("Generation 13 of 14") and tab.count(dot) == 1
  tab.type("Time", "14")
  expect tab.count(dot) == 0
  tab.click("Undo")
  expect tab.count(dot) == 1
  tab.click("Redo")
  expect tab.count(dot) == 0
  tab.reload()
  expect_marks(tab, isle_round, "z", [])

  choose_from_menu(tab, "Save to a file")
  other = open_tab("/", browser: "phone")
  open_file(other, tab.downloads()[0].body)
  expect_marks(other, isle_round, "z", [])
}

test "neither button is offered for an unmarked letter, a dropped sound or the ancestor" {
  var family = example_family()
  family.choose(skarn_runes, Origin.inherited("l"), :bare(true))
  tab = open_with(family)
  tab.click("Skarn Runes")
  try_drop(tab, "l", "r")
  for label in ["Pick dropped l", "Pick a", "Old Aru"] {
    tab.click(label)
    expect not tab.is_visible("Leave off marks") and not tab.is_visible("Put marks back")
  }
}

test "marks can be put back even if there are none to lose" {
  set_time_limit(120s)
  tab = open_tab("/")
  click_all(tab, ["Court Veshti", "Pick s", "Leave off marks"])
  for generations in ["2", "10"] {
    tab.type("Generations of copying", generations)
    expect_marks(tab, court_veshti, "s", [])
    expect mark_buttons(tab) == ["Put marks back"] and mark_notes(tab) == []
  }

  tab.click("Put marks back")
  expect_marks(tab, court_veshti, "s", [:bar])
}

test "marks that are still needed can't be left off, and come back while they're needed again" {
  set_time_limit(120s)
  tab = open_tab("/")
  click_all(tab, ["Pick z", "Leave off marks"])
  need = "“z” needs its marks while it’s 80% like “b”, which has none."
  expect problems(tab) == [need] and tab.is_disabled("Undo")
  tab.type("Generations of copying", "10")
  expect mark_notes(tab) == []
  tab.click("Leave off marks")
  tab.type("Generations of copying", "8")
  expect mark_buttons(tab) == ["Put marks back"] and mark_notes(tab) == ["Lapsed. {need}"]
  expect_marks(tab, river_hand, "z", [:dot])
  try_drop(tab, "b", "p")
  tab.click("Pick z")
  expect mark_buttons(tab) == ["Put marks back"] and mark_notes(tab) == []
  click_all(tab, ["Undo", "Put marks back"])
  expect stored_family(tab) == example_family() and mark_notes(tab) == []
}

test "the choice outlasts other scribes, a fresh copy, new letters and a branch's settings" {
  set_time_limit(120s)
  tab = open_tab("/")
  click_all(tab, ["Skarn Runes", "Pick l", "Leave off marks"])
  click_all(tab, ["Try other scribes", "Copy again", "Restore", "Brush", "New letters"])
  tab.type("Haste", "5")
  tab.type("Habit", "End letters with a tail")
  expect mark_buttons(tab) == ["Put marks back"]
}

test "leaving off marks starts from what another tab has just saved" {
  set_time_limit(120s)
  tab = open_with(example_family())
  school = example_family().school_of(river_hand) else panic("River Hand has a school")
  tab.click("Pick z")
  tab.type("Generations of copying", "10")
  change_unheard(tab, it => it.set_school(river_hand, school))
  tab.click("Leave off marks")
  expect stored_family(tab) == example_family() and problems(tab).size == 1

  click_all(tab, ["Skarn Runes", "Pick l"])
  theirs = [Origin.inherited("l"), Origin.inherited("s")]
  change_unheard(
    tab,
    family => for letter in theirs { family.choose(skarn_runes, letter, :bare(true)) },
  )
  tab.click("Leave off marks")
  for letter in theirs { expect_marks(tab, skarn_runes, letter.sound, []) }
}
