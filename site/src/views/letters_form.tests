// A daughter's panel as a whole, and the steps that the tests of its controls share. Those are in
// gains_and_drops.tests, fresh_copies.tests, bare_letters.tests and taking_back.tests.
import test_tabs { BrowserTab, css, open_tab }
import ../helpers {
  add_sound, change_unheard, expected_ink, family_with_twins, ink_in, ink_of, labeled, open_with,
  stored_family,
}
import ../rules/example {
  example_family, example_with, isle_round, old_aru, river_hand, temple_aru,
}
import ../rules/letters { Letter, Sign }
import ../rules/reforms
import ../rules/scripts { Scripts }

with test_tabs

pub fn try_gain(tab: BrowserTab, sound: Str, source: Str) {
  tab.type("Gain a letter from", source)
  tab.type("Sound to gain", sound)
  tab.click("Gain")
}

pub fn try_drop(tab: BrowserTab, sound: Str, stand_in: Str) {
  tab.click("Pick {sound}")
  tab.type("Stand-in for {sound}", stand_in)
  tab.click("Drop")
}

pub fn problems(tab: BrowserTab) -> List<Text> { tab.texts(css(".letters [role=alert]")) }
pub fn listed(tab: BrowserTab) -> List<Text> { tab.texts(css(".letters li div > *")) }

pub fn lapsed_cards(tab: BrowserTab) -> List<Text> {
  tab.texts(css(".script-card:has(.lapses) strong"))
}

pub fn mark_buttons(tab: BrowserTab) -> List<Text> { tab.texts(css(".letters > button")) }
pub fn mark_notes(tab: BrowserTab) -> List<Text> { tab.texts(css(".letters > small")) }

// Selects a script, and checks that its panel draws a letter with just these marks.
pub fn expect_marks(tab: BrowserTab, id: ScriptId, sound: Str, marks: List<Sign>) {
  scripts = Scripts(stored_family(tab))
  letter = letter_for(scripts.alphabet(id), sound) else panic("no such letter")
  tab.click(scripts.family.name_of(id))
  expect ink_in(tab, labeled("Pick {sound}"))
    == ink_of(Letter { ..letter, marks }, scripts.family.school_of(id))
}

test "the panel shows a daughter's letters, and a gained one comes last and is selected" {
  tab = open_tab("/")
  tab.click("Temple Aru")
  try_gain(tab, " TH", "t")
  family = example_with([(temple_aru, reforms.gain("th", "t"))])
  expect stored_family(tab) == family and listed(tab) == ["Gains “th” from t"]
  expect tab.is_visible("27 letters") and tab.texts(css(".letters .sound"))[25..] == ["z", "th"]
  scripts = Scripts(family)
  for letter in scripts.alphabet(temple_aru) {
    expect ink_in(tab, labeled("Pick {letter.sound}"))
      == expected_ink(scripts, temple_aru, letter.sound)
  }

  expect tab.is_visible("The letter “th”, from “t”") and not tab.is_visible("Drop")
  expect tab.value("Sound to gain") == "" and tab.value("Gain a letter from") == "t"
  tab.click("Undo")
  expect stored_family(tab) == example_family() and tab.is_visible("Drop")
}

test "each form keeps its own text and reason, until it's typed in or is for another letter" {
  (no_sound, no_stand_in) =
    ("A sound is 1 to 3 characters, with no spaces.", "Type a stand-in of 1 to 3 letters.")
  taken = "Old Aru already has a letter for “e”."
  tab = open_tab("/")
  tab.click("Gain")
  expect problems(tab) == [no_sound]
  tab.click("Drop")
  expect problems(tab) == [no_stand_in, no_sound]
  tab.type("Sound to gain", "e")
  expect problems(tab) == [no_stand_in]
  tab.click("Gain")
  expect problems(tab) == [no_stand_in, taken] and tab.value("Sound to gain") == "e"
  tab.type("Stand-in for a", "o")
  tab.click("Pick b")
  expect tab.value("Stand-in for b") == ""
  expect problems(tab) == [taken] and tab.value("Sound to gain") == "e"
  tab.click("Old Aru")
  expect tab.is_disabled("Add letter") and tab.is_disabled("Undo")
}

test "what's typed for a gain is kept while there's no letter to gain from" {
  var family = family_with_twins()
  for sound in ["o", "i", "l"] { family.remove_letter(sound) }
  tab = open_with(family)
  tab.click("Mother")
  expect add_sound(tab, "a") == []
  tab.click("Daughter")
  tab.type("Sound to gain", "th")
  tab.click("Undo")
  expect not tab.is_visible("Gain")
  tab.click("Redo")
  expect tab.value("Sound to gain") == "th"
}

test "the letter to gain from follows the selected sound, even one that has been dropped" {
  tab = open_with(example_with([
    (river_hand, reforms.drop("x", ["k", "s"])),
    (isle_round, reforms.drop("c", ["s"])),
    (isle_round, reforms.gain("th", "t")),
  ]))
  tab.click("Isle Round")
  for (picked, source) in [("m", "m"), ("th", "t"), ("dropped c", "c"), ("dropped x", "k")] {
    tab.click("Pick {picked}")
    expect tab.value("Gain a letter from") == source
  }
}

test "gains, drops and Take back start from what another tab has just saved" {
  tab = open_with(example_with([(river_hand, reforms.gain("th", "t"))]))
  try_gain(tab, "sh", "s")
  change_unheard(tab, it => it.take_back(river_hand, 0))
  tab.click("Take back: Gains “sh” from s")
  expect stored_family(tab) == example_family()
  change_unheard(tab, it => _ = it.add_reform(river_hand, reforms.gain("ks", "x")))
  try_drop(tab, "x", "ks")
  expect listed(tab) == ["Gains “ks” from x", "Drops “x” as ks"]
  change_unheard(tab, it => _ = it.add_reform(river_hand, reforms.gain("th", "h")))
  try_gain(tab, "th", "t")
  expect problems(tab) == ["There’s already a letter for “th”."]
}

test "the panel and a lapse fit a phone, however long the names and sounds" {
  set_time_limit(120s)
  var family = example_with([
    (river_hand, reforms.gain("語語語", "w")),
    (river_hand, reforms.drop("x", ["語語語", "語語語", "語語語"])),
    (river_hand, reforms.gain("mmm", "a")),
  ])
  family.rename(old_aru, "W".repeat(32))
  family.remove_letter("a")
  tab = open_with(family)
  tab.resize(360, 740)
  expect listed(tab).size == 4 and tab.is_visible("1 lapsed")
  tab.click("Pick dropped x")
  for label in ["Your sentence", "Comparison chart", "Life of a letter"] {
    tab.click(label)
    expect not tab.overflows_horizontally(css("html, .letters, .letters li"))
  }
}

test "both buttons and a refusal fit a phone" {
  set_time_limit(120s)
  tab = open_tab("/")
  tab.resize(360, 740)
  for label in ["Pick z", "Leave off marks", "Isle Round", "Leave off marks", "Life of a letter"] {
    tab.click(label)
    expect not tab.overflows_horizontally(css("html, .letters, .letters > button"))
  }

  expect mark_buttons(tab) == ["Put marks back"]
}
