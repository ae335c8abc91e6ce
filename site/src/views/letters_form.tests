import test_tabs { BrowserTab, css, open_tab }
import ../helpers {
  add_sound, change_unheard, choose_from_menu, click_all, expected_ink, first_word, ink_in, ink_of,
  labeled, open_file, open_with, spelled_by, stored_family,
}
import ../font/reader { written_by }
import ../rules/ancestor { Original }
import ../rules/example {
  court_veshti, example_family, example_with, isle_round, old_aru, river_hand, skarn_runes,
  temple_aru,
}
import ../rules/letters { Letter, Sign }
import ../rules/reforms
import ../rules/scripts { Scripts }

with test_tabs

fn try_gain(tab: BrowserTab, sound: Str, source: Str) {
  tab.type("Gain a letter from", source)
  tab.type("Sound to gain", sound)
  tab.click("Gain")
}

fn try_drop(tab: BrowserTab, sound: Str, stand_in: Str) {
  tab.click("Pick {sound}")
  tab.type("Stand-in for {sound}", stand_in)
  tab.click("Drop")
}

fn problems(tab: BrowserTab) -> List<Text> { tab.texts(css(".letters [role=alert]")) }
fn listed(tab: BrowserTab) -> List<Text> { tab.texts(css(".letters li div > *")) }

fn lapsed_cards(tab: BrowserTab) -> List<Text> {
  tab.texts(css(".script-card:has(.lapses) strong"))
}

test "the panel shows a daughter's letters, and a gained one comes last and is selected" {
  tab = open_tab("/")
  tab.click("Temple Aru")
  try_gain(tab, " TH", "t")
  family = example_with([(temple_aru, reforms.gain("th", "t"))])
  expect stored_family(tab) == family and listed(tab) == ["Gains “th” from t"]
  expect tab.is_visible("27 letters") and tab.texts(css(".letters .sound"))[25..] == ["z", "th"]
  scripts = Scripts(family)
  for letter in scripts.alphabet(temple_aru) {
    expect ink_in(tab, labeled("Pick {letter.sound}"))
      == expected_ink(scripts, temple_aru, letter.sound)
  }

  expect tab.is_visible("The letter “th”, from “t”") and not tab.is_visible("Drop")
  expect tab.value("Sound to gain") == "" and tab.value("Gain a letter from") == "t"
  tab.click("Undo")
  expect stored_family(tab) == example_family() and tab.is_visible("Drop")
}

test "a drop is refused if an earlier one would need four letters" {
  set_time_limit(120s)
  tab = open_tab("/")
  tab.type("Sentence to write", "exact")
  try_drop(tab, "c", "k")
  try_drop(tab, "x", "ks")
  expect tab.is_visible("24 letters") and tab.is_visible("“x” is written as k-s")
  tab.click("Isle Round")
  expect tab.is_visible("24 letters") and listed(tab) == []
  try_drop(tab, "k", "q")
  try_drop(tab, "s", "zzz")
  expect problems(tab) == ["“x” would need more than 3 letters."]
  expect spelled_by(tab, isle_round) == "e-q-s-a-q-t"
  try_drop(tab, "s", "zz")
  expect spelled_by(tab, isle_round) == "e-q-z-z-a-q-t" and problems(tab) == []
  expect listed(tab) == ["Drops “k” as q", "Drops “s” as z-z"]
}

test "a letter can be gained from one that's dropped here, and a dropped sound lower down" {
  set_time_limit(120s)
  tab = open_tab("/")
  tab.type("Sentence to write", "chin shin qþ")
  try_drop(tab, "q", "k")
  try_gain(tab, "þ", "q")
  try_gain(tab, "sh", "s")
  try_drop(tab, "c", "s")
  expect spelled_by(tab, river_hand) == "s-h-i-n sh-i-n k-þ"
  try_gain(tab, "c", "g")
  expect problems(tab) == ["Old Aru already has a letter for “c”."]
  tab.click("Isle Round")
  expect problems(tab) == [] and not tab.texts(css(".gain option")).has("q")
  try_gain(tab, "c", "g")
  expect spelled_by(tab, isle_round) == "c-h-i-n sh-i-n k-þ"
}

test "what can't be done is refused with its reason, and changes nothing" {
  tab = open_tab("/")
  for (sound, problem) in [
    ("e", "Old Aru already has a letter for “e”."),
    ("abcd", "A sound is 1 to 3 characters, with no spaces."),
  ] {
    try_gain(tab, sound, "a")
    expect problems(tab) == [problem]
  }

  tab.type("Sound to gain", "")
  for (stand_in, problem) in [
    ("c", "There’s no other letter for “c”."),
    ("k!", "There’s no other letter for “!”."),
    ("й", "There’s no other letter for “й”."),
    ("kkkk", "“c” would need more than 3 letters."),
    ("", "Type a stand-in of 1 to 3 letters."),
  ] {
    try_drop(tab, "c", stand_in)
    expect problems(tab) == [problem]
  }

  expect tab.is_disabled("Undo") and tab.stored(:unsent, "family") is none
}

test "a full alphabet has to drop a letter before it gains one, and there are 20 in all" {
  set_time_limit(120s)
  var family = example_family()
  for i in 26..48 {
    expect family.add_letter(Original { sound: Sound("{i}"), drawing: [] })
  }

  for i in 26..44 {
    expect family.add_reform(isle_round, reforms.drop(Sound("{i}"), ["a"])) is none
  }

  tab = open_with(family)
  try_gain(tab, "th", "t")
  expect problems(tab) == ["An alphabet has room for 48 letters."] and tab.is_disabled("Undo")
  try_drop(tab, "c", "k")
  try_gain(tab, "th", "t")
  expect listed(tab) == ["Drops “c” as k", "Gains “th” from t"]

  tab.click("Isle Round")
  for sound in ["sh", "ch", "zh"] { try_gain(tab, sound, "s") }
  try_drop(tab, "x", "ks")
  expect problems(tab) == List.filled(2, "A daughter can have 20 gains and drops in all.")
  expect listed(tab).size == 20 and listed(tab).last() == "Gains “ch” from s"
}

test "a gain or a drop lapses while it's impossible, and then resumes" {
  set_time_limit(120s)
  tab = open_tab("/")
  tab.type("Sentence to write", "cat")
  tab.click("Isle Round")
  try_gain(tab, "ng", "n")
  try_drop(tab, "c", "k")
  gained = ink_in(tab, labeled("Pick ng"))
  expect spelled_by(tab, isle_round) == "k-a-t" and lapsed_cards(tab) == []

  tab.click("River Hand")
  try_drop(tab, "k", "q")
  expect spelled_by(tab, isle_round) == "c-a-t" and lapsed_cards(tab) == ["Isle Round"]
  tab.click("Isle Round")
  expect listed(tab)[1..] == ["Drops “c” as k", "Lapsed. There’s no other letter for “k”."]
  tab.click("River Hand")
  tab.click("Take back: Drops “k” as q")
  expect spelled_by(tab, isle_round) == "k-a-t" and lapsed_cards(tab) == []

  tab.click("Old Aru")
  expect add_sound(tab, "ng") == []
  tab.click("Isle Round")
  expect listed(tab)[1] == "Lapsed. River Hand already has a letter for “ng”."
  expect tab.count(css(labeled("Pick ng"))) == 1 and tab.is_visible("The letter “ng”")
  click_all(tab, ["Old Aru", "Delete", "Isle Round"])
  expect ink_in(tab, labeled("Pick ng")) == gained and lapsed_cards(tab) == []
}

test "a stand-in isn't spelled again when its letter goes, and all of it is saved" {
  set_time_limit(120s)
  tab = open_tab("/")
  tab.type("Sentence to write", "fan")
  tab.click("Court Veshti")
  try_gain(tab, "ph", "p")
  try_drop(tab, "f", "ph")
  expect spelled_by(tab, court_veshti) == "ph-a-n"
  tab.click("Take back: Gains “ph” from p")
  expect spelled_by(tab, court_veshti) == "f-a-n" and lapsed_cards(tab) == ["Court Veshti"]
  tab.click("Undo")
  tab.reload()
  expect spelled_by(tab, court_veshti) == "ph-a-n"

  choose_from_menu(tab, "Save to a file")
  other = open_tab("/", browser: "phone")
  other.type("Sentence to write", "fan")
  open_file(other, tab.downloads()[0].body)
  expect spelled_by(other, court_veshti) == "ph-a-n"
}

// Lists the letters whose strokes differ from the example's.
fn reshaped(tab: BrowserTab) -> List<Text> {
  (before, after) = (Scripts(example_family()), Scripts(stored_family(tab)))
  after.family.subtree(old_aru).flat_map(id => {
    after.alphabet(id)
      .filter(letter => letter.shape != letter_for(before.alphabet(id), letter.sound)?.shape)
      .map(letter => "{letter.sound} in {after.family.name_of(id)}")
  })
}

test "Copy again changes one letter and its descendants, until it's restored" {
  set_time_limit(120s)
  tab = open_tab("/")
  tab.type("Sentence to write", "e")
  tab.click("Pick e")
  expect tab.is_disabled("Restore")
  var copies: List<Text> = [ink_in(tab, labeled("Pick e"))]
  for _ in 0..2 {
    tab.click("Copy again")
    expect reshaped(tab) == ["e in River Hand", "e in Court Veshti", "e in Isle Round"]
    expect not copies.has(ink_in(tab, labeled("Pick e")))
    copies.push(ink_in(tab, labeled("Pick e")))
  }

  expect tab.attribute(css(".tools .on-brush .body"), "d")
    == tab.attribute(css("{labeled("Pick e")} .body"), "d")
  lower = first_word(tab, "Isle Round")
  tab.reload()
  expect ink_in(tab, labeled("Pick e")) == copies[2] and first_word(tab, "Isle Round") == lower
  tab.click("Pick e")
  tab.click("Restore")
  expect stored_family(tab) == example_family() and ink_in(tab, labeled("Pick e")) == copies[0]
  tab.click("Undo")
  expect ink_in(tab, labeled("Pick e")) == copies[2]
}

test "a gained letter can be copied again, and taking it back leaves no trace" {
  tab = open_tab("/")
  try_gain(tab, "th", "t")
  first = ink_in(tab, labeled("Pick th"))
  tab.click("Copy again")
  expect ink_in(tab, labeled("Pick th")) != first
  expect reshaped(tab) == ["th in River Hand", "th in Court Veshti", "th in Isle Round"]
  tab.click("Take back: Gains “th” from t")
  expect stored_family(tab) == example_family()
}

test "other scribes, new letters and a branch's settings keep every gain and drop" {
  made = [reforms.gain("th", "t"), reforms.drop("c", ["k"])]
  tab = open_with(example_with(made.map(reform => (river_hand, reform))))
  click_all(tab, ["Try other scribes", "New letters", "Knife"])
  tab.type("Generations of copying", "1")
  expect stored_family(tab).branches.get(river_hand)?.reforms == made and lapsed_cards(tab) == []
}

test "gains, drops and Take back start from what another tab has just saved" {
  tab = open_with(example_with([(river_hand, reforms.gain("th", "t"))]))
  try_gain(tab, "sh", "s")
  change_unheard(tab, it => it.take_back(river_hand, 0))
  tab.click("Take back: Gains “sh” from s")
  expect stored_family(tab) == example_family()
  change_unheard(tab, it => _ = it.add_reform(river_hand, reforms.gain("ks", "x")))
  try_drop(tab, "x", "ks")
  expect listed(tab) == ["Gains “ks” from x", "Drops “x” as ks"]
  change_unheard(tab, it => _ = it.add_reform(river_hand, reforms.gain("th", "h")))
  try_gain(tab, "th", "t")
  expect problems(tab) == ["There’s already a letter for “th”."]
}

test "the panel and a lapse fit a phone, however long the names and sounds" {
  set_time_limit(120s)
  var family = example_with([
    (river_hand, reforms.gain("語語語", "w")),
    (river_hand, reforms.drop("x", ["語語語", "語語語", "語語語"])),
    (river_hand, reforms.gain("mmm", "a")),
  ])
  family.rename(old_aru, "W".repeat(32))
  family.remove_letter("a")
  tab = open_with(family)
  tab.resize(360, 740)
  expect listed(tab).size == 4 and tab.is_visible("1 lapsed")
  tab.click("Pick dropped x")
  for label in ["Your sentence", "Comparison chart", "Life of a letter"] {
    tab.click(label)
    expect not tab.overflows_horizontally(css("html, .letters, .letters li"))
  }
}

fn mark_buttons(tab: BrowserTab) -> List<Text> { tab.texts(css(".letters > button")) }
fn mark_notes(tab: BrowserTab) -> List<Text> { tab.texts(css(".letters > small")) }

// Selects a script, and checks that its panel draws a letter with just these marks.
fn expect_marks(tab: BrowserTab, id: ScriptId, sound: Str, marks: List<Sign>) {
  scripts = Scripts(stored_family(tab))
  letter = letter_for(scripts.alphabet(id), sound) else panic("no such letter")
  tab.click(scripts.family.name_of(id))
  expect ink_in(tab, labeled("Pick {sound}"))
    == ink_of(Letter { ..letter, marks }, scripts.family.school_of(id))
}

test "a bare letter has no mark on its card, in its panel, the sentence or the chart" {
  set_time_limit(120s)
  tab = open_tab("/")
  click_all(tab, ["Skarn Runes", "Pick l", "Leave off marks"])
  expect_marks(tab, skarn_runes, "l", [])
  expect_marks(tab, skarn_runes, "s", [:underdot])
  bare = ink_in(tab, labeled("Pick l"))
  expect ink_in(tab, ".script-card{labeled("Skarn Runes")} .letter:first-child") == bare
  expect ink_in(tab, "{labeled("Written in Skarn Runes")} {labeled("outlives")} g:nth-child(4)")
    == bare
  expect tab.count(css("{labeled("Written in Skarn Runes")} .mark")) == 2
  tab.click("Comparison chart")
  expect ink_in(tab, labeled("l in Skarn Runes")) == bare
  tab.click("Put marks back")
  expect stored_family(tab) == example_family() and mark_buttons(tab) == ["Leave off marks"]
  expect_marks(tab, skarn_runes, "l", [:underdot])
}

test "a bare letter has no mark in either picture, or in the font" {
  set_time_limit(120s)
  tab = open_tab("/")
  click_all(tab, ["Skarn Runes", "Pick l"])
  [l, s] = ["l", "s"].map(sound => ink_in(tab, labeled("Pick {sound}"))) else panic("there are two")
  click_all(tab, [
    "Leave off marks", "Download Skarn Runes", "This script, as a font (TTF)",
    "Download Skarn Runes", "This sentence, as a picture (SVG)", "Comparison chart",
    "Download chart",
  ])
  [font, sentence, chart] = tab.downloads() else panic("there should be three downloads")
  for picture in [sentence.text(), chart.text()] {
    expect picture.contains(ink_in(tab, labeled("Pick l"))) and not picture.contains(l)
    expect picture.contains(s)
  }

  example = Scripts(example_family())
  letters = example.alphabet(skarn_runes).map(it => if it.sound == "l" { it.bare() } else { it })
  expect written_by(font.body, :format_4, "lisz", letters, example.family.school_of(skarn_runes))
    == "l-i-s-z"
}

test "an inherited mark is left off in one script's last generation, and that's undone and saved" {
  set_time_limit(120s)
  tab = open_tab("/")
  tab.type("Sentence to write", "z")
  click_all(tab, ["Isle Round", "Pick z"])
  expect tab.count(css(".tools .mark")) == 6
  tab.click("Leave off marks")
  expect tab.count(css(".tools .mark")) == 0
  for id in [river_hand, court_veshti] { expect_marks(tab, id, "z", [:dot]) }
  dot = css("{labeled("Written in Isle Round")} .mark")
  tab.type("Time", "13")
  expect tab.is_visible("Generation 13 of 14") and tab.count(dot) == 1
  tab.type("Time", "14")
  expect tab.count(dot) == 0
  tab.click("Undo")
  expect tab.count(dot) == 1
  tab.click("Redo")
  expect tab.count(dot) == 0
  tab.reload()
  expect_marks(tab, isle_round, "z", [])

  choose_from_menu(tab, "Save to a file")
  other = open_tab("/", browser: "phone")
  open_file(other, tab.downloads()[0].body)
  expect_marks(other, isle_round, "z", [])
}

test "a gained letter's marks can be left off, until the gain is taken back" {
  set_time_limit(120s)
  tab = open_tab("/")
  try_gain(tab, "ch", "c")
  tab.click("Leave off marks")
  expect_marks(tab, isle_round, "ch", [])
  expect_marks(tab, court_veshti, "ch", [:cross])
  expect_marks(tab, river_hand, "ch", [])
  tab.click("Take back: Gains “ch” from c")
  try_gain(tab, "ch", "c")
  for id in [river_hand, court_veshti, isle_round] { expect_marks(tab, id, "ch", [:dot]) }
}

// River Hand gains "ch" from c, and Isle Round leaves off its marks and copies it again.
fn open_with_choices_for_ch() -> BrowserTab {
  tab = open_tab("/")
  try_gain(tab, "ch", "c")
  click_all(tab, ["Isle Round", "Leave off marks", "Copy again"])
  tab
}

test "a new letter doesn't get the choices that a descendant made for one that was taken back" {
  set_time_limit(120s)
  tab = open_with_choices_for_ch()
  chosen = stored_family(tab)
  click_all(tab, ["River Hand", "Take back: Gains “ch” from c"])
  try_gain(tab, "ch", "e")
  for id in [river_hand, court_veshti, isle_round] { expect_marks(tab, id, "ch", [:dot]) }
  expect mark_buttons(tab) == ["Leave off marks"] and tab.is_disabled("Restore")
  click_all(tab, ["Undo", "Undo", "Pick ch"])
  expect stored_family(tab) == chosen
  expect mark_buttons(tab) == ["Put marks back"] and tab.is_enabled("Restore")
}

test "a descendant's choices outlast a lapse of the gain" {
  set_time_limit(120s)
  tab = open_with_choices_for_ch()
  click_all(tab, ["Old Aru", "Edit c", "Delete"])
  expect lapsed_cards(tab) == ["River Hand"]
  expect add_sound(tab, "c") == []
  click_all(tab, ["Isle Round", "Pick ch"])
  expect mark_buttons(tab) == ["Put marks back"] and tab.is_enabled("Restore")
}

test "a descendant that still has a letter for the sound keeps its choices" {
  set_time_limit(120s)
  tab = open_tab("/")
  try_gain(tab, "ch", "c")
  tab.click("Old Aru")
  expect add_sound(tab, "ch") == []
  click_all(tab, ["Isle Round", "Copy again"])
  before = Scripts(stored_family(tab))
  click_all(tab, ["River Hand", "Take back: Gains “ch” from c", "Isle Round", "Pick ch"])
  expect Scripts(stored_family(tab)).alphabet(isle_round) == before.alphabet(isle_round)
  expect tab.is_enabled("Restore")
}

test "marks can be put back even if there are none to lose" {
  set_time_limit(120s)
  tab = open_tab("/")
  click_all(tab, ["Court Veshti", "Pick s", "Leave off marks"])
  for generations in ["2", "10"] {
    tab.type("Generations of copying", generations)
    expect_marks(tab, court_veshti, "s", [])
    expect mark_buttons(tab) == ["Put marks back"] and mark_notes(tab) == []
  }

  tab.click("Put marks back")
  expect_marks(tab, court_veshti, "s", [:bar])
}

test "neither button is offered for an unmarked letter, a dropped sound or the ancestor" {
  var family = example_family()
  family.set_bare(skarn_runes, Origin.inherited("l"), true)
  tab = open_with(family)
  tab.click("Skarn Runes")
  try_drop(tab, "l", "r")
  for label in ["Pick dropped l", "Pick a", "Old Aru"] {
    tab.click(label)
    expect not tab.is_visible("Leave off marks") and not tab.is_visible("Put marks back")
  }
}

test "the choice outlasts other scribes, a fresh copy, new letters and a branch's settings" {
  set_time_limit(120s)
  tab = open_tab("/")
  click_all(tab, ["Skarn Runes", "Pick l", "Leave off marks"])
  click_all(tab, ["Try other scribes", "Copy again", "Restore", "Brush", "New letters"])
  tab.type("Haste", "5")
  tab.type("Habit", "End letters with a tail")
  expect mark_buttons(tab) == ["Put marks back"]
}

test "marks that are still needed can't be left off, and come back while they're needed again" {
  set_time_limit(120s)
  tab = open_tab("/")
  click_all(tab, ["Pick z", "Leave off marks"])
  need = "“z” needs its marks while it’s 80% like “b”, which has none."
  expect problems(tab) == [need] and tab.is_disabled("Undo")
  tab.type("Generations of copying", "10")
  expect mark_notes(tab) == []
  tab.click("Leave off marks")
  tab.type("Generations of copying", "8")
  expect mark_buttons(tab) == ["Put marks back"] and mark_notes(tab) == ["Lapsed. {need}"]
  expect_marks(tab, river_hand, "z", [:dot])
  try_drop(tab, "b", "p")
  tab.click("Pick z")
  expect mark_buttons(tab) == ["Put marks back"] and mark_notes(tab) == []
  click_all(tab, ["Undo", "Put marks back"])
  expect stored_family(tab) == example_family() and mark_notes(tab) == []
}

test "leaving off marks starts from what another tab has just saved" {
  set_time_limit(120s)
  tab = open_with(example_family())
  school = example_family().school_of(river_hand) else panic("River Hand has a school")
  tab.click("Pick z")
  tab.type("Generations of copying", "10")
  change_unheard(tab, it => it.set_school(river_hand, school))
  tab.click("Leave off marks")
  expect stored_family(tab) == example_family() and problems(tab).size == 1

  click_all(tab, ["Skarn Runes", "Pick l"])
  theirs = [Origin.inherited("l"), Origin.inherited("s")]
  change_unheard(tab, family => for letter in theirs { family.set_bare(skarn_runes, letter, true) })
  tab.click("Leave off marks")
  for letter in theirs { expect_marks(tab, skarn_runes, letter.sound, []) }
}

test "both buttons and a refusal fit a phone" {
  set_time_limit(120s)
  tab = open_tab("/")
  tab.resize(360, 740)
  for label in ["Pick z", "Leave off marks", "Isle Round", "Leave off marks", "Life of a letter"] {
    tab.click(label)
    expect not tab.overflows_horizontally(css("html, .letters, .letters > button"))
  }

  expect mark_buttons(tab) == ["Put marks back"]
}
