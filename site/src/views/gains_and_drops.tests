// Gaining and dropping a daughter's letters: what's written then, what's refused, and what lapses.
import test_tabs { css, open_tab }
import ../helpers {
  add_sound, choose_from_menu, click_all, ink_in, labeled, open_file, open_with, spelled_by,
  stored_family,
}
import ../rules/ancestor { Original, Sound }
import ../rules/example { court_veshti, example_family, example_with, isle_round, river_hand }
import ../rules/reforms { drop, gain }
import ./letters_form { lapsed_cards, listed, problems, try_drop, try_gain }

with test_tabs

test "a letter can be gained from one that's dropped here, and a dropped sound lower down" {
  set_time_limit(120s)
  tab = open_tab("/")
  tab.type("Sentence to write", "chin shin qþ")
  try_drop(tab, "q", "k")
  try_gain(tab, "þ", "q")
  try_gain(tab, "sh", "s")
  try_drop(tab, "c", "s")
  expect spelled_by(tab, river_hand) == "s-h-i-n sh-i-n k-þ"
  try_gain(tab, "c", "g")
  expect problems(tab) == ["Old Aru already has a letter for “c”."]
  tab.click("Isle Round")
  expect problems(tab) == [] and not tab.texts(css(".gain option")).has("q")
  try_gain(tab, "c", "g")
  expect spelled_by(tab, isle_round) == "c-h-i-n sh-i-n k-þ"
}

test "a drop is refused if an earlier one would need four letters" {
  set_time_limit(120s)
  tab = open_tab("/")
  tab.type("Sentence to write", "exact")
  try_drop(tab, "c", "k")
  try_drop(tab, "x", "ks")
  expect tab.is_visible("24 letters") and tab.is_visible("“x” is written as k-s")
  tab.click("Isle Round")
  expect tab.is_visible("24 letters") and listed(tab) == []
  try_drop(tab, "k", "q")
  try_drop(tab, "s", "zzz")
  expect problems(tab) == ["“x” would need more than 3 letters."]
  expect spelled_by(tab, isle_round) == "e-q-s-a-q-t"
  try_drop(tab, "s", "zz")
  expect spelled_by(tab, isle_round) == "e-q-z-z-a-q-t" and problems(tab) == []
  expect listed(tab) == ["Drops “k” as q", "Drops “s” as z-z"]
}

test "what can't be done is refused with its reason, and changes nothing" {
  tab = open_tab("/")
  for (sound, problem) in [
    ("e", "Old Aru already has a letter for “e”."),
    ("abcd", "A sound is 1 to 3 characters, with no spaces."),
  ] {
    try_gain(tab, sound, "a")
    expect problems(tab) == [problem]
  }

  tab.type("Sound to gain", "")
  for (stand_in, problem) in [
    ("c", "There’s no other letter for “c”."),
    ("k!", "There’s no other letter for “!”."),
    ("й", "There’s no other letter for “й”."),
    ("kkkk", "“c” would need more than 3 letters."),
    ("", "Type a stand-in of 1 to 3 letters."),
  ] {
    try_drop(tab, "c", stand_in)
    expect problems(tab) == [problem]
  }

  expect tab.is_disabled("Undo") and tab.stored(:unsent, "family") is none
}

test "a full alphabet has to drop a letter before it gains one, and there are 20 in all" {
  set_time_limit(120s)
  var family = example_family()
  for i in 26..48 {
    expect family.add_letter(Original { sound: Sound("{i}"), drawing: [] })
  }

  for i in 26..44 {
    expect family.add_reform(isle_round, drop(Sound("{i}"), ["a"])) is none
  }

  tab = open_with(family)
  try_gain(tab, "th", "t")
  expect problems(tab) == ["An alphabet has room for 48 letters."] and tab.is_disabled("Undo")
  try_drop(tab, "c", "k")
  try_gain(tab, "th", "t")
  expect listed(tab) == ["Drops “c” as k", "Gains “th” from t"]

  tab.click("Isle Round")
  for sound in ["sh", "ch", "zh"] { try_gain(tab, sound, "s") }
  try_drop(tab, "x", "ks")
  expect problems(tab) == List.filled(2, "A daughter can have 20 gains and drops in all.")
  expect listed(tab).size == 20 and listed(tab).last() == "Gains “ch” from s"
}

test "a gain or a drop lapses while it's impossible, and then resumes" {
  set_time_limit(120s)
  tab = open_tab("/")
  tab.type("Sentence to write", "cat")
  tab.click("Isle Round")
  try_gain(tab, "ng", "n")
  try_drop(tab, "c", "k")
  gained = ink_in(tab, labeled("Pick ng"))
  expect spelled_by(tab, isle_round) == "k-a-t" and lapsed_cards(tab) == []

  tab.click("River Hand")
  try_drop(tab, "k", "q")
  expect spelled_by(tab, isle_round) == "c-a-t" and lapsed_cards(tab) == ["Isle Round"]
  tab.click("Isle Round")
  expect listed(tab)[1..] == ["Drops “c” as k", "Lapsed. There’s no other letter for “k”."]
  tab.click("River Hand")
  tab.click("Take back: Drops “k” as q")
  expect spelled_by(tab, isle_round) == "k-a-t" and lapsed_cards(tab) == []

  tab.click("Old Aru")
  expect add_sound(tab, "ng") == []
  tab.click("Isle Round")
  expect listed(tab)[1] == "Lapsed. River Hand already has a letter for “ng”."
  expect tab.count(css(labeled("Pick ng"))) == 1 and tab.is_visible("The letter “ng”")
  click_all(tab, ["Old Aru", "Delete", "Isle Round"])
  expect ink_in(tab, labeled("Pick ng")) == gained and lapsed_cards(tab) == []
}

test "a stand-in isn't spelled again when its letter goes, and all of it is saved" {
  set_time_limit(120s)
  tab = open_tab("/")
  tab.type("Sentence to write", "fan")
  tab.click("Court Veshti")
  try_gain(tab, "ph", "p")
  try_drop(tab, "f", "ph")
  expect spelled_by(tab, court_veshti) == "ph-a-n"
  tab.click("Take back: Gains “ph” from p")
  expect spelled_by(tab, court_veshti) == "f-a-n" and lapsed_cards(tab) == ["Court Veshti"]
  tab.click("Undo")
  tab.reload()
  expect spelled_by(tab, court_veshti) == "ph-a-n"

  choose_from_menu(tab, "Save to a file")
  other = open_tab("/", browser: "phone")
  other.type("Sentence to write", "fan")
  open_file(other, tab.downloads()[0].body)
  expect spelled_by(other, court_veshti) == "ph-a-n"
}

test "other scribes, new letters and a branch's settings keep every gain and drop" {
  made = [gain("th", "t"), drop("c", ["k"])]
  tab = open_with(example_with(made.map(reform => (river_hand, reform))))
  click_all(tab, ["Try other scribes", "New letters", "Knife"])
  tab.type("Generations of copying", "1")
  expect stored_family(tab).branches.get(river_hand)?.reforms == made and lapsed_cards(tab) == []
}
