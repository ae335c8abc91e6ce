import json
import random
import test_tabs { BrowserTab, css, open_tab, wait }
import ../helpers {
  change_unheard, choose_from_menu, click_all, family_with_twins, first_word, names_shown,
  open_file, open_with, stored_family,
}
import ../rules/example { old_aru, river_hand, temple_aru }
import ../rules/family { Family }

with test_tabs

// Opens the example, and renames River Hand.
fn open_mine() -> BrowserTab {
  tab = open_tab("/")
  tab.type("Name", "Mine")
  tab
}

table Start | label: Str {
  invented  | "Start from an invented alphabet"
  blank     | "Start from a blank alphabet"
  example   | "Start from the example"
  file      | "Open a file…"
}

// The file has the unchanged example.
fn start(tab: BrowserTab, how: Start) {
  if how is :file {
    open_file(tab, json.encode(example_family()))
  } else {
    choose_from_menu(tab, how.label)
  }
}

fn dialog_titles(tab: BrowserTab) -> List<Text> { tab.texts(css("dialog h2")) }

const question = "Replace the family of Old Aru?"

test "the family and the sentence are the same after a reload" {
  tab = open_tab("/")
  tab.type("Sentence to write", "quartz")
  before = first_word(tab, "Isle Round")
  tab.click("New letters")
  tab.click("Stylus")
  changed = first_word(tab, "Isle Round")
  tab.reload()
  expect first_word(tab, "Isle Round") == changed and changed != before
  expect tab.value("Sentence to write") == "quartz"
}

test "two tabs build on each other's changes, and can't undo them" {
  (first, second) = (open_tab("/"), open_tab("/"))
  first.click("Knife")
  wait(1s)
  second.type("Haste", "5")
  wait(1s)
  expect first.is_visible("Knife · 5% haste") and second.is_visible("Knife · 5% haste")
  expect first.is_disabled("Undo")
}

const warning = "The family in this browser couldn’t be read, so this is the example."

test "a save that can't be read is reported" {
  tab = open_tab("/")
  tab.store(each(:unsent, :local), "family", "[]", is_heard: false)
  tab.reload()
  expect tab.is_visible(warning)
  tab.click("Quill")
  expect not tab.is_visible(warning)
}

test "a save that can't be read can be downloaded, and the warning stays" {
  tab = open_tab("/")
  tab.store(:unsent, "family", "[1,2", is_heard: false)
  tab.reload()
  tab.click("Download the saved text")
  expect tab.downloads().map(file => file.text()) == ["[1,2"] and tab.is_visible(warning)
}

test "whatever can't be read is downloaded exactly, wherever it was saved" {
  set_time_limit(120s)
  tab = open_tab("/")
  tab.store(:local, "family", "out of date")
  area = each<test_tabs.TabStorageArea>(:unsent, :local)
  pieces: List<Text> = ["\u{feff}", " ", "\r\n", "\u{0}", `"`, `\`, "\{", "e\u{301}", "🐉", "null"]
  var rng = random.new(0)
  for size in 0..20 {
    damaged = List.filled_by(size, _ => pieces[rng.below(pieces.size)]).join("")
    tab.store(area, "family", damaged)
    wait(1s)
    tab.click("Download the saved text")
    expect tab.downloads()[size].body == damaged.bytes and tab.stored(area, "family") == damaged
  }
}

test "choosing to start again, and then reloading, doesn't lose the family" {
  tab = open_mine()
  choose_from_menu(tab, "Start from a blank alphabet")
  tab.reload()
  expect names_shown(tab).size == 7 and names_shown(tab).has("Mine")
}

test "every way to start again asks first, and changes nothing if it's canceled" {
  set_time_limit(120s)
  tab = open_mine()
  mine = stored_family(tab)
  start(tab, Start.all[each(0..Start.all.size)])
  expect dialog_titles(tab) == [question] and stored_family(tab) == mine
  expect tab.texts(css("dialog button")) == ["Save to a file and replace", "Replace", "Cancel"]
  if each(true, false) { tab.click("Cancel") } else { tab.press("escape") }
  expect dialog_titles(tab) == [] and stored_family(tab) == mine and tab.downloads().is_empty()
  expect names_shown(tab).size == 7 and tab.value("Name") == "Mine"
}

test "the keys for undo and redo change nothing while the question is open" {
  tab = open_mine()
  click_all(tab, ["Quill", "Undo"])
  mine = stored_family(tab)
  start(tab, :blank)
  key = each("ctrl+z", "ctrl+shift+z")
  tab.press(key)
  expect stored_family(tab) == mine
  tab.click("Cancel")
  tab.press(key)
  expect stored_family(tab) != mine
}

test "nothing is asked if the family is the unchanged example" {
  tab = open_tab("/")
  how = Start.all[each(0..Start.all.size)]
  start(tab, how)
  expect dialog_titles(tab) == []
  expect names_shown(tab).size == if how is :invented | :blank { 1 } else { 7 }
}

test "nothing is asked if the new family is the same as the open one" {
  tab = open_with(family_with_twins())
  open_file(tab, json.encode(family_with_twins()))
  expect dialog_titles(tab) == [] and tab.is_disabled("Undo")
  open_file(tab, json.encode(example_family()))
  expect dialog_titles(tab) == ["Replace the family of Mother?"]
  tab.click("Replace")
  expect dialog_titles(tab) == [] and stored_family(tab) == example_family()
}

test "another tab's work on the example is asked about, even if this tab hasn't yet heard of it" {
  tab = open_with(example_family())
  change_unheard(tab, it => it.rename(old_aru, "Theirs"))
  start(tab, each(:blank, :example))
  expect dialog_titles(tab) == ["Replace the family of Theirs?"]
}

test "the file and the undo have what another tab changed while the question was open" {
  set_time_limit(120s)
  tab = open_mine()
  start(tab, :blank)
  if each(true, false) {
    other = open_tab("/")
    other.click("Temple Aru")
    other.type("Name", "Theirs")
  } else {
    change_unheard(tab, it => it.rename(temple_aru, "Theirs"))
  }

  var both = example_family()
  both.rename(temple_aru, "Theirs")
  both.rename(river_hand, "Mine")
  if each(true, false) {
    tab.click("Save to a file and replace")
    [file] = tab.downloads() else panic("there should be one download")
    expect file.name == "old-aru-family.json" and json.try_decode<Family>(file.text()) == both
  } else {
    tab.click("Replace")
    expect tab.downloads().is_empty()
  }

  expect dialog_titles(tab) == [] and names_shown(tab).size == 1
  expect tab.count(css(".originals .undrawn")) == 26
  tab.click("Undo")
  expect names_shown(tab).size == 7 and stored_family(tab) == both
}

test "the question fits a phone, however long the ancestor's name" {
  tab = open_with(Family("W".repeat(32)))
  tab.resize(360, 740)
  start(tab, :blank)
  expect not tab.overflows_horizontally(css("dialog"))
}

test "starting again can be undone" {
  tab = open_tab("/")
  tab.type("Name", "Mine")
  choose_from_menu(tab, "Start from a blank alphabet")
  tab.click("Replace")
  expect names_shown(tab).size == 1 and tab.count(css(".originals .undrawn")) == 26
  choose_from_menu(tab, "Start from an invented alphabet")
  tab.click("Replace")
  expect names_shown(tab).size == 1 and tab.count(css(".originals .body")) == 26
  choose_from_menu(tab, "Start from the example")
  tab.click("Replace")
  expect names_shown(tab)[4] == "River Hand"
  for _ in 0..3 { tab.click("Undo") }
  expect names_shown(tab)[4] == "Mine"
}

test "a saved file opens in another browser, and a damaged one changes nothing" {
  tab = open_tab("/")
  tab.click("New letters")
  choose_from_menu(tab, "Save to a file")
  saved = tab.downloads()[0]
  expect saved.name == "old-aru-family.json"

  other = open_tab("/", browser: "phone")
  other.add_file("cut.json", "application/json", saved.body[..500])
  other.add_file("whole.json", "application/json", saved.body)
  choose_from_menu(other, "Open a file…")
  other.drop_files(css(".drop-zone"), ["cut.json"])
  expect other.is_visible("That isn’t a family from this page, so nothing has changed.")
  expect other.stored(:unsent, "family") is none
  other.type("Choose a file", "whole.json")
  expect other.count(css("dialog")) == 0
  expect first_word(other, "Isle Round") == first_word(tab, "Isle Round")
  other.click("Undo")
  expect first_word(other, "Isle Round") != first_word(tab, "Isle Round")
}

test "a damaged file is refused without a question, and changes nothing" {
  set_time_limit(120s)
  tab = open_mine()
  (mine, whole) = (stored_family(tab), json.encode(example_family()))
  open_file(tab, match each("cut short", "id", "sound") {
    "cut short" => whole.first_bytes(500)
    "id" => whole.replace(`"next_id":7`, `"next_id":72057594037927936`)
    else => whole.replace(`"sound":"o"`, `"sound":"O"`)
  })

  expect dialog_titles(tab) == ["Open a family"]
  expect tab.is_visible("That isn’t a family from this page, so nothing has changed.")
  expect stored_family(tab) == mine
}
