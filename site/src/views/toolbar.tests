import test_tabs { BrowserTab, css, open_tab, wait }
import ../helpers { first_word }

with test_tabs

fn choose(tab: BrowserTab, item: Str) {
  tab.click("Family")
  tab.click(item)
}

fn names_shown(tab: BrowserTab) -> List<Text> { tab.texts(css(".script-card strong")) }

// Opens the example, and renames River Hand.
fn open_mine() -> BrowserTab {
  tab = open_tab("/")
  tab.type("Name", "Mine")
  tab
}

test "the family and the sentence are the same after a reload" {
  tab = open_tab("/")
  tab.type("Sentence to write", "quartz")
  before = first_word(tab, "Isle Round")
  tab.click("New letters")
  tab.click("Stylus")
  changed = first_word(tab, "Isle Round")
  tab.reload()
  expect first_word(tab, "Isle Round") == changed and changed != before
  expect tab.value("Sentence to write") == "quartz"
}

test "two tabs build on each other's changes, and can't undo them" {
  (first, second) = (open_tab("/"), open_tab("/"))
  first.click("Knife")
  wait(1s)
  second.type("Haste", "5")
  wait(1s)
  expect first.is_visible("Knife · 5% haste") and second.is_visible("Knife · 5% haste")
  expect first.is_disabled("Undo")
}

test "a save that can't be read is reported" {
  tab = open_tab("/")
  tab.store(each(:unsent, :local), "family", "[]", is_heard: false)
  tab.reload()
  warning = "The family in this browser couldn’t be read, so this is the example."
  expect tab.is_visible(warning)
  tab.click("Quill")
  expect not tab.is_visible(warning)
}

test "choosing to start again, and then reloading, doesn't lose the family" {
  tab = open_mine()
  choose(tab, "Start from a blank alphabet")
  tab.reload()
  expect names_shown(tab).size == 7 and names_shown(tab).has("Mine")
}

test "starting again can be undone" {
  tab = open_tab("/")
  tab.type("Name", "Mine")
  choose(tab, "Start from a blank alphabet")
  expect tab.count(css(".script-card")) == 1 and tab.count(css(".originals .undrawn")) == 26
  choose(tab, "Start from an invented alphabet")
  expect tab.count(css(".script-card")) == 1 and tab.count(css(".originals .body")) == 26
  choose(tab, "Start from the example")
  expect tab.texts(css(".script-card strong"))[4] == "River Hand"
  for _ in 0..3 { tab.click("Undo") }
  expect tab.texts(css(".script-card strong"))[4] == "Mine"
}

test "a saved file opens in another browser, and a damaged one changes nothing" {
  tab = open_tab("/")
  tab.click("New letters")
  choose(tab, "Save to a file")
  saved = tab.downloads()[0]
  expect saved.name == "old-aru-family.json"

  other = open_tab("/", browser: "phone")
  other.add_file("cut.json", "application/json", saved.body[..500])
  other.add_file("whole.json", "application/json", saved.body)
  choose(other, "Open a file…")
  other.drop_files(css(".drop-zone"), ["cut.json"])
  expect other.is_visible("That isn’t a family from this page, so nothing has changed.")
  expect other.stored(:unsent, "family") is none
  other.type("Choose a file", "whole.json")
  expect other.count(css("dialog")) == 0
  expect first_word(other, "Isle Round") == first_word(tab, "Isle Round")
  other.click("Undo")
  expect first_word(other, "Isle Round") != first_word(tab, "Isle Round")
}
