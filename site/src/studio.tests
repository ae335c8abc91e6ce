import json
import test_tabs { BrowserTab, css, open_tab, role }
import ./helpers { family_with_twins, open_with }

with test_tabs

fn stored_family(tab: BrowserTab) -> Family {
  json.try_decode<Family>(tab.stored(:local, "family") else "") else panic("no family is saved")
}

fn names_shown(tab: BrowserTab) -> List<Text> { tab.texts(css(".script-card strong")) }

// Saves a change as another tab would, but before this one has had word of it.
fn rename_unheard(tab: BrowserTab, name: Str) {
  var theirs = stored_family(tab)
  theirs.rename(ancestor_id, name)
  tab.store(:local, "family", json.encode(theirs), is_heard: false)
}

test "a change keeps another tab's work, even if this tab hasn't yet heard of that" {
  tab = open_with(family_with_twins())
  rename_unheard(tab, "Theirs")
  tab.click("Quill")
  expect stored_family(tab).ancestor_name == "Theirs" and names_shown(tab)[0] == "Theirs"
  expect stored_family(tab).school_of(2)?.tool == :quill
  tab.click("Undo")
  expect stored_family(tab).ancestor_name == "Theirs" and tab.is_visible("Knife · 0% haste")
}

test "undo and redo keep another tab's work, even if this tab hasn't yet heard of that" {
  tab = open_with(family_with_twins())
  for label in ["Quill", "Brush", "Undo"] { tab.click(label) }
  rename_unheard(tab, "Theirs")
  theirs = stored_family(tab)
  tab.click(each("Undo", "Redo"))
  expect stored_family(tab) == theirs and names_shown(tab)[0] == "Theirs"
  expect tab.is_disabled("Undo") and tab.is_disabled("Redo")
}

test "changes that can't be saved are reported, stay on the page, and are saved with the next" {
  tab = open_with(family_with_twins())
  tab.set_storage_full(true)
  tab.click("Quill")
  tab.type("Haste", "5")
  expect tab.has_text(role(:alert), "couldn't be saved") and tab.is_visible("Quill · 5% haste")
  expect stored_family(tab) == family_with_twins()
  tab.set_storage_full(false)
  tab.type("Haste", "10")
  tab.reload()
  expect tab.is_visible("Quill · 10% haste")
}
