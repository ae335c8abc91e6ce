// What becomes of the choices for a letter when its gain is taken back.
import test_tabs { BrowserTab, open_tab }
import ../helpers { add_sound, click_all, stored_family }
import ../rules/example { court_veshti, isle_round, river_hand }
import ../rules/reforms { gain }
import ../rules/scripts { Scripts }
import ./letters_form { expect_marks, lapsed_cards, mark_buttons, try_gain }

with test_tabs

test "a gained letter's marks can be left off, until the gain is taken back" {
  set_time_limit(120s)
  tab = open_tab("/")
  try_gain(tab, "ch", "c")
  tab.click("Leave off marks")
  expect_marks(tab, isle_round, "ch", [])
  expect_marks(tab, court_veshti, "ch", [:cross])
  expect_marks(tab, river_hand, "ch", [])
  tab.click("Take back: Gains “ch” from c")
  try_gain(tab, "ch", "c")
  for id in [river_hand, court_veshti, isle_round] { expect_marks(tab, id, "ch", [:dot]) }
}

// River Hand gains "ch" from c, and Isle Round leaves off its marks and copies it again.
fn open_with_choices_for_ch() -> BrowserTab {
  tab = open_tab("/")
  try_gain(tab, "ch", "c")
  click_all(tab, ["Isle Round", "Leave off marks", "Copy again"])
  tab
}

test "a new letter doesn't get the choices that a descendant made for one that was taken back" {
  set_time_limit(120s)
  tab = open_with_choices_for_ch()
  chosen = stored_family(tab)
  click_all(tab, ["River Hand", "Take back: Gains “ch” from c"])
  try_gain(tab, "ch", "e")
  for id in [river_hand, court_veshti, isle_round] { expect_marks(tab, id, "ch", [:dot]) }
  expect mark_buttons(tab) == ["Leave off marks"] and tab.is_disabled("Restore")
  click_all(tab, ["Undo", "Undo", "Pick ch"])
  expect stored_family(tab) == chosen
  expect mark_buttons(tab) == ["Put marks back"] and tab.is_enabled("Restore")
}

test "a descendant's choices outlast a lapse of the gain" {
  set_time_limit(120s)
  tab = open_with_choices_for_ch()
  click_all(tab, ["Old Aru", "Edit c", "Delete"])
  expect lapsed_cards(tab) == ["River Hand"]
  expect add_sound(tab, "c") == []
  click_all(tab, ["Isle Round", "Pick ch"])
  expect mark_buttons(tab) == ["Put marks back"] and tab.is_enabled("Restore")
}

test "a descendant that still has a letter for the sound keeps its choices" {
  set_time_limit(120s)
  tab = open_tab("/")
  try_gain(tab, "ch", "c")
  tab.click("Old Aru")
  expect add_sound(tab, "ch") == []
  click_all(tab, ["Isle Round", "Copy again"])
  before = Scripts(stored_family(tab))
  click_all(tab, ["River Hand", "Take back: Gains “ch” from c", "Isle Round", "Pick ch"])
  expect Scripts(stored_family(tab)).alphabet(isle_round) == before.alphabet(isle_round)
  expect tab.is_enabled("Restore")
}

test "a descendant whose own gain resumes keeps what it chose for the letter that was taken back" {
  set_time_limit(120s)
  tab = open_tab("/")
  tab.click("Isle Round")
  try_gain(tab, "ch", "k")
  tab.click("River Hand")
  try_gain(tab, "ch", "c")
  expect lapsed_cards(tab) == ["Isle Round"]
  click_all(tab, ["Isle Round", "Copy again", "River Hand", "Take back: Gains “ch” from c"])
  tab.click("Isle Round")
  expect tab.is_visible("The letter “ch”, from “k”") and tab.is_disabled("Restore")
  tab.click("River Hand")
  try_gain(tab, "ch", "e")
  tab.click("Isle Round")
  expect tab.is_visible("The letter “ch”") and tab.is_enabled("Restore")
}
