import test_tabs { css, open_tab }
import ./font/reader { written_by }
import ./helpers {
  click_all, family_with_twins, labeled, names_shown, open_with, spelled_by, stored_family,
}
import ./rules/family { Family, ancestor_id }

with test_tabs

test "README.md's example runs as shown" {
  set_time_limit(120s)
  tab = open_tab("/")
  expect names_shown(tab)[0] == "Old Aru" and tab.count(css("figure")) == 7
  expect tab.value("Sentence to write") == "Ink outlives kings"
  tab.click("Add a daughter of River Hand")
  expect tab.is_visible("Daughter of River Hand")
  tab.type("Name", "Marsh Hand")
  tab.click("Quill")
  tab.type("Haste", "70")
  expect tab.texts(css(".script-card{labeled("Marsh Hand")} small")) == ["Quill · 70% haste"]
  tab.type("Sentence to write", "The tide keeps no ledger")
  scripts = Scripts(stored_family(tab))
  ids = scripts.family.subtree(ancestor_id)
  expect ids.map(id => spelled_by(tab, id))
    == List.filled(8, "t-h-e t-i-d-e k-e-e-p-s n-o l-e-d-g-e-r")
  click_all(tab, ["Download Marsh Hand", "This script, as a font (TTF)"])
  [font] = tab.downloads() else panic("there should be one download")
  expect font.name == "marsh-hand.ttf"
  expect written_by(
    font.body,
    :format_4,
    "tide",
    scripts.alphabet(ids[7]),
    scripts.family.school_of(ids[7]),
  ) == "t-i-d-e"
}

test "every panel fits a phone" {
  tab = open_tab("/")
  tab.resize(360, 740)
  for label in Panel.all.map(panel => panel.label) + ["Old Aru"] {
    tab.click(label)
    expect not tab.overflows_horizontally(css("html"))
  }
}

test "the warning of unsaved work stays in view, and covers no control that has the focus" {
  set_time_limit(120s)
  (width, height) = (each(320, 390, 960, 1400), 600)
  tab = open_tab("/")
  tab.resize(width, height)
  tab.set_storage_full(true)
  tab.click("Add a daughter of Old Aru")
  tab.scroll_by(css("figure:last-child"), 0.0, 9999.0)
  warning = tab.bounding_box(css(".unsaved"))
  expect tab.bounding_box(css(".masthead")).y < -500.0
  expect warning.y == 0.0 and warning.height < 100.0
  expect not tab.overflows_horizontally(css("html, .unsaved"))

  // Going backward brings each control in from the top, where the warning is.
  tab.focus("Download Old Aru")
  var has_reached_warning = false
  for _ in 0..80 {
    tab.press("shift+tab")
    has_reached_warning = tab.is_focused("Download the family")
    if has_reached_warning { break }
    control = tab.bounding_box(css(":focus"))
    expect not control.overlaps(tab.bounding_box(css(".unsaved"))) and control.y < F64(height)
  }

  expect has_reached_warning
}

test "every panel has something to say about a family with no letters or daughters" {
  tab = open_with(Family("Silence"))
  expect tab.is_visible("Press + under the ancestor to hand it down to its first daughter.")
  expect tab.is_visible("Left out, for want of a letter: i n k o u t l v e s g")
  tab.click("Comparison chart")
  expect tab.is_visible("The ancestor has no letters.")
  tab.click("Life of a letter")
  expect tab.is_visible("Give the ancestor a letter, and you can follow it here.")
  tab.click("Marks")
  expect tab.is_visible("Add a daughter, and her scribes’ marks will be listed here.")
}

test "nothing breaks under random use" {
  set_time_limit(300s)
  open_with(family_with_twins()).run_random_steps(200)
}

test "whatever the page saves is in the one area that outlasts a crash of the browser" {
  set_time_limit(300s)
  tab = open_tab("/")
  tab.type("Sentence to write", "Kept")
  tab.click("Quill")
  tab.run_random_steps(40)
  expect tab.stored_keys(:local) == [] and tab.stored_keys(:session) == []
  expect tab.stored_keys(:unsent).has("family") and tab.stored_keys(:unsent).has("sentence")
}
