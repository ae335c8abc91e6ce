import test_tabs { BrowserTab, css, open_tab }
import ../helpers {
  add_sound, click_all, draw_stroke, expected_ink, first_word, ink_in, labeled, open_with,
  stored_family,
}
import ../rules/example { example_family, example_ids, example_with, temple_aru }
import ../rules/likeness { Shape }
import ../rules/reforms { drop, gain }
import ../rules/scripts { Scripts }
import ../rules/strokes { sketch }

with test_tabs

const square = css(".pad")
const letter_l = [(200.0, 200.0), (200.0, 800.0), (600.0, 800.0)]

fn open_ancestor() -> BrowserTab {
  tab = open_tab("/")
  tab.click("Old Aru")
  tab
}

test "a letter that's drawn is handed down to every script" {
  set_time_limit(120s)
  tab = open_ancestor()
  tab.type("Sentence to write", "k")
  tab.click("Edit k")
  tab.click("Clear")
  expect tab.count(css("figure .undrawn")) == 7 and tab.is_disabled("Lift stroke")
  draw_stroke(tab, letter_l)

  var family = example_family()
  family.redraw("k", sketch("00 06 46"))
  scripts = Scripts(family)
  for id in example_ids {
    expect first_word(tab, family.name_of(id)) == [expected_ink(scripts, id, "k")]
  }
}

test "a letter can be drawn with the keyboard alone" {
  tab = open_ancestor()
  tab.focus("Name")
  tab.press("tab")
  expect tab.is_focused("Drawing pad")
  for key in ["space", "down", "down", "space", "right", "right", "enter"] { tab.press(key) }
  expect stored_family(tab).originals[0].drawing[3..] == sketch("33 34 44")
}

test "the stroke that's lifted is the latest" {
  tab = open_ancestor()
  before = ink_in(tab, ".pad")
  draw_stroke(tab, letter_l)
  tab.click("Lift stroke")
  expect ink_in(tab, ".pad") == before
}

test "a click draws nothing, and nor does a second finger" {
  set_time_limit(120s)
  tab = open_ancestor()
  draw_stroke(tab, [(500.0, 500.0)])
  tab.finger_down(square, 300.0, 300.0)
  tab.finger_down(square, 700.0, 300.0, finger: 2)
  tab.finger_move(square, 700.0, 800.0, finger: 2)
  tab.finger_up(finger: 2)
  expect tab.is_disabled("Undo")
  tab.finger_move(square, 300.0, 1100.0)
  tab.finger_up()
  expect not tab.is_disabled("Undo") and tab.count(css(".trail")) == 0
}

test "the pad warns of a look-alike, and refuses an eleventh stroke" {
  set_time_limit(120s)
  tab = open_ancestor()
  for sound in ["a", "b"] {
    tab.click("Edit {sound}")
    tab.click("Clear")
    draw_stroke(tab, letter_l)
  }

  expect tab.is_visible("This is 100% like “a”, so scribes may add a mark.")
  for _ in 0..10 { draw_stroke(tab, letter_l[..2]) }
  expect tab.is_visible("A letter can have at most 10 strokes.")
  for _ in 0..10 { tab.click("Lift stroke") }
  expect tab.is_disabled("Lift stroke")
}

test "the page says so if a letter is drawn too small to survive" {
  tab = open_ancestor()
  tab.click("Edit k")
  tab.click("Clear")
  draw_stroke(tab, [(500.0, 700.0), (500.0, 770.0)])
  expect tab.is_visible("This wears away to nothing in Temple Aru, so draw it larger.")
  expect tab.has_text(css(labeled("Written in Temple Aru")), "Worn away: k")
  draw_stroke(tab, letter_l)
  expect tab.is_visible("Draw on the square to add a stroke.")
  expect not tab.has_text(css(labeled("Written in Temple Aru")), "Worn away")
}

test "a letter has worn away if all that's left is the line that it hangs from or stands on" {
  set_time_limit(120s)
  tab = open_ancestor()
  click_all(tab, ["Edit i", "Clear"])
  draw_stroke(tab, [(500.0, 465.0), (500.0, 535.0)])
  for habit in ["Hang letters from a line", "Link letters along the foot"] {
    tab.click("Temple Aru")
    tab.type("Habit", habit)
    tab.click("Old Aru")
    expect tab.is_visible("This wears away to nothing in Temple Aru, so draw it larger.")
    expect tab.texts(css("figcaption:has(.worn) strong")) == ["Temple Aru"]
    expect tab.texts(css(".worn")) == ["Worn away: i"]
  }

  tab.click("Temple Aru")
  tab.type("Habit", "End letters with a tail")
  expect tab.texts(css(".worn")) == []
}

test "the pad warns of a letter that only wears away under another sound" {
  tab = open_with(example_with([(temple_aru, drop("k", ["q"])), (temple_aru, gain("kh", "k"))]))
  click_all(tab, ["Old Aru", "Edit k", "Clear"])
  draw_stroke(tab, [(500.0, 700.0), (500.0, 770.0)])
  expect tab.is_visible("This wears away to nothing in Temple Aru, so draw it larger.")
  tab.click("Edit l")
  expect tab.is_visible("Draw on the square to add a stroke.")
}

test "inventing a letter can be undone" {
  tab = open_ancestor()
  before = ink_in(tab, ".pad")
  tab.click("Invent")
  expect ink_in(tab, ".pad") != before
  tab.click("Undo")
  expect ink_in(tab, ".pad") == before
}

// Returns the sounds of the other saved letters that are at least 80% like this one.
fn look_alikes(tab: BrowserTab, sound: Str) -> List<Text> {
  letters = stored_family(tab).originals
  own = Shape(letters.first_where(it => it.sound == sound)?.drawing else panic("no such letter"))
  letters
    .filter(it => it.sound != sound and likeness(own, Shape(it.drawing)) >= 80)
    .map(it => "{it.sound}")
}

test "an invented letter is unlike all the others" {
  set_time_limit(120s)
  tab = open_ancestor()
  tab.click("Edit k")
  for _ in 0..20 {
    tab.click("Invent")
    expect look_alikes(tab, "k") == []
  }
}

test "a new sound is written as one letter, until it's deleted" {
  tab = open_ancestor()
  tab.type("Sentence to write", "thorn")
  expect add_sound(tab, " TH") == [] and tab.value("New sound") == ""
  expect first_word(tab, "Isle Round").size == 4
  expect first_word(tab, "Old Aru")[0] == ink_in(tab, ".pad")
  expect add_sound(tab, "th") == ["There’s already a letter for “th”."]
  expect add_sound(tab, each("t h", "t\u{a0}h", "thorn"))
    == ["A sound is 1 to 3 characters, with no spaces."]
  tab.click("Delete")
  expect first_word(tab, "Isle Round").size == 5
}

test "each of a letter's controls changes that letter alone" {
  tab = open_ancestor()
  tab.click("Edit k")
  control = each("Clear", "Lift stroke", "Invent", "Delete")
  tab.click(control)
  (before, after) = (example_family().originals, stored_family(tab).originals)
  expect after.filter(it => it.sound != "k") == before.filter(it => it.sound != "k")
  expect after != before and after.size == if control == "Delete" { 25 } else { 26 }
}

test "an alphabet can be filled, and emptied" {
  set_time_limit(180s)
  tab = open_ancestor()
  for number in 26..48 {
    expect add_sound(tab, "{number}") == [] and look_alikes(tab, "{number}") == []
  }

  expect add_sound(tab, "!") == ["An alphabet has room for 48 letters."]
  for _ in 0..48 { tab.click("Delete") }
  expect tab.is_visible("This alphabet has no letters. Add one below.")
  tab.click("River Hand")
  expect tab.is_visible("Chisel")
}

test "the letter's name is off the pad, where no stroke can touch it" {
  tab = open_tab("/")
  tab.resize(each(1400, 390), 900)
  tab.click("Old Aru")
  tab.click("Edit k")
  expect not tab.bounding_box(css(".name", showing: "k")).overlaps(tab.bounding_box(square))
}
