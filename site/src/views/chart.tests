import random
import test_tabs { BrowserTab, css, open_tab, role }
import ../helpers {
  choose_from_menu, click_all, expected_ink, family_of_look_alikes, family_with_twins, ink_in,
  ink_of, ink_of_look_alikes, is_clear_above, is_inside, labeled, names_shown, open_with,
  open_with_tails, with_rim,
}
import ../ink/glyphs { Glyph, path_data }
import ../rules/example {
  court_veshti, example_family, example_ids, example_with, isle_round, river_hand, skarn_runes,
  temple_aru,
}
import ../rules/reforms { drop, gain }
import ../rules/scripts { Scripts }

with test_tabs

test "each cell shows its own script's letter, in that script's ink" {
  set_time_limit(120s)
  tab = open_tab("/")
  tab.click("Comparison chart")
  family = example_family()
  scripts = Scripts(family)
  expect tab.texts(css(".chart thead th")) == [
    "Sound", "Old Aru", "Temple Aru", "Skarn Runes", "Ledger Wedge", "River Hand", "Court Veshti",
    "Isle Round",
  ]
  for id in example_ids {
    for letter in scripts.alphabet(id) {
      cell = `.chart [aria-label="` + "{letter.sound} in {family.name_of(id)}" + `"]`
      glyph = Glyph(letter, family.school_of(id))
      expect tab.attribute(css("{cell} .body"), "d") == path_data(glyph.body)
      expect tab.count(css("{cell} .mark")) == min(letter.marks.size, 1)
      expect ink_in(tab, cell) == ink_of(letter, family.school_of(id))
    }
  }
}

fn row_texts(tab: BrowserTab, number: Int) -> List<Text> {
  tab.texts(css(".chart tbody tr > *"))[8 * (number - 1)..8 * number]
}

test "a gained sound has a row after the ancestor's, in the order of the columns" {
  set_time_limit(120s)
  family = example_with([
    (river_hand, gain("sh", "s")),
    (skarn_runes, gain("ng", "n")),
    (temple_aru, gain("th", "t")),
    (court_veshti, gain("ng", "g")),
    (isle_round, drop("sh", ["s", "h"])),
  ])
  (tab, scripts) = (open_with(family), Scripts(family))
  tab.click("Comparison chart")
  expect tab.count(css(".chart tbody tr")) == 29
  expect row_texts(tab, 27) == ["th", "—", "from t", "", "", "—", "—", "—"]
  expect row_texts(tab, 28) == ["ng", "—", "—", "from n", "—", "—", "from g", "—"]
  expect row_texts(tab, 29) == ["sh", "—", "—", "—", "—", "from s", "", "as s-h"]
  expect ink_in(tab, labeled("th in Skarn Runes")) == expected_ink(scripts, skarn_runes, "th")
  expect ink_in(tab, labeled("ng in Court Veshti")) == expected_ink(scripts, court_veshti, "ng")
  expect is_clear_above(
    tab,
    "{labeled("th in Temple Aru")} path",
    "{labeled("th in Temple Aru")} + i",
  )
}

test "a dropped letter's cell has its stand-in, until the sound is gained again" {
  set_time_limit(120s)
  family = example_with([
    (river_hand, drop("c", ["k"])),
    (river_hand, drop("x", ["k", "s"])),
    (isle_round, drop("k", ["q"])),
    (court_veshti, gain("c", "g")),
  ])
  (tab, scripts) = (open_with(family), Scripts(family))
  tab.click("Comparison chart")
  expect tab.count(css(".chart tbody tr")) == 26
  expect row_texts(tab, 3) == ["c", "", "", "", "", "as k", "from g", "as q"]
  expect row_texts(tab, 24) == ["x", "", "", "", "", "as k-s", "as k-s", "as q-s"]
  for sound in ["c", "d", "z"] {
    expect ink_in(tab, labeled("{sound} in Court Veshti"))
      == expected_ink(scripts, court_veshti, sound)
  }
}

test "each of the eight marks is drawn in the cell that it belongs to, by every tool" {
  set_time_limit(120s)
  family = family_of_look_alikes(:plain, 11)
  tab = open_with(family)
  tab.click("Comparison chart")
  for id, branch in family.branches {
    cells = family.originals.map(original => labeled("{original.sound} in {branch.name}"))
    expect cells.map(cell => ink_in(tab, cell)) == ink_of_look_alikes(family, id)
  }
}

test "the marks below tailed letters are whole, and inside their own cells" {
  set_time_limit(120s)
  tab = open_with_tails(each(1400, 390))
  tab.click("Comparison chart")
  for sound in ["v", "h", "i"] {
    cell = "td:has({labeled("{sound} in Isle Round")})"
    expect is_inside(with_rim(tab.bounding_box(css("{cell} .mark"))), tab.bounding_box(css(cell)))
    expect is_clear_above(tab, "{cell} .body", "{cell} .mark")
  }
}

test "every tool's eight marks are whole, with tails and with loops" {
  set_time_limit(120s)
  tab = open_with(family_of_look_alikes(each(:tails, :loops), 9))
  tab.resize(each(1400, 390), 900)
  tab.click("Comparison chart")
  marks = tab.bounding_boxes(css(".chart .mark"))
  cells = tab.bounding_boxes(css(".chart td:has(.mark)"))
  expect marks.size == 48
  for i, mark in marks { expect is_inside(with_rim(mark), cells[i]) }
}

fn expect_equal_columns(tab: BrowserTab, count: Int) {
  cells = tab.bounding_boxes(css(".chart td:has([aria-label^='a in '])"))
  expect cells.size == count
  expect cells.all(cell => cells.all(other => cell.width - other.width <= 1.0))
}

test "the example's seven columns are equally wide" {
  tab = open_tab("/")
  tab.resize(1400, 900)
  tab.click("Comparison chart")
  expect_equal_columns(tab, 7)
}

fn expect_whole_heading(tab: BrowserTab, name: Str) {
  expect not tab.overflows_horizontally(css(".chart th, .chart th *"))
  heading = tab.bounding_box(css(".chart th", text: name))
  expect is_inside(tab.bounding_box(css(".chart th > *", text: name)), heading)
}

test "a long name shows whole in its heading" {
  set_time_limit(120s)
  tab = open_tab("/")
  tab.resize(each(1400, 390), 900)
  tab.click("Old Aru")
  tab.type("Name", "The Very Old Tongue of the North")
  tab.click("Comparison chart")
  expect_whole_heading(tab, "The Very Old Tongue of the North")
}

test "columns are equal and names whole, whatever the window, the names and the columns shown" {
  set_time_limit(120s)
  names: List<Text> = ["W".repeat(32), "I", "a b c d e f g h i j k l m n o p", "Ж".repeat(20)]
  var family = family_of_look_alikes(:plain, 1)
  for id, name in names { family.rename(id, name) }
  tab = open_with(family)
  tab.resize(each(390, 1400, 1900), 900)
  tab.click("Comparison chart")
  tab.click("Columns")
  for i, hidden in ["Needle", "Quill", "Brush"] {
    tab.click(role(:checkbox, hidden))
    expect_equal_columns(tab, 6 - i)
    for name in names { expect_whole_heading(tab, name) }
  }
}

fn hide_column(tab: BrowserTab, name: Str) {
  tab.click("Columns")
  tab.click(role(:checkbox, name))
  tab.press("escape")
}

test "a hidden column comes back when its script is renamed, or the chart is left" {
  set_time_limit(120s)
  tab = open_tab("/")
  tab.click("Comparison chart")
  hide_column(tab, "River Hand")
  expect not tab.texts(css("thead th")).has("River Hand")
  tab.type("Name", "Reed Hand")
  expect tab.texts(css("thead th"))[5] == "Reed Hand"
  hide_column(tab, "Isle Round")
  expect tab.texts(css("thead th"))[1..] == names_shown(tab)[..6]
  click_all(tab, ["Marks", "Comparison chart"])
  expect tab.texts(css("thead th"))[1..] == names_shown(tab) and names_shown(tab).size == 7
}

test "hiding a script's column doesn't hide a script of the next family" {
  tab = open_with(family_with_twins())
  tab.click("Comparison chart")
  hide_column(tab, "Daughter")
  choose_from_menu(tab, "Start from the example")
  tab.click("Replace")
  expect tab.texts(css("thead th"))[..3] == ["Sound", "Old Aru", "Temple Aru"]
}

test "however the tree changes, the chart has a column for every script but those that were hidden" {
  set_time_limit(180s)
  tab = open_with(family_with_twins())
  tab.click("Comparison chart")
  var hidden = List<Text>(), rng = random.new(each(0..3))
  for _ in 0..12 {
    // The newest script is always hidden, so that whatever takes its place could be mistaken for
    // it.
    newest = tab.value("Name")
    if tab.is_visible("Remove branch") and tab.texts(css("thead th")).has(newest) {
      hide_column(tab, newest)
      hidden.push(newest)
    }

    match rng.below(4) {
      0 => if tab.is_enabled("Undo") { tab.click("Undo") }
      1 => {
        choose_from_menu(tab, "Start from a blank alphabet")
        tab.click("Replace")
      }
      else => tab.click("Add a daughter")
    }

    names = names_shown(tab)
    expect tab.texts(css("thead th"))[1..] == names.filter(name => not hidden.has(name))
  }
}
