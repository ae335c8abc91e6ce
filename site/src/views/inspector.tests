import test_tabs { BrowserTab, css, open_tab }
import ../helpers { click_all, expected_ink, first_word, ink_in, names_shown, stored_family }
import ../rules/ancestor { latin_sounds }
import ../rules/example { example_family, ledger_wedge, river_hand, temple_aru }
import ../rules/school { School }
import ../rules/scripts { Scripts }

with test_tabs

const names: List<Text> = [
  "Old Aru", "Temple Aru", "Skarn Runes", "Ledger Wedge", "River Hand", "Court Veshti",
  "Isle Round",
]

// The sentence is the whole alphabet in one word, so that it shows every stroke and every mark.
fn open_with_every_letter() -> BrowserTab {
  tab = open_tab("/")
  tab.type("Sentence to write", latin_sounds.join(""))
  expect tab.count(css(".writing .body")) == 7 * 26 and tab.count(css(".writing:has(.mark)")) == 6
  tab
}

fn scripts_changed_by(tab: BrowserTab, step: fn()) -> List<Text> {
  before = Map.of(names, name => (name, first_word(tab, name)))
  step()
  before.keys().filter(name => before.get(name) != first_word(tab, name))
}

test "each control changes its branch and that one's daughters, and nobody else" {
  set_time_limit(180s)
  tab = open_with_every_letter()
  branch: List<Text> = ["River Hand", "Court Veshti", "Isle Round"]
  expect scripts_changed_by(tab, () => tab.click("Knife")) == branch
  expect scripts_changed_by(tab, () => tab.type("Haste", "90")) == branch
  expect scripts_changed_by(tab, () => tab.type("Generations of copying", "3")) == branch
  expect scripts_changed_by(tab, () => tab.type("Habit", "End letters with a tail")) == branch
  tab.click("Court Veshti")
  expect scripts_changed_by(tab, () => tab.click("Try other scribes")) == ["Court Veshti"]
}

test "adding, naming and removing a branch changes no stroke or mark outside it" {
  set_time_limit(180s)
  tab = open_with_every_letter()
  expect scripts_changed_by(tab, () => tab.click("Add a daughter of Temple Aru")) == []
  expect scripts_changed_by(tab, () => tab.type("Name", "Frost")) == []
  tab.click("Temple Aru")
  expect scripts_changed_by(tab, () => tab.click("Remove branch")) == names[1..4]
}

test "each control saves one setting of the script that's selected, and nothing else" {
  set_time_limit(120s)
  var family = example_family()
  id = each(temple_aru, ledger_wedge)
  var school = family.school_of(id) else panic("a daughter has a school")
  tab = open_tab("/")
  tab.click(family.name_of(id))
  for control in [
    "Brush",
    "Haste",
    "Generations of copying",
    "Habit",
    "Try other scribes",
    "Name",
  ] {
    match control {
      "Brush" => {
        tab.click(control)
        school.tool = :brush
      }
      "Haste" => {
        tab.type(control, "90")
        school.haste = 90
      }
      "Generations of copying" => {
        tab.type(control, "3")
        school.generations = 3
      }
      "Habit" => {
        tab.type(control, "End letters with a tail")
        school.habit = :tails
      }
      "Try other scribes" => {
        tab.click(control)
        seed = stored_family(tab).school_of(id)?.seed else panic("a daughter has a school")
        expect replace(edit school.seed, seed) != seed
      }
      else => {
        tab.type(control, "Frost")
        family.rename(id, "Frost")
      }
    }

    family.set_school(id, school)
    expect stored_family(tab) == family
  }
}

test "the sentence is written by the school that the controls describe" {
  tab = open_tab("/")
  tab.type("Haste", "90")
  tab.type("Generations of copying", "3")
  tab.type("Habit", "Write from right to left")
  preview = ink_in(tab, ".tools .on-quill")
  tab.click("Quill")
  expect tab.texts(css(".reading span")) == ["90%, frantic", "3"]

  var family = example_family()
  family.set_school(river_hand, School {
    tool: :quill,
    habit: :leftward,
    haste: 90,
    generations: 3,
    seed: 1,
  })

  scripts = Scripts(family)
  expect first_word(tab, "River Hand")
    == ["k", "n", "i"].map(it => expected_ink(scripts, river_hand, it))
  expect tab.count(css(".writing.leftward")) == 1
  expect preview == expected_ink(scripts, river_hand, "a")
}

test "a daughter is added under her parent, and naming her is one step to undo" {
  tab = open_tab("/")
  tab.click("Add a daughter of Skarn Runes")
  expect tab.is_visible("Daughter of Skarn Runes")
  given_name = tab.value("Name")
  tab.type("Name", "Frost")
  expect names_shown(tab)[2..5] == ["Skarn Runes", "Frost", "Ledger Wedge"]
  tab.click("Undo")
  expect tab.value("Name") == given_name
  tab.press("ctrl+z")
  expect names_shown(tab) == names and tab.is_disabled("Undo")
  tab.click("Redo")
  tab.type("Name", " ")
  expect names_shown(tab)[3] == "Unnamed script" and tab.is_disabled("Redo")
}

test "removing a branch removes its descendants, until that's undone" {
  tab = open_tab("/")
  before = first_word(tab, "Isle Round")
  tab.click("Remove branch")
  expect tab.is_visible("Removed River Hand and 2 descendants. You can undo that.")
  expect names_shown(tab) == names[..4]
  expect tab.value("Name") == "Old Aru" and not tab.is_visible("Remove branch")
  tab.click("Undo")
  expect first_word(tab, "Isle Round") == before
}

test "a removal's notice counts the descendants, if there are any" {
  tab = open_tab("/")
  click_all(tab, ["Isle Round", "Remove branch"])
  expect tab.is_visible("Removed Isle Round. You can undo that.")
  click_all(tab, ["River Hand", "Remove branch"])
  expect tab.is_visible("Removed River Hand and 1 descendant. You can undo that.")
  expect tab.texts(css(".script-card[aria-pressed=true] strong")) == ["Old Aru"]
}

test "each degree of haste has its word" {
  set_time_limit(120s)
  tab = open_tab("/")
  for (haste, pace) in [
    (0, "reverent"), (15, "reverent"), (20, "careful"), (40, "careful"), (45, "brisk"),
    (65, "brisk"), (70, "hurried"), (85, "hurried"), (90, "frantic"),
  ] {
    tab.type("Haste", "{haste}")
    expect tab.texts(css(".reading span"))[0] == "{haste}%, {pace}"
  }
}

test "each drag of a slider is one step to undo" {
  tab = open_tab("/")
  tab.type("Haste", "10")
  tab.point_at("Haste", 100.0, 8.0)
  tab.pointer_down()
  for x in [150.0, 200.0, 330.0] { tab.point_at("Haste", x, 8.0) }
  tab.pointer_up()
  expect tab.value("Haste") == "100"
  tab.click("Undo")
  expect tab.value("Haste") == "10"
}

test "a full family says so" {
  set_time_limit(120s)
  tab = open_tab("/")
  for _ in 6..24 { tab.click("Add a daughter") }
  expect tab.is_disabled("Add a daughter") and names_shown(tab).size == 25
  expect tab.is_visible("A family has room for 24 descendants.")
}
