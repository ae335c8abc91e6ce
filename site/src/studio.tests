import json
import random
import test_tabs { BrowserTab, css, open_blank_tab, open_tab, role }
import ./family_file { read_family }
import ./helpers {
  add_sound, change_unheard, choose_from_menu, click_all, draw_stroke, expected_ink,
  family_with_twins, first_word, granddaughter, names_shown, open_with, stored_family,
}
import ./rules/ancestor { Drawing, Original, Sound, max_letters }
import ./rules/school { School, Tool }
import ./rules/strokes { sketch }

with test_tabs

fn rename_unheard(tab: BrowserTab, name: Str) {
  change_unheard(tab, it => it.rename(ancestor_id, name))
}

test "a change keeps another tab's work, even if this tab hasn't yet heard of that" {
  tab = open_with(family_with_twins())
  rename_unheard(tab, "Theirs")
  tab.click("Quill")
  expect stored_family(tab).ancestor_name == "Theirs" and names_shown(tab)[0] == "Theirs"
  expect stored_family(tab).school_of(granddaughter)?.tool == :quill
  tab.click("Undo")
  expect stored_family(tab).ancestor_name == "Theirs" and tab.is_visible("Knife · 0% haste")
}

test "undo and redo keep another tab's work, even if this tab hasn't yet heard of that" {
  tab = open_with(family_with_twins())
  click_all(tab, ["Quill", "Brush", "Undo"])
  rename_unheard(tab, "Theirs")
  theirs = stored_family(tab)
  tab.click(each("Undo", "Redo"))
  expect stored_family(tab) == theirs and names_shown(tab)[0] == "Theirs"
  expect tab.is_disabled("Undo") and tab.is_disabled("Redo")
}

test "changing one of a school's settings keeps another tab's changes to the others" {
  tab = open_with(family_with_twins())
  theirs = School { tool: :brush, habit: :loops, haste: 70, generations: 5, seed: 9 }
  change_unheard(tab, it => it.set_school(granddaughter, theirs))
  var expected = copy theirs
  match each("Quill", "Haste", "Generations", "Habit", "Seed") {
    "Quill" => {
      tab.click("Quill")
      expected.tool = :quill
    }
    "Haste" => {
      tab.type("Haste", "5")
      expected.haste = 5
    }
    "Generations" => {
      tab.type("Generations of copying", "3")
      expected.generations = 3
    }
    "Habit" => {
      tab.type("Habit", "End letters with a tail")
      expected.habit = :tails
    }
    else => {
      tab.click("Try other scribes")
      expected.seed =
        stored_family(tab).school_of(granddaughter)?.seed else panic("a daughter has a school")
    }
  }

  expect stored_family(tab).school_of(granddaughter) == expected
}

test "drawing or lifting a stroke keeps those that another tab has drawn" {
  tab = open_with(family_with_twins())
  tab.click("Mother")
  change_unheard(tab, it => it.redraw("o", Drawing(sketch("00 60, 03 63, 06 66"))))
  if each(true, false) {
    draw_stroke(tab, [(200.0, 200.0), (200.0, 800.0)])
    expect stored_family(tab).originals[0].drawing == sketch("00 60, 03 63, 06 66, 00 06")
  } else {
    tab.click("Lift stroke")
    expect stored_family(tab).originals[0].drawing == sketch("00 60, 03 63")
  }
}

test "a letter is refused aloud if another tab has just filled the alphabet" {
  tab = open_with(family_with_twins())
  tab.click("Mother")
  change_unheard(
    tab,
    it => for number in 0..max_letters {
      _ = it.add_letter(Original { sound: Sound("{number}"), drawing: [] })
    },
  )

  expect add_sound(tab, "th") == ["An alphabet has room for 48 letters."]
  expect tab.value("New sound") == "th"
}

test "changes that can't be saved are reported, stay on the page, and are saved with the next" {
  tab = open_with(family_with_twins())
  tab.set_storage_full(true)
  tab.click("Quill")
  tab.type("Haste", "5")
  expect tab.has_text(role(:alert), "couldn't be saved") and tab.is_visible("Quill · 5% haste")
  expect stored_family(tab) == family_with_twins()
  tab.set_storage_full(false)
  tab.type("Haste", "10")
  tab.reload()
  expect tab.is_visible("Quill · 10% haste")
}

const unsaved_warning = css("[role=alert]", showing: "couldn't be saved")

fn download_from_warning(tab: BrowserTab) -> Family? {
  tab.click("Download the family")
  read_family(tab.downloads().last()?.text() else "")
}

test "a failed save has a warning that can't be dismissed, until the family is saved" {
  set_time_limit(120s)
  tab = open_tab("/")
  tab.set_storage_full(true)
  for _ in 0..4 {
    tab.click("Add a daughter of Old Aru")
    expect tab.texts(css("[role=alert] button")) == ["Download the family"]
    tab.press("escape")
    expect tab.is_visible(unsaved_warning)
  }

  expect download_from_warning(tab)?.branches.size == 10 and tab.is_visible(unsaved_warning)
  tab.set_storage_full(false)
  tab.type("Haste", "5")
  expect not tab.is_visible(unsaved_warning)
  tab.reload()
  expect names_shown(tab).size == 11
}

test "a sentence that can't be saved only brings a notice that can be dismissed" {
  tab = open_tab("/")
  tab.set_storage_full(true)
  tab.type("Sentence to write", "A much longer sentence than before")
  expect tab.has_text(role(:alert), "Your changes couldn't be saved on this device.")
  expect tab.texts(css("[role=alert] button")) == ["Dismiss"]
  expect not tab.is_visible("Download the family")
  tab.reload()
  expect tab.value("Sentence to write") == "Ink outlives kings"
}

type Event =
  | rename
  | add_daughter
  | undo
  | redo
  | start_again
  | type_sentence
  | dismiss
  | fill_storage
  | free_storage
  | other_tab_saves
  | reload

// Every change here shows in the scripts' names.
test "the page warns whenever a reload would lose a change, and not once it's saved or loaded" {
  set_time_limit(120s)
  var rng = random.new(each(0..4)), is_full = false, times_unsaved = 0
  tab = open_with(family_with_twins())
  for number in 0..60 {
    (event, before) = (Event.all[rng.below(Event.all.size)], names_shown(tab))
    match event {
      :rename => tab.type("Name", "{number}")
      :add_daughter => tab.click("Add a daughter")
      :undo => if tab.is_enabled("Undo") { tab.click("Undo") }
      :redo => if tab.is_enabled("Redo") { tab.click("Redo") }
      :start_again => {
        choose_from_menu(tab, "Start from a blank alphabet")
        tab.click("Replace")
      }
      :type_sentence => if not is_full { tab.type("Sentence to write", "{number}") }
      :dismiss => if tab.is_visible(css("[role=alert] button", text: "Dismiss")) {
        tab.click(css("[role=alert] button", text: "Dismiss"))
      }
      :fill_storage | :free_storage => {
        is_full = event is :fill_storage
        tab.set_storage_full(is_full)
      }
      :other_tab_saves => tab.store(:unsent, "family", json.encode(Family("Theirs {number}")))
      :reload => tab.reload()
    }

    saved = stored_family(tab)
    if names_shown(tab) != saved.subtree(ancestor_id).map(id => saved.name_of(id)) {
      times_unsaved += 1
      expect tab.is_visible(unsaved_warning)
    } else if event is :reload or (not is_full and names_shown(tab) != before) {
      expect not tab.is_visible(unsaved_warning)
    }
  }

  expect times_unsaved > 0
}

test "what an earlier version of the page saved is still there, and can be built on" {
  tab = open_blank_tab()
  tab.store(:local, "family", json.encode(family_with_twins()))
  tab.store(:local, "sentence", json.encode("oil"))
  tab.visit("/")
  expect tab.is_visible("Knife · 0% haste") and tab.value("Sentence to write") == "oil"
  tab.click("Quill")
  tab.type("Sentence to write", "")
  tab.reload()
  expect names_shown(tab) == ["Mother", "Daughter", "Granddaughter"]
  expect tab.is_visible("Quill · 0% haste") and tab.value("Sentence to write") == ""
}

test "a family in the browser still opens, even if it would be refused as a file" {
  saved = json.encode(family_with_twins())
    .replace(`"next_id":3`, `"next_id":1000000001`)
    .replace(`"sound":"o"`, `"sound":"O"`)
  tab = open_with(json.decode<Family>(saved))
  expect names_shown(tab) == ["Mother", "Daughter", "Granddaughter"]
  expect stored_family(tab).next_id == 1_000_000_001
    and stored_family(tab).originals[0].sound == "O"
}

type Step = use(Tool) | rename | undo | redo | reload | switch_tab

// What one tab can undo and redo.
data Memory { past: List<Family> = [], future: List<Family> = [] }

// Takes some steps in two tabs, and in a plain model of them. Both have Granddaughter selected.
fn compare_with_model(steps: [Step]) {
  var model = family_with_twins(), memories = [Memory {}, Memory {}], active = 0
  tabs = [open_with(model), open_tab("/")]
  tabs[0].type("Sentence to write", "oil")
  for number, step in steps {
    (tab, before) = (tabs[active], copy model)
    match step {
      :use(tool) => {
        tab.click(tool.label)
        model.set_school(granddaughter, School {
          tool,
          habit: :plain,
          haste: 0,
          generations: 2,
          seed: 0,
        })
      }
      :rename => {
        tab.type("Name", "Name {number}")
        tab.focus("Sentence to write")
        model.rename(granddaughter, "Name {number}")
      }
      :undo => if memories[active].past.pop() is some(earlier) {
        tab.click("Undo")
        memories[active].future.push(replace(edit model, earlier))
      }
      :redo => if memories[active].future.pop() is some(later) {
        tab.click("Redo")
        memories[active].past.push(replace(edit model, later))
      }
      :reload => {
        tab.reload()
        memories[active] = Memory {}
      }
      :switch_tab => active = 1 - active
    }

    if model != before {
      memories[1 - active] = Memory {}
      if step is :use(_) | :rename {
        memories[active] = Memory { past: memories[active].past + [before] }
      }
    }

    expect stored_family(tab) == model
    ink = ["o", "i", "l"].map(sound => expected_ink(Scripts(model), granddaughter, sound))
    for i, shown in tabs {
      expect first_word(shown, model.name_of(granddaughter)) == ink
      expect shown.is_disabled("Undo") == memories[i].past.is_empty()
      expect shown.is_disabled("Redo") == memories[i].future.is_empty()
    }
  }
}

test "two tabs show the family that's saved, after an undo, a redo or a reload in either" {
  set_time_limit(120s)
  compare_with_model([
    :use(:quill), :rename, :undo, :undo, :redo, :switch_tab, :use(:brush), :undo, :reload, :rename,
    :switch_tab, :rename, :undo,
  ])
}

test "two tabs show the family that's saved, after steps in a random order" {
  set_time_limit(120s)
  steps: List<Step> = [
    :use(:quill), :use(:knife), :rename, :undo, :undo, :redo, :reload, :switch_tab,
  ]
  var rng = random.new(each(0..4))
  compare_with_model(List.filled_by(25, _ => steps[rng.below(steps.size)]))
}

test "the last 200 changes can be undone" {
  set_time_limit(120s)
  tab = open_with(Family("0"))
  for number in 1..=201 {
    tab.type("Name", "{number}")
    tab.focus("Sentence to write")
  }

  for _ in 0..200 { tab.click("Undo") }
  expect tab.is_disabled("Undo") and stored_family(tab).ancestor_name == "1"
}
