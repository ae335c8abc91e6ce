// What the page tests share: the steps that a writer takes, ways to read the page back, some
// families, and measures of the layout.
import json
import test_tabs { BoundingBox, BrowserTab, css, open_tab }
import ./ink/glyphs { Glyph, path_data }
import ./rules/ancestor { Original, latin_sounds }
import ./rules/family { Branch, Family, ScriptId, ancestor_id }
import ./rules/letters { Letter, Sign }
import ./rules/school { Habit, School, Tool }
import ./rules/scripts { Scripts }
import ./rules/strokes { Coordinate, Knot, Stroke, sketch }

// Opens the page as someone who has saved this family would find it.
pub fn open_with(family: Family) -> BrowserTab {
  tab = open_tab("/")
  tab.store(:unsent, "family", json.encode(family), is_heard: false)
  tab.reload()
  tab
}

// Opens the example in a window of this width, and gives Isle Round tails.
pub fn open_with_tails(width: Int) -> BrowserTab {
  tab = open_tab("/")
  tab.resize(width, 900)
  tab.click("Isle Round")
  tab.type("Habit", "End letters with a tail")
  tab
}

pub fn click_all(tab: BrowserTab, labels: [Text]) {
  for label in labels { tab.click(label) }
}

pub fn choose_from_menu(tab: BrowserTab, item: Str) { click_all(tab, ["Family", item]) }

pub fn open_file(tab: BrowserTab, contents: [u8]) {
  tab.add_file("family.json", "application/json", contents)
  choose_from_menu(tab, "Open a file…")
  tab.type("Choose a file", "family.json")
}

// Tries to give the ancestor a letter, and returns the reasons for any refusal.
pub fn add_sound(tab: BrowserTab, sound: Str) -> List<Text> {
  tab.type("New sound", sound)
  tab.click("Add letter")
  tab.texts(css("form [role=alert]"))
}

// Draws on the pad with the pointer.
pub fn draw_stroke(tab: BrowserTab, points: [(F64, F64)]) {
  for i, (x, y) in points {
    tab.point_at(css(".pad"), x, y)
    if i == 0 { tab.pointer_down() }
  }

  tab.pointer_up()
}

// Saves a change as another tab would, but before this one has had word of it.
pub fn change_unheard(tab: BrowserTab, make_change: fn(edit Family)) {
  var theirs = stored_family(tab)
  make_change(edit theirs)
  tab.store(:unsent, "family", json.encode(theirs), is_heard: false)
}

pub fn labeled(label: Str) -> Text { "[aria-label='{label}']" }

// Returns the outlines of the one letter that's drawn within `selector`: its strokes, then its
// marks.
pub fn ink_in(tab: BrowserTab, selector: Str) -> Text {
  (body, mark) = (css("{selector} .body"), css("{selector} .mark"))
  marks = if tab.count(mark) > 0 { tab.attribute(mark, "d") } else { none }
  (tab.attribute(body, "d") else "") + (marks else "")
}

pub fn ink_of(letter: Letter, school: School?) -> Text {
  glyph = Glyph(letter, school)
  path_data(glyph.body) + path_data(glyph.marks)
}

// Returns the outlines that the rules give a letter.
pub fn expected_ink(scripts: Scripts, id: ScriptId, sound: Str) -> Text {
  letter = scripts.alphabet(id).first_where(it => it.sound == sound) else panic("no such letter")
  ink_of(letter, scripts.family.school_of(id))
}

// Returns the outlines of the sentence's first word in a script, from left to right.
pub fn first_word(tab: BrowserTab, name: Str) -> List<Text> {
  letters = "{labeled("Written in {name}")} .writing svg:first-child g"
  List.filled_by(tab.count(css(letters)), i => ink_in(tab, "{letters}:nth-child({i + 1})"))
}

// Returns the sounds of the letters in which a script writes the sentence, as in "th-e c-a-t". Each
// is known by its ink, among the letters of `shown`, and there's a _ for any other.
pub fn sounds_written(tab: BrowserTab, name: Str, scripts: Scripts, shown: ScriptId) -> Text {
  school = scripts.family.school_of(shown)
  sound_of = Map.of(scripts.alphabet(shown), letter => (ink_of(letter, school), letter.sound))
  words = "{labeled("Written in {name}")} .writing svg"
  List
    .filled_by(tab.count(css(words)), word => {
      letters = "{words}:nth-child({word + 1}) g"
      List
        .filled_by(tab.count(css(letters)), i => {
          "{sound_of.get(ink_in(tab, "{letters}:nth-child({i + 1})")) else "_"}"
        })
        .join("-")
    })
    .join(" ")
}

// Returns how a script of the saved family writes the sentence.
pub fn spelled_by(tab: BrowserTab, id: ScriptId) -> Text {
  scripts = Scripts(stored_family(tab))
  sounds_written(tab, scripts.family.name_of(id), scripts, id)
}

pub fn stored_family(tab: BrowserTab) -> Family {
  json.try_decode<Family>(tab.stored(:unsent, "family") else "") else panic("no family is saved")
}

pub fn names_shown(tab: BrowserTab) -> List<Text> { tab.texts(css(".script-card strong")) }

// The descendants in `family_with_twins`.
pub const daughter: ScriptId = 1
pub const granddaughter: ScriptId = 2

// A family small enough to work out by hand. Its "i" and "l" are the same stem, and "o" is a ring.
pub fn family_with_twins() -> Family {
  var family = Family("Mother")
  _ = family.add_letter(Original { sound: "o", drawing: sketch("~30 ~63 ~36 ~03 ~30") })
  _ = family.add_letter(Original { sound: "i", drawing: sketch("30 36") })
  _ = family.add_letter(Original { sound: "l", drawing: sketch("30 36") })
  school = School { tool: :chisel, habit: :plain, haste: 0, generations: 2, seed: 0 }
  _ = family.add_branch(Branch { name: "Daughter", parent: ancestor_id, school })
  _ = family.add_branch(Branch {
    name: "Granddaughter",
    parent: daughter,
    school: School { ..school, tool: :knife },
  })

  family
}

// Every letter is the same P, so all but the first are marked, and those after the ninth twice.
// There's a daughter for each tool, which is named after it.
pub fn family_of_look_alikes(habit: Habit, letter_count: Size) -> Family {
  var family = Family("Mother")
  for sound in latin_sounds[..letter_count] {
    _ = family.add_letter(Original { sound, drawing: sketch("10 16, 10 ~52 14") })
  }

  for tool in Tool.all {
    school = School { tool, habit, haste: 0, generations: 1, seed: 0 }
    _ = family.add_branch(Branch { name: tool.label, parent: ancestor_id, school })
  }

  family
}

// The marks of the first eleven look-alikes in any daughter, worked out by hand. Each takes the
// least used sign in each place, until it's set apart.
const look_alike_marks: List<List<Sign>> = [
  [],
  [:dot],
  [:underdot],
  [:bar],
  [:cross],
  [:slash],
  [:underbar],
  [:hook],
  [:underhook],
  [:dot, :dot],
  [:underdot, :underdot],
]

// Returns their outlines, without asking the rules which marks they have.
pub fn ink_of_look_alikes(family: Family, id: ScriptId) -> List<Text> {
  scripts = Scripts(family)
  List.filled_by(look_alike_marks.size, i => {
    ink_of(Letter { ..scripts.alphabet(id)[i], marks: look_alike_marks[i] }, family.school_of(id))
  })
}

// Returns a box with a pixel more on every side, so that it overlaps whatever the box touches.
pub fn with_rim(box: BoundingBox) -> BoundingBox {
  BoundingBox { x: box.x - 1.0, y: box.y - 1.0, width: box.width + 2.0, height: box.height + 2.0 }
}

pub fn is_inside(inner: BoundingBox, outer: BoundingBox) -> Bool {
  outer.x < inner.x
    and outer.y < inner.y
    and inner.x + inner.width < outer.x + outer.width
    and inner.y + inner.height < outer.y + outer.height
}

pub fn is_above(upper: BoundingBox, lower: BoundingBox) -> Bool { upper.y + upper.height < lower.y }

// Whether all that `upper` selects is above all that `lower` does, and doesn't touch it.
pub fn is_clear_above(tab: BrowserTab, upper: Str, lower: Str) -> Bool {
  below = tab.bounding_boxes(css(lower))
  tab.bounding_boxes(css(upper)).all(box => below.all(other => is_above(with_rim(box), other)))
}

// A ring through the four corners of the square, which bulges far outside it.
pub fn sprawl() -> Stroke {
  corners: List<(Coordinate, Coordinate)> = [(0, 0), (1000, 0), (1000, 1000), (0, 1000), (0, 0)]
  Stroke { knots: corners.map(((x, y)) => Knot { x, y, is_round: true }) }
}
