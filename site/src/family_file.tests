import random
import unicode
import ./ink/spelling { spell }
import ./rules/ancestor { Original, Sound }
import ./rules/example { court_veshti, example_family, example_with, river_hand, temple_aru }
import ./rules/reforms { Origin, drop, gain }
import ./rules/family { Branch, ScriptId, ancestor_id, max_branches }
import ./rules/founding { new_daughter }
import ./rules/saved_family { saved_family, saved_text }
import ./rules/school { School }
import ./rules/scripts { Scripts }

fn family_with(sound: Sound) -> Family {
  var family = Family("Mother")
  _ = family.add_letter(Original { sound, drawing: [] })
  family
}

fn file_with_next_id(next_id: Int) -> Text { `{"ancestor_name":"Mother","next_id":` + "{next_id}}" }

fn expect_writable_if_opened(sound: Sound) {
  if read_family(json.encode(family_with(sound))) is not none {
    expect spell(sound, [sound]).words.map(word => word.letters) == [[0]]
  }
}

fn expect_opened_if_added(typed: Str) {
  if sound_from(typed) is some(sound) {
    expect read_family(family_text(family_with(sound))) == family_with(sound)
  }
}

test "any letter of a file that opens can be written" (sound: Sound) {
  expect_writable_if_opened(sound)
}

test "any letter that was added on the page opens again" (typed: Text) {
  expect_opened_if_added(typed.first_chars(3))
}

test "both of those hold for each capital, accent and kind of space" {
  for code in Set.of(unicode.case_pairs() + List.filled_by(0x400, i => Int(i)) + [0x2003, 0xfeff]) {
    for typed in ["{Char(code)}", "e{Char(code)}", "Α{Char(code)}\u{308}"] {
      if Sound.of(typed) is some(sound) { expect_writable_if_opened(sound) }
      expect_opened_if_added(typed)
    }
  }
}

test "any file that opens has room for all its daughters" (next_id: ScriptId, school: School) {
  var family = read_family(file_with_next_id(next_id)) else return
  for _ in 0..max_branches {
    expect family.add_branch(Branch { name: "", parent: ancestor_id, school }) is not none
  }
}

test "a next_id may be a billion, and no more" {
  expect read_family(file_with_next_id(1_000_000_000)) is not none
  expect read_family(file_with_next_id(1_000_000_001)) is none
}

test "a family that grows past that limit is saved so that it opens, with the same scripts" {
  saved = json.encode(example_family()).replace(`"next_id":7`, `"next_id":1000000000`)
  var family = read_family(saved) else panic("it's within the limit"), luck = random.new(0)
  family.remove_branch(temple_aru)
  var youngest: ScriptId = court_veshti
  for _ in 0..2 {
    youngest =
      family.add_branch(new_daughter(family, youngest, edit luck)) else panic("there's room")
  }

  opened = read_family(family_text(family)) else panic("its own file was refused")
  (before, after) = (Scripts(family), Scripts(opened))
  expect opened.subtree(ancestor_id) == [0, 1, 2, 4, 5, 3]
  for i, id in opened.subtree(ancestor_id) {
    was = family.subtree(ancestor_id)[i]
    expect opened.name_of(id) == family.name_of(was)
      and opened.school_of(id) == family.school_of(was)
    expect after.alphabet(id) == before.alphabet(was)
  }
}

test "a sound has to be just as Add letter would have left it" {
  for sound in ["O", "tH", "e\u{301}", "t\u{a0}h", "a\t", "\u{feff}a"] {
    expect read_family(json.encode(family_with(Sound(sound)))) is none
  }
}

test "gains, drops and fresh copies go into the file, even if they have lapsed" {
  var family = example_with([(river_hand, gain("ph", "p")), (river_hand, drop("f", ["ph"]))])
  family.choose(river_hand, Origin { sound: "ph", source: "p" }, :chance(7))
  expect read_family(family_text(family)) == family
  family.remove_letter("p")
  expect read_family(family_text(family)) == family
}

test "the letters whose marks are left off go into the file, even if they have gone" {
  var family = example_family()
  family.choose(river_hand, Origin.inherited("z"), :bare(true))
  expect read_family(family_text(family)) == family and family != example_family()
  family.remove_letter("z")
  expect read_family(family_text(family)) == family
}

test "a file is refused if it has a gain or a drop that the page would never make" {
  saved = family_text(example_with([(river_hand, gain("ph", "p")), (river_hand, drop("f", ["v"]))]))
  first = `{"gain":{"sound":"ph","source":"p"}},`
  expect read_family(saved.replace(first, first.repeat(19))) is not none
  for (good, bad) in [
    (`"sound":"ph"`, `"sound":"PH"`),
    (`"source":"p"`, `"source":"P"`),
    (`"drop":{"sound":"f"`, `"drop":{"sound":"F"`),
    (`["v"]`, `["V"]`),
    (`["v"]`, `[]`),
    (`["v"]`, `["v","v","v","v"]`),
  ] {
    expect read_family(saved.replace(good, bad)) is none
  }

  expect read_family(saved.replace(first, first.repeat(20))) is none
}

test "the file that has fingerprints opens as the same family" {
  expect read_family(saved_text()) == saved_family()
}
