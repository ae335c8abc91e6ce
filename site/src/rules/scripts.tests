import codec
import json
import sha256
import ../ink/glyphs { Glyph, path_data, whole }
import ../ink/outlines { Contour }
import ./letters { Sign }
import ./example {
  court_veshti, example_family, example_ids, example_with, isle_round, ledger_wedge, old_aru,
  river_hand, skarn_runes, temple_aru,
}
import ./reforms { drop, gain }
import ./saved_family { saved_family, saved_text }
import ./school { Generations, Habit, Tool }
import ./strokes { sketch }

fn changed_scripts(before: Scripts, after: Scripts) -> List<ScriptId> {
  after.family.subtree(ancestor_id).filter(id => after.alphabet(id) != before.alphabet(id))
}

test "a new school changes its branch and that one's descendants, and no others" {
  var family = example_family()
  before = Scripts(family)
  family.set_school(temple_aru, School {
    tool: :quill,
    habit: :tails,
    haste: 9,
    generations: 2,
    seed: 0,
  })

  expect changed_scripts(before, before.updated(family)) == [temple_aru, skarn_runes, ledger_wedge]
  expect changed_scripts(Scripts(family), before.updated(family)) == []
}

test "redrawing one ancestral letter reshapes that letter alone, in every script" {
  var family = example_family()
  before = Scripts(family)
  family.redraw("k", sketch("00 66 60"))
  after = before.updated(family)
  for id in family.subtree(ancestor_id) {
    for i, letter in after.alphabet(id) {
      expect (letter.shape != before.alphabet(id)[i].shape) == (letter.sound == "k")
    }
  }
}

fn sounds_in(scripts: Scripts, id: ScriptId) -> Text {
  scripts.alphabet(id).map(letter => letter.sound).join("")
}

fn letter_in(scripts: Scripts, id: ScriptId, sound: Str) -> Letter {
  letter_for(scripts.alphabet(id), sound) else panic("no such letter")
}

test "a gained letter starts as its source, is marked at once, and changes no other letter" {
  before = Scripts(example_family())
  after = before.updated(example_with([(temple_aru, gain("th", "t"))]))
  expect example_ids.map(id => Int(after.alphabet(id).size)) == [26, 27, 26, 27, 27, 26, 26]
  for id in example_ids { expect after.alphabet(id)[..26] == before.alphabet(id) }
  history = after.history(temple_aru)
  expect history[0][26] == Letter { ..letter_in(after, old_aru, "t"), sound: "th" }
  expect history[1][26].marks.size == 1
  expect letter_in(after, temple_aru, "th").shape != letter_in(after, temple_aru, "t").shape
}

test "a gained letter starts with its source's marks, even if that is dropped" {
  scripts = Scripts(example_with([(isle_round, drop("z", ["s"])), (isle_round, gain("zh", "z"))]))
  source = letter_in(scripts, river_hand, "z")
  expect source.marks == [:dot] and sounds_in(scripts, isle_round).ends_with("xyzh")
  expect scripts.history(isle_round)[0][25] == Letter { ..source, sound: "zh" }
}

test "a dropped letter causes no mark, but one that it caused earlier stays" {
  dotted = letter_in(Scripts(example_family()), river_hand, "z")
  expect dotted.marks == [:dot]
  early = Scripts(example_with([(river_hand, drop("b", ["p"]))]))
  expect letter_in(early, river_hand, "z") == Letter { ..dotted, marks: [] }
  late = Scripts(example_with([(court_veshti, drop("b", ["p"]))]))
  expect letter_in(late, river_hand, "z") == dotted
    and letter_in(late, court_veshti, "z").marks == [:dot]
  expect sounds_in(late, court_veshti).starts_with("acd")
}

test "a gain gives way to an inherited letter, and comes back with the strokes that it had" {
  var family = example_with([(isle_round, gain("ng", "n"))])
  before = Scripts(family)
  expect family.add_letter(Original { sound: "ng", drawing: sketch("00 66") })
  during = before.updated(family)
  expect family.inventory(isle_round).obstacles == [:parent_has("ng")]
  expect sounds_in(during, isle_round).ends_with("zng")
  expect during.history(isle_round)[0][26] == letter_in(during, river_hand, "ng")
  family.remove_letter("ng")
  expect during.updated(family).alphabet(isle_round) == before.alphabet(isle_round)
}

test "a gained letter and an inherited one of the same sound each keep their own copy" {
  var family = example_with([(isle_round, gain("ng", "n"))])
  family.choose(isle_round, Origin { sound: "ng", source: "n" }, :chance(7))
  gained = letter_in(Scripts(family), isle_round, "ng")
  var plain = example_family()
  original = Original { sound: "ng", drawing: sketch("00 66") }
  expect family.add_letter(original) and plain.add_letter(original)
  expect Scripts(family).alphabet(isle_round) == Scripts(plain).alphabet(isle_round)
  family.choose(isle_round, Origin.inherited("ng"), :chance(8))
  family.remove_letter("ng")
  expect letter_in(Scripts(family), isle_round, "ng") == gained
}

test "a fresh copy keeps its branch's look, and so is nearer the first than other scribes' is" {
  var recopied = example_family(), reseeded = example_family()
  calm = School { tool: :quill, habit: :plain, haste: 0, generations: 20, seed: 1 }
  recopied.set_school(river_hand, calm)
  reseeded.set_school(river_hand, School { ..calm, seed: calm.seed ^ 77 })
  first = Scripts(recopied)
  for letter in recopied.inventory(river_hand).letters {
    recopied.choose(river_hand, letter, :chance(77))
  }

  [by_chance, by_others] = [recopied, reseeded].map(family => {
    Scripts(family)
      .alphabet(river_hand)
      .sum(it => likeness(it.shape, letter_in(first, river_hand, it.sound).shape))
  }) else panic("there are two")

  expect by_others < by_chance < 26 * 100
}

fn set_generations(edit family: Family, id: ScriptId, generations: Generations) {
  family.set_school(id, School { ..family.school_of(id) else panic("no school"), generations })
}

// Lists each letter whose marks differ, with those that it has afterward. No stroke may differ.
fn remarked(before: Scripts, after: Scripts) -> List<Text> {
  var found = List<Text>()
  for id in after.family.subtree(ancestor_id) {
    for i, letter in after.alphabet(id) {
      expect letter.bare() == before.alphabet(id)[i].bare()
      if letter.marks != before.alphabet(id)[i].marks {
        signs = letter.marks.map(sign => sign.name).join(" ")
        found.push("{letter.sound} in {after.family.name_of(id)}: [{signs}]")
      }
    }
  }

  found
}

test "a bare letter loses its marks in the last generation alone, and no other letter changes" {
  var family = example_family()
  before = Scripts(family)
  family.choose(skarn_runes, Origin.inherited("l"), :bare(true))
  after = before.updated(family)
  expect remarked(before, after) == ["l in Skarn Runes: []"]
  expect List.filled_by(9, n => Int(after.alphabet_after(skarn_runes, n)[11].marks.size))
    == [0, 0, 1, 1, 1, 1, 1, 1, 0]
  family.choose(skarn_runes, Origin.inherited("l"), :bare(false))
  expect remarked(before, after.updated(family)) == []
}

test "daughters start from the bare letter, and mark it again if they need to" {
  var family = example_family()
  set_generations(edit family, river_hand, 10)
  before = Scripts(family)
  family.choose(river_hand, Origin.inherited("z"), :bare(true))
  after = before.updated(family)
  expect remarked(before, after)
    == ["z in River Hand: []", "z in Court Veshti: [bar]", "z in Isle Round: []"]
  expect [0, 1].map(n => after.alphabet_after(court_veshti, n)[25].marks) == [[], [:bar]]
}

test "a letter keeps its marks for just as long as it would be mistaken without them" {
  var family = example_family()
  family.choose(river_hand, Origin.inherited("z"), :bare(true))
  for (generations, percent, marks) in [(8, 80, 1), (9, 79, 0)] {
    set_generations(edit family, river_hand, Generations(generations))
    scripts = Scripts(family)
    z = letter_in(scripts, river_hand, "z")
    expect likeness(z.shape, letter_in(scripts, river_hand, "b").shape) == percent
    expect z.marks.size == marks
    expect scripts.need_for_marks(river_hand, "z")
      == if marks > 0 { LookAlike { sound: "b", likeness: 80 } } else { none }
  }
}

// A saved family has to give the same strokes and marks for good, since its writer may have printed
// them. So if a test below fails, mend the code, and never saved_family.json or a fingerprint.

// Sums up every knot and mark of some alphabets.
fn fingerprint(alphabets: [Alphabet]) -> Text {
  var text = ""
  for alphabet in alphabets {
    for letter in alphabet {
      text.add("\n{letter.sound} {letter.marks.map(sign => sign.name).join(" ")}")
      for stroke in letter.shape.strokes {
        text.add(";")
        for knot in stroke.knots { text.add(" {knot.x},{knot.y},{knot.is_round}") }
      }
    }
  }

  digest(text)
}

fn digest(text: Str) -> Text { codec.hex(sha256.sha256(text)[..4]) }

test "a saved family gives the strokes and marks that it always has, in every generation" {
  scripts = Scripts(saved_family())
  prints = List.filled_by(25, id => {
    generations = scripts.family.school_of(id)?.generations else 0
    fingerprint(List.filled_by(generations + 1, n => scripts.alphabet_after(id, n).list()))
  })

  expect prints == [
    "3f614867", "d0bff217", "d939c800", "74992f3f", "48b4d167", "32c85037", "827ae180", "dd5ca9f3",
    "a9103982", "66752974", "b0b34205", "4d455092", "7cbbe578", "e5478163", "6e6f386c", "321a5d5f",
    "51f8fa34", "5b1878af", "2241daa6", "d264a24c", "f5c4adfd", "f54f8bb8", "01ff6ff6", "ef1a96de",
    "5fd89fb2",
  ]
}

test "each tool copies as it always has, with each habit after each other" {
  ancestor = ancestral_letters(saved_family().originals)
  prints = Tool.all.map(tool => fingerprint(Habit.all.flat_map(earlier => {
    school = School { tool, habit: earlier, haste: 85, generations: 2, seed: u32(Int(earlier)) }
    parent = hand_down(ancestor, school)[2]
    Habit.all.flat_map(habit => hand_down(parent, School {
      ..school,
      habit,
      seed: school.seed + 7,
    }))
  })))

  expect prints == ["a1feffff", "6fe0bc3d", "ecc9a55d", "a9f399b1", "90ae32b1", "271d2d10"]
}

// Writes out a letter's outlines. A mark may be moved, so each is measured from its own first
// point.
fn outlines_of(letter: Letter, school: School?) -> Text {
  glyph = Glyph(letter, school)
  var text = path_data(glyph.body), start = 0
  for sign in letter.marks {
    end = start + Glyph(Letter { ..letter, marks: [sign] }, school).marks.size
    text.add("|{shape_of(glyph.marks[start..end])}")
    start = end
  }

  expect start == glyph.marks.size
  text
}

// Many lengths end in exactly a half, and without this, a move could change which way they round.
const tie_breaker = 0.0123

fn shape_of(mark: [Contour]) -> Text {
  origin = mark[0].points[0] - tie_breaker
  mark
    .map(
      contour => contour.points
        .map(it => "{whole(it.x - origin.x)},{whole(it.y - origin.y)}")
        .join(" ")
    )
    .join(";")
}

test "a saved family's strokes and marks are inked in the shapes that they always have been" {
  scripts = Scripts(saved_family())
  prints = List.filled_by(25, id => {
    digest(scripts.alphabet(id).map(it => outlines_of(it, scripts.family.school_of(id))).join("\n"))
  })

  expect prints == [
    "448c0c86", "12feda6c", "9a7085d0", "dc6290a4", "795f5236", "ad148032", "43c17310", "857564d4",
    "9dc024d5", "32bdb8d6", "0df7e6dc", "e2ea3b36", "367e07c5", "bcf72b43", "46b1c1aa", "67d326d5",
    "e48b5bb0", "1ed2f957", "c68f191f", "ad406ab7", "d495c905", "fb14f203", "19541705", "d75ba128",
    "2eb558bc",
  ]
}

test "each mark is inked in the shape that it always has been, by every tool at any haste" {
  prints = Sign.all.map(sign => {
    letter = Letter { sound: "i", shape: Shape(sketch("30 36")), marks: [sign, sign] }
    digest(
      Tool.all
        .flat_map(tool => List.filled_by(101, haste => {
          outlines_of(letter, School { tool, habit: :plain, haste, generations: 1, seed: 0 })
        }))
        .join("\n")
    )
  })

  expect prints == [
    "86f262cc", "86f262cc", "f3883e4b", "77f1cfe6", "2badfd39", "f3883e4b", "28b7d095", "f842da4f",
  ]
}

// This is written out, so that a change to the way that reforms are saved can't go unnoticed.
const saved_reforms = `"reforms":[{"drop":{"sound":"c","stand_in":["k","s"]}},`
  + `{"gain":{"sound":"þ","source":"c"}},{"gain":{"sound":"zh","source":"z"}}],`
  + `"recopies":[[{"sound":"e","source":"e"},4000000000],[{"sound":"þ","source":"c"},1]],`

test "saved gains, drops and fresh copies give the strokes and marks that they always have" {
  name = `"name":"River Hand",`
  scripts = Scripts(json.decode<Family>(saved_text().replace(name, name + saved_reforms)))
  expect scripts.family.inventory(river_hand).obstacles == [none, none, none]
  expect [river_hand, isle_round].map(id => fingerprint(scripts.history(id)))
    == ["6ff454f4", "640325c1"]
}

// River Hand's "sh" is like its earlier "th", its z is like its b, and its e has no marks to lose.
const saved_bare = `"bare":[{"sound":"sh","source":"sh"},{"sound":"th","source":"th"},`
  + `{"sound":"z","source":"z"},{"sound":"e","source":"e"}],`

test "saved bare letters give the strokes and marks that they always have" {
  name = `"name":"River Hand",`
  scripts = Scripts(json.decode<Family>(saved_text().replace(name, name + saved_bare)))
  expect ["th", "sh", "z", "e"].map(it => Int(letter_in(scripts, river_hand, it).marks.size))
    == [0, 1, 1, 0]
  expect [river_hand, isle_round].map(id => fingerprint([scripts.alphabet(id).list()]))
    == ["e66312f3", "d9a90634"]
}

// The example isn't saved until it's changed, but it may have been printed all the same.
test "the example is still the family that the saved one grew from" {
  (example, saved) = (example_family(), saved_family())
  expect example.originals == saved.originals[..26] and example.branches.size == 6
  expect example.branches.all((id, branch) => saved.branches.get(id) == branch)
}
