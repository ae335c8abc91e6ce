import random
import test_tabs { css, open_tab }
import ../helpers {
  expected_ink, family_of_look_alikes, first_word, ink_of_look_alikes, is_clear_above, labeled,
  open_with, open_with_tails, sounds_written, spelled_by,
}
import ../ink/glyphs { Glyph, can_be_seen }
import ../rules/ancestor { Drawing, Original, latin_sounds }
import ../rules/example {
  court_veshti, example_family, example_ids, example_with, isle_round, old_aru, river_hand,
  temple_aru,
}
import ../rules/reforms { drop, gain }
import ../rules/family { Branch, Family }
import ../rules/school { Habit, Tool }
import ../rules/scripts { Scripts }
import ../rules/strokes { Knot, Stroke }

with test_tabs

test "every script writes what's typed, with its own letters" {
  tab = open_tab("/")
  tab.type("Sentence to write", "Fox den")
  scripts = Scripts(example_family())
  expect tab.count(css("figure .writing svg")) == 7 * 2
  for id in example_ids {
    expected = ["f", "o", "x"].map(sound => expected_ink(scripts, id, sound))
    expect first_word(tab, scripts.family.name_of(id)) == expected
  }
}

test "each of the eight marks is written on the letter that it belongs to, in either direction" {
  habit: Habit = each(:plain, :leftward)
  family = family_of_look_alikes(habit, 11)
  tab = open_with(family)
  tab.type("Sentence to write", if habit is :leftward { "kjihgfedcba" } else { "abcdefghijk" })
  for id, branch in family.branches {
    expect first_word(tab, branch.name) == ink_of_look_alikes(family, id)
  }
}

test "the page says what it can't write, and copes with nothing to write" {
  tab = open_tab("/")
  tab.type("Sentence to write", "9 rings!")
  expect tab.is_visible("Left out, for want of a letter: 9 !")
  tab.type("Sentence to write", "")
  expect tab.count(css("figure .writing svg")) == 0
  expect tab.is_visible("Type anything, and every script will write it.")
}

test "what's left out is listed once, in lower case, with the accents that were typed" {
  tab = open_with(example_family())
  tab.type("Sentence to write", "мой ёж Й")
  expect tab.is_visible("Left out, for want of a letter: м о й ё ж")
  tab.type("Sentence to write", "Fëanor café")
  expect spelled_by(tab, old_aru) == "f-e-a-n-o-r c-a-f-e"
  expect tab.is_visible("Type anything, and every script will write it.")
}

test "a curly apostrophe and a dash part no words, and a flag is left out as one character" {
  tab = open_with(example_family())
  tab.type("Sentence to write", "don’t go—now 🇫🇷")
  for id in example_ids { expect spelled_by(tab, id) == "d-o-n-t g-o-n-o-w" }
  expect tab.is_visible("Left out, for want of a letter: ’ — 🇫🇷")
}

test "an accented letter is listed with its accent, however that was typed" {
  var family = example_family()
  family.remove_letter("e")
  tab = open_with(family)
  for typed in ["caf\u{e9}", "cafe\u{301}"] {
    tab.type("Sentence to write", typed)
    expect spelled_by(tab, old_aru) == "c-a-f"
      and tab.is_visible("Left out, for want of a letter: \u{e9}")
  }

  tab.type("Sentence to write", "É é e è")
  expect tab.is_visible("Left out, for want of a letter: é e è")
}

test "the lists beside the scripts have the accents too" {
  tab = open_with(example_with([(river_hand, gain("и", "i"))]))
  tab.type("Sentence to write", "Йё")
  expect tab.is_visible("Left out, for want of a letter: ё")
  expect tab.texts(css(".missing")) == List.filled(4, "Left out: й")
}

test "a gained sound is written by the script that gained it, and by its descendants" {
  tab = open_with(example_with([(temple_aru, gain("th", "t"))]))
  tab.type("Sentence to write", "the")
  expect example_ids.map(id => spelled_by(tab, id))
    == ["t-h-e", "th-e", "t-h-e", "th-e", "th-e", "t-h-e", "t-h-e"]
}

test "a stand-in is written from a script's first generation on, and goes into its picture" {
  family = example_with([
    (river_hand, drop("c", ["k"])),
    (river_hand, drop("x", ["k", "s"])),
    (isle_round, drop("k", ["q"])),
  ])
  (tab, scripts) = (open_with(family), Scripts(family))
  tab.type("Sentence to write", "exact")
  expect [old_aru, river_hand, court_veshti, isle_round].map(id => spelled_by(tab, id))
    == ["e-x-a-c-t", "e-k-s-a-k-t", "e-k-s-a-k-t", "e-q-s-a-q-t"]
  tab.click("Download Isle Round")
  tab.click("This sentence, as a picture (SVG)")
  paths = tab.downloads()[0].text().split_text(" d='").list()[1..].map(it => "{it.cut('\'').0}")
  expect paths == first_word(tab, "Isle Round")

  tab.type("Time", "0")
  for name in ["River Hand", "Court Veshti", "Isle Round"] {
    expect sounds_written(tab, name, scripts, old_aru) == "e-x-a-c-t"
  }

  tab.type("Time", "1")
  expect first_word(tab, "River Hand").size == 6
  tab.type("Time", "8")
  expect sounds_written(tab, "Isle Round", scripts, river_hand) == "e-k-s-a-k-t"
}

test "a stand-in joins no longer sound, and what only some scripts leave out is listed by them" {
  tab = open_with(example_with([
    (river_hand, drop("q", ["k"])),
    (river_hand, gain("þ", "q")),
    (river_hand, gain("sh", "s")),
    (river_hand, drop("c", ["s"])),
    (isle_round, gain("c", "g")),
  ]))
  tab.type("Sentence to write", "chin shin qþ!")
  expect spelled_by(tab, river_hand) == "s-h-i-n sh-i-n k-þ"
  expect spelled_by(tab, isle_round) == "c-h-i-n sh-i-n k-þ"
  expect tab.is_visible("Left out, for want of a letter: !")
  expect tab.texts(css("figcaption:has(.missing) strong"))
    == ["Old Aru", "Temple Aru", "Skarn Runes", "Ledger Wedge"]
  expect tab.texts(css(".missing")) == List.filled(4, "Left out: þ")
  tab.type("Sentence to write", "þ")
  expect tab.is_visible("What some scripts leave out is listed beside them.")
  tab.type("Time", "0")
  expect tab.is_visible("Left out, for want of a letter: þ") and tab.count(css(".missing")) == 0
}

test "all the ink of one line is above all the ink of the next" {
  set_time_limit(120s)
  tab = open_with_tails(each(1400, 390))
  tab.type("Sentence to write", "mvmvmvmvmvmv rtnrtnrtnrtn")
  word = "{labeled("Written in Isle Round")} .writing svg"
  expect is_clear_above(tab, "{word}:first-child path", "{word}:last-child path")
}

test "a word with marks stands level with one that has none" {
  set_time_limit(120s)
  tab = open_with_tails(1400)
  tab.type("Sentence to write", "m mr mv")
  first_letters = css("{labeled("Written in Isle Round")} g:first-child .body")
  tops = tab.bounding_boxes(first_letters).map(box => box.y)
  expect tops.size == 3 and tops.all(top => (top - tops[0]).abs() < 0.1)
}

test "with any tool, habit and mark, all of a script's words have the same top and height" {
  set_time_limit(120s)
  family = family_of_look_alikes(Habit.all[each(0..Habit.all.size)], 10)
  tab = open_with(family)

  // Each brings a new mark to another word, or takes one away, so the rest have to follow it.
  for sentence in ["a a a", "a a e", "i a e", "i a a", "a bcdefghij a", "a a a"] {
    tab.type("Sentence to write", sentence)
    for tool in Tool.all {
      words = "{labeled("Written in {tool.label}")} .writing svg"
      lines = [1, 2, 3].map(n => {
        box = tab.attribute(css("{words}:nth-child({n})"), "viewBox") else panic("no view box")
        [_, top, _, height] = box.words().list() else panic("a view box has four numbers")
        "{top} {height}"
      })

      expect Set.of(lines).size == 1
    }
  }
}

test "every letter that's drawn can be seen in each script, or else is listed as worn away" {
  set_time_limit(120s)
  var rng = random.new(each(0..4)), family = Family("Mother")
  for sound in latin_sounds {
    span = rng.between(10, 250)
    drawing = List.filled_by(rng.below(3), _ => Stroke {
      knots: List.filled_by(Size(rng.between(2, 5)), _ => {
        Knot { x: 400 + rng.below(span), y: 400 + rng.below(span), is_round: rng.chance(0.5) }
      }),
    })

    _ = family.add_letter(Original { sound, drawing: Drawing(drawing) })
  }

  for tool in Tool.all {
    school = School { tool, habit: :plain, haste: rng.below(101), generations: 4, seed: 0 }
    parent = ScriptId(rng.below(family.branches.size + 1))
    _ = family.add_branch(Branch { name: tool.label, parent, school })
  }

  (tab, scripts) = (open_with(family), Scripts(family))
  for id, branch in family.branches {
    unseen = scripts.alphabet(id).filter(letter => {
      not letter.shape.strokes.is_empty() and not Glyph(letter, branch.school).body.any(can_be_seen)
    })

    listed = tab.texts(css("{labeled("Written in {branch.name}")} .worn"))
    expect listed.join("").replace("Worn away: ", "")
      == unseen.map(letter => letter.sound).join(" ")
  }

  expect tab.count(css(".worn")) > 0
}
