import random
import ../ink/spelling { spell_in }
import ./ancestor { invent_alphabet, latin_sounds }
import ./example { example_with, old_aru, skarn_runes, temple_aru }
import ./family { Branch, Family }
import ./letters { letter_for }
import ./reforms { drop, gain, random_reform }
import ./school { School }

test "an ancestral letter's heirs are those whose lives begin with it" {
  scripts = Scripts(example_with([
    (temple_aru, drop("t", ["d"])),
    (temple_aru, gain("th", "t")),
    (skarn_runes, gain("t", "k")),
    (skarn_runes, gain("dh", "th")),
  ]))
  expect [old_aru, temple_aru, skarn_runes].map(id => heirs_in(scripts, id, "t").join(" "))
    == ["t", "th", "th dh"]
  for letter in scripts.alphabet(skarn_runes) {
    expect heirs_in(scripts, skarn_runes, "k").has(letter.sound)
      == (life_of(scripts, skarn_runes, letter.sound).ancestral_sound() == "k")
  }
}

// Four letters are handed down through a line of three daughters, and to one cousin.
fn small_family() -> Family {
  var family = Family("Mother")
  for letter in invent_alphabet(latin_sounds[..4], 0) { _ = family.add_letter(letter) }
  school = School { tool: :quill, habit: :plain, haste: 50, generations: 1, seed: 0 }
  for parent in [ScriptId(0), 1, 2, 1] {
    _ = family.add_branch(Branch { name: "", parent, school })
  }

  family
}

fn expect_every_sound_handed_down(scripts: Scripts) {
  for id, branch in scripts.family.branches {
    for sound in scripts.inventory(branch.parent).sounds() {
      spelling = spell_in(scripts.inventory(id), sound)
      written = spelling.words[0].letters.map(at => scripts.alphabet(id)[at].sound)
      life = life_of(scripts, id, sound)
      expect spelling.missing.is_empty() and (written == ["{sound}"]) == (life.dropped_in is none)
      told = life.chapters.map(chapter => chapter.id) + [life.dropped_in].filter_map(it => it)
      expect told == scripts.family.lineage(life.dropped_in else id)
    }
  }
}

test "after any edits, no sound is lost, and a letter with the same life has the same strokes" (
  seed: u32,
) {
  set_time_limit(120s)
  var rng = random.new(seed), family = small_family(), before = Scripts(family)
  for step in 1..=20 {
    id = ScriptId(1 + rng.below(4))
    var copied: Chapter? = none
    match rng.below(6) {
      0 => family.take_back(id, rng.below(3))
      1 => if rng.choice(before.inventory(id).letters) is some(letter) {
        family.choose(id, letter, :chance(u32(step)))
        copied = Chapter { id, letter }
      }
      else => if family.add_reform(id, random_reform(6, edit rng)) is not none {
        expect family == before.family
      } else {
        expect family.inventory(id).obstacles.last() is some(none)
      }
    }

    after = before.updated(family)
    expect_every_sound_handed_down(after)
    for script in 0..5 {
      for letter in after.alphabet(script) {
        life = life_of(after, script, letter.sound)
        if life == life_of(before, script, letter.sound)
            and not life.chapters.any(it => it == copied) {
          expect letter_for(before.alphabet(script), letter.sound)?.shape == letter.shape
        }
      }
    }

    before = after
  }
}
