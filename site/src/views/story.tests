import test_tabs { css, open_tab }
import ../helpers {
  expected_ink, family_with_twins, ink_in, ink_of, is_clear_above, labeled, open_with,
  open_with_tails,
}
import ../rules/example { example_family }
import ../rules/scripts { Scripts }

with test_tabs

fn frame(name: Str, generation: Int) -> Text {
  "{labeled("Generations of {name}")} li:nth-child({generation})"
}

test "a letter is followed through each generation of its own line" {
  tab = open_tab("/")
  tab.click("Life of a letter")
  tab.click("Skarn Runes")
  tab.click("Follow m")
  expect tab.texts(css(".script-heading small")) == ["6 generations", "8 generations"]
  expect tab.count(css(".frames li")) == 1 + 6 + 8 and tab.count(css(".frames small")) > 0

  scripts = Scripts(example_family())
  expect ink_in(tab, frame("Old Aru", 1)) == expected_ink(scripts, 0, "m")
  expect ink_in(tab, frame("Temple Aru", 6)) == expected_ink(scripts, 1, "m")
  for generation in 1..=8 {
    letter = scripts.alphabet_after(3, generation)[12]
    shown = frame("Skarn Runes", generation)
    expect ink_in(tab, shown) == ink_of(letter, scripts.family.school_of(3))
    expect tab.texts(css("{shown} small")).filter(it => it.contains("stroke"))
      == letter.changes.map(it => "{it.label}")
  }
}

test "a mark is noted once, on the letter that got it" {
  tab = open_with(family_with_twins())
  tab.click("Life of a letter")
  tab.click("Follow l")
  expect tab.texts(css(".frames small")) == ["Marked apart from “i”"]
  expect tab.count(css("{frame("Daughter", 1)} small")) == 1
  tab.click("Follow i")
  expect tab.texts(css(".frames small")) == []
}

test "a mark below a tail is clear of its caption, its label and its script's name" {
  set_time_limit(120s)
  tab = open_with_tails(each(1400, 390))
  tab.click("Life of a letter")
  tab.click("Follow v")
  third = frame("Isle Round", 3)
  expect tab.texts(css("{third} small"))[0] == "Dropped a stroke"
  expect is_clear_above(tab, "{third} .mark", "{third} small")
  for tile in ["h", "i", "v"].map(sound => labeled("Follow {sound}")) {
    expect is_clear_above(tab, "{tile} .mark", "{tile} .sound")
  }

  // On a phone, a card only shows the letter that's followed.
  card = ".script-card{labeled("Isle Round")}"
  for sound in ["t", "v"] {
    tab.click("Follow {sound}")
    expect is_clear_above(tab, "{card} .mark", "{card} strong")
  }
}
