import test_tabs { css, open_tab }
import ../helpers {
  click_all, expected_ink, family_with_twins, ink_in, ink_of, is_clear_above, labeled, open_with,
  open_with_tails,
}
import ../rules/example {
  example_family, example_with, isle_round, old_aru, river_hand, skarn_runes, temple_aru,
}
import ../rules/reforms { Origin, drop, gain }
import ../rules/scripts { Scripts }

with test_tabs

fn frame(name: Str, generation: Int) -> Text {
  "{labeled("Generations of {name}")} li:nth-child({generation})"
}

test "a letter is followed through each generation of its own line" {
  tab = open_tab("/")
  tab.click("Life of a letter")
  tab.click("Skarn Runes")
  tab.click("Follow m")
  expect tab.texts(css(".script-heading small")) == ["6 generations", "8 generations"]
  expect tab.count(css(".frames li")) == 1 + 6 + 8 and tab.count(css(".frames small")) > 0

  scripts = Scripts(example_family())
  expect ink_in(tab, frame("Old Aru", 1)) == expected_ink(scripts, old_aru, "m")
  expect ink_in(tab, frame("Temple Aru", 6)) == expected_ink(scripts, temple_aru, "m")
  for generation in 1..=8 {
    letter = scripts.alphabet_after(skarn_runes, generation)[12]
    shown = frame("Skarn Runes", generation)
    expect ink_in(tab, shown) == ink_of(letter, scripts.family.school_of(skarn_runes))
    expect tab.texts(css("{shown} small")).filter(it => it.contains("stroke"))
      == letter.changes.map(it => "{it.label}")
  }
}

test "a gained letter is followed back through each change of sound" {
  family = example_with([(temple_aru, gain("th", "t")), (skarn_runes, gain("dh", "th"))])
  (tab, scripts) = (open_with(family), Scripts(family))
  tab.click("Life of a letter")
  tab.click("Skarn Runes")
  for sound in ["th", "dh"] {
    tab.click("Follow {sound}")
    expect ink_in(tab, frame("Old Aru", 1)) == expected_ink(scripts, old_aru, "t")
    expect ink_in(tab, frame("Temple Aru", 6)) == expected_ink(scripts, temple_aru, "th")
    expect ink_in(tab, frame("Skarn Runes", 8)) == expected_ink(scripts, skarn_runes, sound)
  }

  expect tab.texts(css(".script-heading small"))
    == ["6 generations", "“t” gives “th”", "8 generations", "“th” gives “dh”"]
  expect tab.texts(css("{frame("Temple Aru", 1)} b")) == ["Marked apart from “t”"]
  tab.click("River Hand")
  expect tab.has_text(css(".panel-intro"), "How “a” came to be in River Hand.")
}

test "a dropped letter's life ends where it was dropped, and one that's gained again has another" {
  family = example_with([(river_hand, drop("c", ["k", "s"])), (isle_round, gain("c", "g"))])
  (tab, scripts) = (open_with(family), Scripts(family))
  tab.click("Life of a letter")
  tab.click("Court Veshti")
  tab.click("Follow dropped c")
  expect tab.is_visible("“c” was dropped in River Hand. Court Veshti writes it as k-s.")
  expect tab.count(css(".frames li")) == 1
  expect ink_in(tab, frame("Old Aru", 1)) == expected_ink(scripts, old_aru, "c")
  tab.click("Isle Round")
  expect tab.count(css(".ending")) == 0 and tab.count(css(".frames li")) == 1 + 8 + 6
  expect ink_in(tab, frame("Old Aru", 1)) == expected_ink(scripts, old_aru, "g")
  expect ink_in(tab, frame("River Hand", 8)) == expected_ink(scripts, river_hand, "g")
  expect ink_in(tab, frame("Isle Round", 6)) == expected_ink(scripts, isle_round, "c")
}

test "a mark is noted once, on the letter that got it" {
  tab = open_with(family_with_twins())
  tab.click("Life of a letter")
  tab.click("Follow l")
  expect tab.texts(css(".frames small")) == ["Marked apart from “i”"]
  expect tab.count(css("{frame("Daughter", 1)} small")) == 1
  tab.click("Follow i")
  expect tab.texts(css(".frames small")) == []
}

test "a bare letter has its marks until the last frame, which says that they're left off" {
  var family = example_family()
  family.choose(skarn_runes, Origin.inherited("l"), :bare(true))
  tab = open_with(family)
  click_all(tab, ["Life of a letter", "Skarn Runes", "Follow l"])
  expect List.filled_by(8, i => Int(tab.count(css("{frame("Skarn Runes", i + 1)} .mark"))))
    == [0, 1, 1, 1, 1, 1, 1, 0]
  expect tab.texts(css("{frame("Skarn Runes", 8)} b")) == ["Marks left off"]
  expect tab.count(css(".frames b")) == 2
  tab.click("Follow s")
  expect not tab.is_visible("Marks left off")
}

test "a descendant's life says where marks were left off, unless that has lapsed" {
  var family = example_family()
  family.choose(river_hand, Origin.inherited("z"), :bare(true))
  tab = open_with(family)
  click_all(tab, ["Life of a letter", "Follow z"])
  expect tab.texts(css(".frames b")) == ["Marked apart from “b”"]
  tab.type("Generations of copying", "10")
  tab.click("Isle Round")
  expect tab.texts(css(".frames b")) == ["Marked apart from “b”", "Marks left off"]
  expect tab.texts(css("{frame("River Hand", 10)} b")) == ["Marks left off"]
}

test "a mark below a tail is clear of its caption, its label and its script's name" {
  set_time_limit(120s)
  tab = open_with_tails(each(1400, 390))
  tab.click("Life of a letter")
  tab.click("Follow v")
  third = frame("Isle Round", 3)
  expect tab.texts(css("{third} small"))[0] == "Dropped a stroke"
  expect is_clear_above(tab, "{third} .mark", "{third} small")
  for tile in ["h", "i", "v"].map(sound => labeled("Follow {sound}")) {
    expect is_clear_above(tab, "{tile} .mark", "{tile} .sound")
  }

  // On a phone, a card only shows the letter that's followed.
  card = ".script-card{labeled("Isle Round")}"
  for sound in ["t", "v"] {
    tab.click("Follow {sound}")
    expect is_clear_above(tab, "{card} .mark", "{card} strong")
  }
}
