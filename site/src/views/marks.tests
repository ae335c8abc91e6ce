import test_tabs { css, open_tab }
import ../helpers {
  click_all, family_of_look_alikes, family_with_twins, granddaughter, ink_in, ink_of_look_alikes,
  labeled, open_with, open_with_tails,
}
import ../rules/example { example_family, temple_aru }
import ../rules/likeness { likeness }
import ../rules/reforms { drop, gain }
import ../rules/scripts { Scripts }

with test_tabs

test "a mark is explained where it was added, and not again where it's inherited" {
  tab = open_with(family_with_twins())
  tab.click("Marks")
  expect tab.texts(css(".script-heading small")) == ["1 new mark", "0 new marks"]
  expect tab.texts(css(".markings p"))
    == ["In generation 1, “l” was 100% like “i”, and was given a dot above."]
  expect tab.count(css(".pair .mark")) == 1 and tab.count(css(".pair > :first-child .mark")) == 1
}

test "a letter that's marked twice is listed twice, each time beside its own look-alike" {
  family = family_of_look_alikes(:plain, 11)
  tab = open_with(family)
  tab.click("Marks")
  cases = [
    (1, 0, "a dot above"), (2, 0, "a dot below"), (3, 0, "a bar above"), (4, 0, "a cross above"),
    (5, 0, "a slash above"), (6, 0, "a bar below"), (7, 0, "a hook above"), (8, 0, "a hook below"),
    (9, 0, "a dot above"), (9, 1, "a dot above"), (10, 0, "a dot below"), (10, 2, "a dot below"),
  ]
  (alphabet, ink) = (Scripts(family).alphabet(1).list(), ink_of_look_alikes(family, 1))
  items = "{labeled("Marks added in Chisel")} li"
  expect tab.count(css(items)) == cases.size
  for i, (marked, rival, sign) in cases {
    item = "{items}:nth-child({i + 1})"
    (a, b) = (alphabet[marked], alphabet[rival])
    cause = "“{a.sound}” was {likeness(a.shape, b.shape)}% like “{b.sound}”"
    expect tab.texts(css("{item} p")) == ["In generation 1, {cause}, and was given {sign}."]
    expect ink_in(tab, "{item} .pair > :first-child") == ink[marked]
    expect ink_in(tab, "{item} .pair > :last-child") == ink[rival]
  }
}

test "every mark in the example has a likeness of at least 80%" {
  tab = open_tab("/")
  tab.click("Marks")
  figures = tab.texts(css(".markings strong")).filter_map(text => text.replace("%", "").to_int())
  expect figures.size >= 5 and figures.all(percent => 80 <= percent <= 100)

  // The first is Temple Aru's, and is measured on the letters as they were when it was added.
  early = Scripts(example_family()).alphabet_after(temple_aru, 1).map(letter => letter.shape)
  expect tab.texts(css(".markings p"))[0]
    == "In generation 1, “z” was {likeness(early[25], early[1])}% like “b”, and was given a dot above."
}

test "a mark that's left off is still explained" {
  tab = open_tab("/")
  tab.click("Marks")
  causes = tab.texts(css(".markings p"))
  click_all(tab, ["Skarn Runes", "Pick l", "Leave off marks"])
  expect tab.is_visible("Put marks back") and tab.texts(css(".markings p")) == causes
  expect causes.any(it => it.starts_with("In generation 2, “l”") and it.ends_with("a dot below."))
  expect tab.texts(css(".panel-intro"))[0]
    .ends_with("Once added, a mark is handed down, unless you have a daughter leave it off.")
}

test "so is one that's added and left off in the same generation" {
  var family = family_with_twins()
  for reform in [drop("i", ["o"]), gain("ll", "l")] {
    expect family.add_reform(granddaughter, reform) is none
  }

  tab = open_with(family)
  tab.type("Generations of copying", "1")
  click_all(tab, ["Marks", "Pick ll", "Leave off marks"])
  expect tab.count(css("{labeled("Pick ll")} .mark")) == 0
  [cause] = tab.texts(css("{labeled("Marks added in Granddaughter")} p")) else panic("there's one")
  expect cause.starts_with("In generation 1, “ll”") and cause.contains("like “l”")
}

test "with tails, Isle Round has eight new marks" {
  set_time_limit(120s)
  tab = open_with_tails(1400)
  tab.click("Marks")
  causes = tab.texts(css("{labeled("Marks added in Isle Round")} p"))
  expect causes.map(cause => "{cause.words().list()[3]}").join(" ")
    == "“g” “i” “n” “r” “h” “t” “v” “f”"
  expect causes[6] == "In generation 3, “v” was 82% like “d”, and was given a bar below."
}
