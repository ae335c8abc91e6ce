import test_tabs { css, open_tab }
import ../helpers { family_with_twins, labeled, open_with, open_with_tails }
import ../rules/example { example_family }
import ../rules/likeness { likeness }
import ../rules/scripts { Scripts }

with test_tabs

test "a mark is explained where it was added, and not again where it's inherited" {
  tab = open_with(family_with_twins())
  tab.click("Marks")
  expect tab.texts(css(".script-heading small")) == ["1 new mark", "0 new marks"]
  expect tab.texts(css(".markings p"))
    == ["In generation 1, “l” was 100% like “i”, and was given a dot above."]
  expect tab.count(css(".pair .mark")) == 1 and tab.count(css(".pair > :first-child .mark")) == 1
}

test "every mark in the example has a likeness of at least 80%" {
  tab = open_tab("/")
  tab.click("Marks")
  figures = tab.texts(css(".markings strong")).filter_map(text => text.replace("%", "").to_int())
  expect figures.size >= 5 and figures.all(percent => 80 <= percent <= 100)

  // The first is Temple Aru's, and is measured on the letters as they were when it was added.
  early = Scripts(example_family()).alphabet_after(1, 1).map(letter => letter.shape)
  expect tab.texts(css(".markings p"))[0]
    == "In generation 1, “z” was {likeness(early[25], early[1])}% like “b”, and was given a dot above."
}

test "with tails, Isle Round has eight new marks" {
  set_time_limit(120s)
  tab = open_with_tails(1400)
  tab.click("Marks")
  causes = tab.texts(css("{labeled("Marks added in Isle Round")} p"))
  expect causes.map(cause => "{cause.words().list()[3]}").join(" ")
    == "“g” “i” “n” “r” “h” “t” “v” “f”"
  expect causes[6] == "In generation 3, “v” was 82% like “d”, and was given a bar below."
}
