import test_tabs { css, open_tab }
import ../helpers { family_with_twins, open_with }

with test_tabs

test "a mark is explained where it was added, and not again where it's inherited" {
  tab = open_with(family_with_twins())
  tab.click("Marks")
  expect tab.texts(css(".script-heading small")) == ["1 new mark", "0 new marks"]
  expect tab.texts(css(".markings p"))
    == ["In generation 1, “l” was 100% like “i”, and was given a dot above."]
  expect tab.count(css(".pair .mark")) == 1 and tab.count(css(".pair > :first-child .mark")) == 1
}

test "every mark in the example has a likeness of at least 80%" {
  tab = open_tab("/")
  tab.click("Marks")
  figures = tab.texts(css(".markings strong")).filter_map(text => text.replace("%", "").to_int())
  expect figures.size >= 5 and figures.all(percent => 80 <= percent <= 100)
}
