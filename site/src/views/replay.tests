import test_tabs { css, open_tab, wait }
import ../helpers { expected_ink, first_word, ink_in, labeled }
import ../rules/example { example_family, isle_round }
import ../rules/school { School }
import ../rules/scripts { Scripts }

with test_tabs

test "the scripts start out the same, part ways, and end as they were" {
  tab = open_tab("/")
  finished = first_word(tab, "Isle Round")
  tab.click("Watch it drift")
  expect first_word(tab, "Isle Round") == first_word(tab, "Old Aru")
  expect tab.count(css(".script-card.unborn")) == 6
  wait(1600ms)
  tab.click("Pause")
  wait(5s)
  expect tab.is_visible("Generation 3 of 14") and tab.count(css(".script-card.unborn")) == 4
  expect first_word(tab, "Isle Round") == first_word(tab, "River Hand")
  expect first_word(tab, "Isle Round") != first_word(tab, "Temple Aru")
  tab.click("Watch it drift")
  wait(6s)
  expect first_word(tab, "Isle Round") == finished and tab.is_visible("Watch it drift")
}

test "partway through, a script looks as if its scribes had stopped there" {
  tab = open_tab("/")
  tab.type("Time", "10")
  var family = example_family()
  school = family.school_of(isle_round) else panic("Isle Round has a school")
  family.set_school(isle_round, School { ..school, generations: 2 })
  scripts = Scripts(family)
  expect first_word(tab, "Isle Round")[0] == expected_ink(scripts, isle_round, "i")
  card = ".script-card{labeled("Isle Round")}"
  expect ink_in(tab, "{card} .letter:first-child") == expected_ink(scripts, isle_round, "a")
}

test "a script's card and caption say whether it has begun" {
  tab = open_tab("/")
  tab.type("Time", "7")
  for (name, card, caption) in [
    ("Court Veshti", "Yet to come", "Still River Hand"),
    ("Isle Round", "Yet to come", "Still River Hand"),
    ("Skarn Runes", "Knife · 60% haste", "Knife on wood"),
  ] {
    expect tab.texts(css(".script-card{labeled(name)} small")) == [card]
    expect tab.texts(css("{labeled("Written in {name}")} figcaption small")) == [caption]
  }
}

test "an edit in the middle of a replay returns to the present" {
  tab = open_tab("/")
  tab.type("Time", "7")
  if each(true, false) { tab.click("Watch it drift") }
  tab.type("Generations of copying", "20")
  expect tab.is_visible("Generation 26 of 26") and tab.value("Time") == "26"
  expect tab.is_visible("Watch it drift")
}
