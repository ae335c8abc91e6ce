import test_tabs { css, open_tab, wait }
import ../helpers { expected_ink, ink_in, ink_of, labeled, open_with }
import ../rules/example {
  example_family, example_ids, example_with, old_aru, river_hand, temple_aru,
}
import ../rules/letters { Letter }
import ../rules/reforms { drop, gain }
import ../rules/scripts { Scripts }

with test_tabs

test "choosing a script traces its line back to the ancestor" {
  tab = open_tab("/")
  tab.click("Skarn Runes")
  expect tab.texts(css(".script-card[aria-pressed=true] small")) == ["Knife · 60% haste"]
  expect tab.count(css(".lines path")) == 6 and tab.count(css(".lines .followed")) == 2
  expect tab.attribute(css(".followed:nth-child(1)"), "d") == "M2 116V147H1V162"
  expect tab.attribute(css(".followed:nth-child(2)"), "d") == "M1 278V309H0.5V324"
}

test "the cards begin with the letter that's chosen in the chart" {
  tab = open_tab("/")
  tab.click("Comparison chart")
  tab.click("c in Isle Round")
  expect tab.attribute("Isle Round", "aria-pressed") == "true"
  scripts = Scripts(example_family())
  for id in example_ids {
    first = ".script-card{labeled(scripts.family.name_of(id))} .letter:first-child"
    expect ink_in(tab, first) == expected_ink(scripts, id, "c")
  }
}

test "a card without the chosen letter begins with its stand-in, or with the letter that gave it" {
  family = example_with([(temple_aru, gain("th", "t")), (river_hand, drop("c", ["k"]))])
  (tab, scripts) = (open_with(family), Scripts(family))
  tab.click("Life of a letter")
  tab.click("Temple Aru")
  for (chosen, shown) in [
    ("c", ["c", "c", "k"]),
    ("m", ["m", "m", "m"]),
    ("th", ["t", "th", "t"]),
  ] {
    tab.click("Follow {chosen}")
    for i, id in [old_aru, temple_aru, river_hand] {
      first = ".script-card{labeled(family.name_of(id))} .letter:first-child"
      expect ink_in(tab, first) == expected_ink(scripts, id, shown[i])
    }
  }

  // A preview is copied by itself, so it earns no mark.
  unmarked = Letter { ..scripts.alphabet(temple_aru)[26], marks: [] }
  expect ink_in(tab, ".tools .on-chisel") == ink_of(unmarked, family.school_of(temple_aru))
}

test "a new daughter at the edge of a wide tree is brought into view" {
  tab = open_tab("/")
  tab.resize(390, 800)
  tab.click("Add a daughter of Old Aru")
  wait(1s)
  card = tab.bounding_box(css(".script-card[aria-pressed=true]"))
  expect card.x >= 0.0 and card.x + card.width <= 390.0
}
