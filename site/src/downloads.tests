import test_tabs { BrowserTab, TestFile, css, role }
import ./font/reader { CharacterTable, written_by }
import ./helpers { daughter, family_with_twins, first_word, labeled, open_with, stored_family }
import ./ink/pictures { chart_picture }
import ./rules/example { court_veshti, example_with, isle_round, old_aru, river_hand }
import ./rules/family { ScriptId }
import ./rules/reforms { drop, gain }
import ./rules/saved_family { saved_family }
import ./rules/scripts { Scripts }

with test_tabs

test "a downloaded sentence has the letters and marks that are on the screen" {
  tab = open_with(family_with_twins())
  tab.type("Sentence to write", "oil")
  tab.click("Download Daughter")
  tab.click("This sentence, as a picture (SVG)")
  [file] = tab.downloads() else panic("there should be one download")
  expect file.name == "daughter-sentence.svg"
  expect first_word(tab, "Daughter").count(outline => file.text().contains(outline)) == 3
  mark = tab.attribute(css("{labeled("Written in Daughter")} .mark"), "d") else panic("no mark")
  expect file.text().contains(mark)
}

test "a downloaded chart has the columns that are showing, whatever their names" {
  tab = open_with(family_with_twins())
  tab.type("Name", "<Salt & Ash>")
  tab.click("Comparison chart")
  tab.click("Columns")
  tab.click(role(:checkbox, "Daughter"))
  tab.press("escape")
  tab.click("Download chart")
  picture = tab.downloads()[0].text()
  expect picture.contains(">&lt;Salt &amp; Ash&gt;<") and picture.contains(">Mother<")
  expect not picture.contains(">Daughter<") and picture.split_text("<path").list().size == 1 + 2 * 3
}

test "each script downloads as its own font" {
  family = family_with_twins()
  tab = open_with(family)
  tab.click("Download Daughter")
  tab.click("This script, as a font (TTF)")
  scripts = Scripts(family)
  expect tab.downloads()[0].name == "daughter.ttf"
  expect tab.downloads()[0].body == font_file(
    "Daughter",
    scripts.inventory(daughter),
    scripts.alphabet(daughter),
    family.school_of(daughter),
  )
}

// Downloads the font that's offered beside one script, and reads it as having another's letters.
fn expect_font_writes(tab: BrowserTab, beside: ScriptId, shown: ScriptId, cases: [(Text, Text)]) {
  scripts = Scripts(stored_family(tab))
  tab.click("Download {scripts.family.name_of(beside)}")
  tab.click("This script, as a font (TTF)")
  font = tab.downloads().last()?.body else panic("nothing was downloaded")
  for (word, letters) in cases {
    for characters in CharacterTable.all {
      expect written_by(
        font,
        characters,
        word,
        scripts.alphabet(shown),
        scripts.family.school_of(shown),
      ) == letters
    }
  }
}

test "a font has its script's stand-ins, or in a replay those of the script that's shown" {
  tab = open_with(example_with([
    (river_hand, drop("c", ["k"])),
    (river_hand, drop("x", ["k", "s"])),
  ]))
  for id in [river_hand, court_veshti, isle_round] {
    expect_font_writes(tab, id, id, [("exact", "e-k-s-a-k-t"), ("XÇ", "k-s-k")])
  }

  tab.type("Time", "0")
  expect_font_writes(tab, isle_round, old_aru, [("exact", "e-x-a-c-t")])
}

test "a font has its script's gains, and no stand-in joins its neighbor" {
  tab = open_with(example_with([
    (river_hand, drop("q", ["k"])),
    (river_hand, gain("þ", "q")),
    (river_hand, gain("sh", "s")),
    (river_hand, drop("c", ["s"])),
    (isle_round, gain("c", "g")),
  ]))
  expect_font_writes(tab, river_hand, river_hand, [
    ("chin", "s-h-i-n"), ("shin", "sh-i-n"), ("qþ", "k-þ"),
  ])
  expect_font_writes(tab, isle_round, isle_round, [("chin", "c-h-i-n")])
}

test "a font from partway through a replay isn't passed off as the finished script's" {
  tab = open_with(family_with_twins())
  tab.type("Time", "1")
  tab.click("Download Granddaughter")
  tab.click("This script, as a font (TTF)")
  expect tab.downloads()[0].name == "daughter-generation-1.ttf"
}

test "downloads with the same name have the same letters, from any script at any time" {
  set_time_limit(120s)
  item = each("This script, as a font (TTF)", "This sentence, as a picture (SVG)")
  var files = List<TestFile>()
  for time in 0..=4 {
    // One tab drops some downloads if there are over ten in a burst.
    tab = open_with(family_with_twins())
    tab.type("Sentence to write", "oil")
    tab.type("Time", "{time}")
    for name in ["Mother", "Daughter", "Granddaughter"] {
      tab.click("Download {name}")
      tab.click(item)
    }

    files = tab.downloads()  // This has the earlier tabs' files too.
  }

  ambiguous = files.filter(a => files.any(b => a.name == b.name and a.body != b.body))
  expect files.size == 15 and ambiguous.map(file => file.name) == []
}

test "a script with no letters in its name still gets a file with a name" {
  tab = open_with(family_with_twins())
  tab.type("Name", "???")
  tab.click("Download ???")
  tab.click("This script, as a font (TTF)")
  expect tab.downloads()[0].name == "script.ttf"
}

// Its fingerprints are checked on native code, but a writer's browser runs JavaScript.
test "the page draws the family that has fingerprints just as the other tests do" {
  set_time_limit(180s)
  family = saved_family()
  tab = open_with(family)
  tab.click("Comparison chart")
  tab.click("Download chart")
  expect tab.downloads()[0].text() == chart_picture(Scripts(family), family.subtree(ancestor_id))
}
