import ../rules/ancestor { Drawing, Original, Sound, latin_sounds }
import ../rules/family { Branch, Family }
import ../rules/geometry { Bounds, point }
import ../rules/letters { Sign }
import ../rules/likeness { Shape }
import ../rules/reforms { drop, gain }
import ../rules/strokes { Stroke, sketch }

test "words wrap, and one that's too long has a line to itself" {
  expect wrap([20_000, 9000, 8000, 900], 1250) == [(0, 0), (0, 1250), (9400, 1250), (0, 2500)]
}

test "a leftward script begins at the right" {
  alphabet = ["30 36", "10 16 56"].map(it => Letter { sound: "", shape: Shape(sketch(it)) })
  school = School { tool: :knife, habit: :leftward, haste: 0, generations: 1, seed: 0 }
  words = [Word { text: "i", letters: [0] }, Word { text: "l", letters: [1] }]
  picture = sentence_picture(words, alphabet, school)

  // The L takes 600 and the space 400. The stem's room begins 400 into its own square.
  expect picture.contains("translate(600 0)' d='{path_data(Glyph(alphabet[0], school).body)}'")
  expect picture.contains(`viewBox="-400 -400 2000 1800"`)
}

// Returns the numbers that follow each `opening`, as far as the next `closing`.
fn numbers_in(picture: Str, opening: Str, closing: Str) -> List<List<F64>> {
  picture.split_text(opening).list()[1..].map(rest => {
    digits = rest.cut_text(closing).0.bytes.map(c => if c is '0'..='9' | '-' { c } else { ' ' })
    digits.utf8_lossy().words().list().filter_map(word => word.to_float())
  })
}

// Reads back where a picture puts the ink of each letter.
fn ink_bounds(picture: Str) -> List<Bounds> {
  numbers_in(picture, "<path", ">").filter_map(numbers => {
    points = numbers.chunks(2).map(pair => point(pair[0], pair[1]))
    Bounds.around(points[1..].map(place => place + points[0]))
  })
}

fn shows_all_its_ink(picture: Str) -> Bool {
  [x, y, width, height] = numbers_in(picture, `viewBox="`, `"`)[0] else return false
  ink_bounds(picture)
    .all(ink => x < ink.left and ink.right < x + width and y < ink.top and ink.bottom < y + height)
}

fn are_apart(a: Bounds, b: Bounds) -> Bool {
  a.right < b.left or b.right < a.left or a.bottom < b.top or b.bottom < a.top
}

test "a sentence's picture has all its ink, with each line above the next" (
  first: (Stroke, List<Sign>),
  second: (Stroke, List<Sign>),
  school: School?,
) {
  alphabet =
    [first, second].map(((stroke, marks)) => Letter { sound: "", shape: Shape([stroke]), marks })

  // The narrow stems make each word too long to share its line.
  stem = Letter { sound: "", shape: Shape(sketch("32 34")) }
  words =
    [Size(0), 1].map(letter => Word { text: "", letters: [letter] + List.filled(49, Size(2)) })
  picture = sentence_picture(words, alphabet + [stem], school)
  ink = ink_bounds(picture)
  expect shows_all_its_ink(picture)
  expect ink.size == 100
    and ink[..50].all(upper => ink[50..].all(lower => upper.bottom < lower.top))
}

test "a picture's words stand level, whatever their marks" (
  first: Sign?,
  second: Sign?,
  school: School?,
) {
  alphabet = [first, second].map(sign => {
    Letter { sound: "", shape: Shape(sketch("30 36")), marks: [sign].filter_map(it => it) }
  })

  words = [Size(0), 1].map(letter => Word { text: "", letters: [letter] })
  places = numbers_in(sentence_picture(words, alphabet, school), "translate(", ")")
  expect places.size == 2 and places[0][1] == places[1][1]
}

test "the chart's picture has all its ink, with each letter clear of the others and the captions" (
  drawing: Drawing,
  school: School,
) {
  var family = Family("M")
  for sound in latin_sounds[..10] { _ = family.add_letter(Original { sound, drawing }) }
  _ = family.add_branch(Branch { name: "D", parent: 0, school })
  picture = chart_picture(Scripts(family), [0, 1])

  // Each caption is one character, in a font whose size is 360.
  captions = numbers_in(picture, "<text", ">").map(at => {
    Bounds { left: at[0] - 180.0, top: at[1] - 360.0, right: at[0] + 180.0, bottom: at[1] + 120.0 }
  })

  parts = ink_bounds(picture) + captions
  expect shows_all_its_ink(picture) and parts.size == if drawing.is_empty() { 12 } else { 32 }
  for i, part in parts { expect parts[..i].all(other => are_apart(part, other)) }
}

test "the chart's picture has each letter and note in its own cell, clear of the others" (
  drawing: Drawing,
  school: School,
) {
  if drawing.is_empty() { return }
  var family = Family("M")
  for sound in [Sound("a"), "b", "語語語"] { _ = family.add_letter(Original { sound, drawing }) }
  _ = family.add_branch(Branch { name: "D", parent: 0, school })
  for reform in [drop("a", ["語語語", "語語語", "b"]), gain("c", "語語語"), gain("d", "a")] {
    expect family.add_reform(1, reform) is none
  }

  scripts = Scripts(family)
  picture = chart_picture(scripts, [0, 1])
  texts =
    picture.split_text("</text>").list().filter_map(it => it.cut_last('>').1.map(text => "{text}"))
  expect texts[..13] == [
    "a", "b", "語語語", "c", "d", "M", "—", "—", "D", "as 語語語-語語語-b", "from 語語語", "from a",
    "",
  ]

  var captions = List<Bounds>()
  for i, at in numbers_in(picture, "<text", ">") {
    half = F64(texts[i].chars.list().sum(c => if c == '語' { 180 } else { 100 }))
    captions.push(Bounds {
      left: at[0] - half,
      top: at[1] - 360.0,
      right: at[0] + half,
      bottom: at[1] + 120.0,
    })
  }

  ink = ink_bounds(picture)
  parts = ink + captions
  expect shows_all_its_ink(picture) and ink.size == 3 + 4
  for i, part in parts { expect parts[..i].all(other => are_apart(part, other)) }

  // The daughter's letters are in the last four rows, and her first note is level with "a".
  expect captions[9].top == captions[0].top
  for i, letter in scripts.alphabet(1) {
    expect picture.split_text("<path").list()[4 + i].contains(path_data(Glyph(letter, school).body))
    expect numbers_in(picture, "translate(", ")")[3 + i][1] == captions[1 + i].top + 360.0 - 620.0
  }
}

test "the chart's picture has room for names whose every character is as wide as it's tall" {
  name = each("W", "m", "語").repeat(32)
  school = School { tool: :knife, habit: :plain, haste: 0, generations: 1, seed: 0 }
  var family = Family(name)
  _ = family.add_branch(Branch { name, parent: 0, school })
  picture = chart_picture(Scripts(family), [0, 1])
  box = numbers_in(picture, `viewBox="`, `"`)[0]
  centers = numbers_in(picture, "<text", ">").map(at => at[0])
  half = 16.0 * 360.0
  expect box[0] < centers[0] - half and centers[1] + half < box[0] + box[2]
  expect centers[0] + half < centers[1] - half
}

test "a control character in a name or a sound doesn't spoil the chart's XML" {
  var family = Family("Old\u{b}Aru")
  _ = family.add_letter(Original { sound: "\u{1}", drawing: [] })
  picture = chart_picture(Scripts(family), [0])
  expect picture.contains(">Old\u{fffd}Aru<") and picture.contains(">\u{fffd}<")
}
