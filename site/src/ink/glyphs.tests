import random { Rng }
import ../rules/copying { hand_down }
import ../rules/likeness { Shape }
import ../rules/school { Habit }
import ../rules/strokes { Knot }

fn using(tool: Tool) -> School {
  School { tool, habit: :plain, haste: 0, generations: 1, seed: 0 }
}

fn stem(marks: List<Sign> = []) -> Letter {
  Letter { sound: "i", shape: Shape(sketch("30 36")), marks }
}

test "a knife's cut, worked out by hand" {
  glyph = Glyph(stem(), using(:knife))
  expect path_data(glyph.body)
    == "M508 178 529 380 529 620 508 822 492 822 471 620 471 380 492 178Z"
  expect (glyph.left, glyph.right) == (400, 600) and glyph.marks.is_empty()
}

test "each tool leaves its own trace" {
  expect Set.of(Tool.all.map(tool => path_data(Glyph(stem(), using(tool)).body))).size == 6
}

test "each sign looks different, and is clear of its letter on the side that it names" {
  school = using(Tool.all[each(0..Tool.all.size)])
  var seen = Set<Text>()
  for sign in Sign.all {
    glyph = Glyph(stem(marks: [sign]), school)
    (mark, body) = (extent(glyph.marks), extent(glyph.body))
    expect if sign.label.ends_with("above") {
      mark.bottom < body.top
    } else {
      mark.top > body.bottom
    }

    seen.add(path_data(glyph.marks))
  }

  expect seen.size == Sign.all.size
}

// Whether a line from `place` to the right crosses the outline an odd number of times.
fn encloses(contour: Contour, place: Point) -> Bool {
  var crossings = 0
  for i, from in contour.points {
    to = contour.points[(i + 1) % contour.points.size]
    if (from.y > place.y) == (to.y > place.y) { continue }
    if from.mix(to, (place.y - from.y) / (to.y - from.y)).x > place.x { crossings += 1 }
  }

  crossings % 2 == 1
}

// Draws the needle's mark with a character for each 30 units, across and down.
fn drawn_in_text(sign: Sign) -> Text {
  mark = Glyph(stem(marks: [sign]), using(:needle)).marks
  center = extent(mark).center()
  rows = List.filled_by(
    9,
    row => List
      .filled_by(9, column => {
        place = center + point(F64(column - 4), F64(row - 4)) * 30.0
        if mark.any(contour => encloses(contour, place)) { "#" } else { "." }
      })
      .join(""),
  )

  rows.filter(row => row.has('#')).join("\n")
}

test "each sign looks like its name" {
  expect drawn_in_text(:dot) == """
    ...###...
    ...###...
    ...###...
    """
  expect drawn_in_text(:bar) == """
    #########
    """
  expect drawn_in_text(:cross) == """
    ....#....
    ....#....
    ....#....
    .#######.
    ....#....
    ....#....
    ....#....
    """
  expect drawn_in_text(:slash) == """
    ......##.
    .....##..
    ...###...
    ..##.....
    .##......
    """
  expect drawn_in_text(:hook) == """
    ..#####..
    .##...##.
    ##.....##
    """
  expect drawn_in_text(:underhook) == """
    ##.....##
    .##...##.
    ..#####..
    """
  expect drawn_in_text(:underdot) == drawn_in_text(:dot)
  expect drawn_in_text(:underbar) == drawn_in_text(:bar)
}

test "different pairs of marks never look the same" {
  pairs = Sign.all.flat_map(first => Sign.all.map(second => stem(marks: [first, second])))
  drawn =
    pairs.map(letter => Glyph(letter, none).marks.map(contour => path_data([contour])).sorted())
  expect Set.of(drawn).size == 64
}

test "any stroke can be inked, and stays near its square" (stroke: Stroke, school: School?) {
  body = extent(Glyph(Letter { sound: "a", shape: Shape([stroke]) }, school).body)
  expect body.left > -1000.0 and body.right < 2000.0 and body.top > -1000.0 and body.bottom < 2000.0
}

test "a mark doesn't touch the head of a wedge, or the mark beside it" {
  tall = Stroke.line(point(500.0, 100.0), point(800.0, 100.0))
  wedge = Glyph(Letter { sound: "t", shape: Shape([tall]), marks: [:cross] }, using(:stylus))
  expect extent(wedge.marks).bottom < extent(wedge.body).top

  bars = Glyph(stem(marks: [:bar, :bar]), using(:knife)).marks
  expect extent(bars[..1]).right < extent(bars[1..]).left
}

test "a narrow letter's marks don't reach over the letters beside it" {
  glyph = Glyph(stem(marks: [:dot, :dot]), using(:knife))
  expect F64(glyph.left) < extent(glyph.marks).left and extent(glyph.marks).right < F64(glyph.right)
}

test "any marks are clear of their letter, of each other and of the letters beside them" (
  stroke: Stroke,
  marks: List<Sign>,
  habit: Habit,
  school: School,
) {
  glyph = Glyph(Letter { sound: "a", shape: Shape([stroke]), marks, habit }, school)
  body = extent(glyph.body)

  // A whole line leans alike, so ink that's apart when upright stays apart.
  pieces = leaning(glyph.marks, -lean_of(school)).map(contour => extent([contour]))
  var separate_marks = 0, reached = F64(glyph.left)
  for piece in pieces.sorted_by(it => whole(it.left)) {
    expect piece.bottom < body.top or piece.top > body.bottom
    if piece.left > reached + 10.0 { separate_marks += 1 }
    reached = max(reached, piece.right)
  }

  expect separate_marks == marks.size and (marks.is_empty() or reached < F64(glyph.right))
}

// Whether an outline has some breadth, and doesn't lie along one line.
pub fn can_be_seen(contour: Contour) -> Bool {
  contour.points.any(a => contour.points.any(b => {
    (a - contour.points[0]).cross(b - contour.points[0]).abs() > 1.0
  }))
}

// This goes by the ink alone. No tool's line reaches 100 from its middle.
fn shows_apart_from_line(letter: Letter, school: School) -> Bool {
  Glyph(letter, school).body.filter(can_be_seen).flat_map(contour => contour.points).any(place => {
    match school.habit {
      :headline => (place.y - 200.0).abs() > 100.0
      :baseline => (place.y - 800.0).abs() > 100.0
      else => true
    }
  })
}

// Returns a tick, a dot or a dash, anywhere between the lines.
fn small_stroke(edit rng: Rng) -> Stroke {
  (start, span) = (point(rng.float(), rng.float()) * 600.0 + 200.0, 10.0 + 110.0 * rng.float())
  if rng.chance(0.2) { return Stroke.line(start, start + point(3.0 * span, 0.0)) }
  var knots = List.filled_by(Size(rng.between(2, 6)), _ => {
    Knot.at(start + point(rng.float(), rng.float()) * span, is_round: rng.chance(0.5))
  })

  if rng.chance(0.5) { knots.push(knots[0]) }
  Stroke { knots }
}

test "with any tool and habit, a letter has worn away just if it has no ink but its script's line" {
  set_time_limit(120s)
  var rng = random.new(0), times_worn = 0
  for _ in 0..2000 {
    drawing = List.filled_by(Size(rng.between(1, 4)), _ => small_stroke(edit rng))
    var letter = Letter { sound: "i", shape: Shape(drawing) }
    for _ in 0..3 {
      (tool, habit) = (Tool.all[rng.below(Tool.all.size)], Habit.all[rng.below(Habit.all.size)])
      school = School {
        tool,
        habit,
        haste: rng.below(101),
        generations: 2,
        seed: u32(rng.below(99)),
      }

      for alphabet in hand_down([letter], school)[1..] {
        letter = alphabet[0]
        expect has_worn_away(letter, school) == not shows_apart_from_line(letter, school)
        if has_worn_away(letter, school) { times_worn += 1 }
      }
    }
  }

  expect times_worn > 0
}

test "a dash that's lost in the line is no letter, but one that stands clear of it is" {
  strokes = sketch("10 50, 16 16, 00 60")
  expect has_worn_away(
    Letter { sound: "i", shape: Shape(strokes), habit: :headline },
    using(:quill),
  )
  clear = Shape(sketch("10 50, 16 16, 06 66"))
  expect not has_worn_away(Letter { sound: "i", shape: clear, habit: :baseline }, using(:quill))
}
