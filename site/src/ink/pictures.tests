import ../rules/likeness { Shape }
import ../rules/strokes { sketch }

test "words wrap, and one that's too long has a line to itself" {
  expect wrap([20_000, 9000, 8000, 900]) == [(0, 0), (0, 1250), (9400, 1250), (0, 2500)]
}

test "a leftward script begins at the right" {
  alphabet = ["30 36", "10 16 56"].map(it => Letter { sound: "", shape: Shape(sketch(it)) })
  school = School { tool: :knife, habit: :leftward, haste: 0, generations: 1, seed: 0 }
  words = [Word { text: "i", letters: [0] }, Word { text: "l", letters: [1] }]
  picture = sentence_picture(words, alphabet, school)

  // The L takes 600 and the space 400. The stem's room begins 400 into its own square.
  expect picture.contains("translate(600 0)' d='{path_data(Glyph(alphabet[0], school).body)}'")
  expect picture.contains(`viewBox="-400 -400 2000 1800"`)
}
