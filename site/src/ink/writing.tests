import ../rules/likeness { Shape }
import ../rules/strokes { sketch }

test "letters stand side by side, in the direction that the school writes" {
  alphabet = [
    Letter { sound: "i", shape: Shape(sketch("30 36")) },
    Letter { sound: "l", shape: Shape(sketch("10 16 56")) },
  ]
  word = Word { text: "il", letters: [0, 1] }
  rightward = write(word, alphabet, none)
  expect rightward.width == 800
  expect rightward.letters.map(it => "{it.sound} {it.x}") == ["i -400", "l 0"]

  school = School { tool: :knife, habit: :leftward, haste: 0, generations: 1, seed: 0 }
  expect write(word, alphabet, school).letters.map(it => "{it.sound} {it.x}") == ["l -200", "i 200"]
}
