import ./likeness { too_similar }

test "a seed always gives the same alphabet, and another seed doesn't" {
  expect invent_alphabet(latin_sounds, 1) == invent_alphabet(latin_sounds, 1)
  expect invent_alphabet(latin_sounds, 1) != invent_alphabet(latin_sounds, 2)
}

test "invented letters can be told apart" (seed: u32) {
  shapes = invent_alphabet(latin_sounds, seed).map(letter => Shape(letter.drawing))
  for i, shape in shapes {
    expect shape.strokes.size >= 2
    expect shapes[..i].all(other => likeness(shape, other) < too_similar)
  }
}
