// The ancestral alphabet, which the writer draws or has invented for her.
import json { Json }
import random { Rng }
import ./geometry { point }
import ./likeness { Shape, likeness }
import ./strokes { Stroke, middle, sketch, warp }

// These limits keep a whole family quick to work out again after each edit.
pub const max_letters = 48
pub const max_strokes = 10
pub const max_knots = 32

// What is typed to write a letter, such as "k" or "th".
pub type Sound = Text
  where 1 <= it.char_count() <= 3 and not it.has(' '), "must be 1 to 3 characters, with no spaces"

pub type Drawing = List<Stroke>
  where it.size <= max_strokes and it.all(stroke => stroke.knots.size <= max_knots)

pub data Original is Json { sound: Sound, drawing: Drawing }

// An invented letter should be less alike than this, so that it has room to drift.
const clearly_different = 55

// A letter is invented by picking a body and some of the extras that suit it.
data Pattern { body: Str, extras: Str }

const patterns = [
  Pattern { body: "30 36", extras: "11 51; 13 53; 10 33 50; 16 34 56; 33 ~54 56; 10 ~32 50" },
  Pattern { body: "10 16", extras: "10 51; 12 53; 10 52 14; 13 56; 10 ~52 14; 16 56 54" },
  Pattern { body: "~30 ~63 ~36 ~03 ~30", extras: "30 36; 03 63; 32 34; 33 66" },
  Pattern { body: "~30 ~52 ~34 ~12 ~30", extras: "34 36, 16 56; 16 34 56; 30 36; 52 56 36" },
  Pattern { body: "16 ~12 ~30 ~52 56", extras: "13 53; 33 36; 16 56; 30 34" },
  Pattern { body: "30 66 06 30", extras: "30 36; 03 63; 10 50" },
  Pattern { body: "10 50 56 16 10", extras: "13 53; 10 56; 32 34" },
  Pattern { body: "00 13 30 53 60", extras: "30 36; 60 66 36; 13 16 46; 15 55" },
  Pattern { body: "00 ~33 60", extras: "30 36; 33 36, 16 56; 16 33 56; 33 ~45 16" },
  Pattern { body: "10 56, 50 16", extras: "10 50; 10 16; 03 63" },
  Pattern { body: "50 ~13 56", extras: "13 53; 50 56; 42 44; 50 52" },
  Pattern { body: "50 13 56", extras: "40 46; 13 53; 10 16; 56 54" },
  Pattern { body: "50 ~11 ~33 ~55 16", extras: "30 36; 03 63; 50 52" },
  Pattern { body: "30 52 34 12 30", extras: "34 36; 16 34 56; 12 16; 16 56" },
  Pattern { body: "10 16, 50 56", extras: "12 54; 10 33 50; 11 51, 14 54; 13 ~35 53" },
  Pattern { body: "00 60, 30 36", extras: "00 03; 60 63; 36 ~55 33; 14 54" },
  Pattern { body: "50 ~54 ~36 14", extras: "12 52; 20 50; 10 53; 30 33" },
  Pattern { body: "10 50 16 56", extras: "13 53; 10 12; 56 54" },
  Pattern { body: "33 ~44 ~26 ~03 ~30 ~62 66", extras: "66 46; 00 60" },
  Pattern { body: "00 06 66", extras: "32 36; 63 66; 03 ~42 50; 00 40 43" },
  Pattern { body: "10 ~44 ~36 ~24 50", extras: "01 61; 16 56; 10 02" },
  Pattern { body: "10 ~41 23 ~55 16", extras: "10 16; 23 63 66; 03 23" },
  Pattern { body: "06 ~03 ~22 34 ~42 ~63 66", extras: "30 34; 34 36; 10 50" },
]

pub const latin_sounds: List<Sound> =
  "a b c d e f g h i j k l m n o p q r s t u v w x y z".words().list().map(word => Sound(word))

// Invents a letter for each sound. The same seed always gives the same alphabet.
pub fn invent_alphabet(sounds: [Sound], seed: Int) -> List<Original> {
  claim result.size == sounds.size and every i in 0..sounds.size { result[i].sound == sounds[i] }

  var alphabet = List<Original>()
  var rng = random.new(seed)
  for sound in sounds {
    alphabet.push(Original { sound, drawing: invent_drawing(alphabet, edit rng) })
  }

  alphabet
}

// Tries until a drawing is clearly unlike all of `others`, or else settles for the least like them.
pub fn invent_drawing(others: [Original], edit rng: Rng) -> Drawing {
  shapes = others.map(other => Shape(other.drawing))
  var best = List<Stroke>(), lowest = Int.max_value()
  for _ in 0..100 {
    attempt = Shape(random_strokes(edit rng))
    closest = shapes.map(shape => likeness(shape, attempt)).max() else 0
    if closest < lowest { (best, lowest) = (copy attempt.strokes, closest) }
    if lowest < clearly_different { break }
  }

  Drawing(best)
}

fn random_strokes(edit rng: Rng) -> List<Stroke> {
  pattern = patterns[rng.below(patterns.size)]
  var strokes = sketch(pattern.body)
  extra_count: Size = if rng.chance(0.7) { 2 } else { 1 }
  for extra in rng.sample(pattern.extras.split(';').list(), extra_count) {
    strokes.append(sketch(extra))
  }

  flip = point(if rng.chance(0.5) { -1.0 } else { 1.0 }, if rng.chance(0.35) { -1.0 } else { 1.0 })
  warp(edit strokes, place => (place - middle).times(flip) + middle)
  strokes
}
