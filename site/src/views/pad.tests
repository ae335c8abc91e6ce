import random
import test_tabs { BrowserTab, css }
import ../helpers { family_with_twins, open_with, stored_family }
import ../rules/ancestor { Drawing, max_knots }
import ../rules/strokes { sketch }

with test_tabs

fn open_blank_pad() -> BrowserTab {
  tab = open_with(family_with_twins())
  tab.click("Mother")
  tab.click("Clear")
  tab.focus("Drawing pad")
  tab
}

fn saved_drawing(tab: BrowserTab) -> Drawing { stored_family(tab).originals[0].drawing }

// Types the keys for some strokes. The pen starts in the middle, and an arrow moves it by 50.
fn type_strokes(tab: BrowserTab, strokes: [Stroke]) {
  var x = 500, y = 500
  for stroke in strokes {
    for i, knot in stroke.knots {
      for _ in 0..(knot.x - x).abs() / 50 {
        tab.press(if knot.x > x { "right" } else { "left" })
      }

      for _ in 0..(knot.y - y).abs() / 50 {
        tab.press(if knot.y > y { "down" } else { "up" })
      }

      (x, y) = (knot.x, knot.y)
      tab.press(
        if i == stroke.knots.size - 1 { "enter" } else if knot.is_round { "c" } else { "space" }
      )
    }
  }
}

test "the keyboard draws any lines, corners and curves, anywhere on the square" {
  set_time_limit(120s)
  var rng = random.new(each(0..5))
  strokes = List.filled_by(3, _ => {
    places = rng.sample(List.filled_by(21 * 21, i => i), Size(rng.between(2, 5)))
    Stroke {
      knots: List.filled_by(places.size, i => {
        is_round = 0 < i < places.size - 1 and rng.chance(0.5)
        Knot { x: places[i] % 21 * 50, y: places[i] / 21 * 50, is_round }
      }),
    }
  })

  tab = open_blank_pad()
  type_strokes(tab, strokes)
  expect saved_drawing(tab) == strokes
}

test "the keyboard draws a smooth ring, a D and a triangle" {
  strokes = sketch("~30 ~63 ~36 ~03 ~30, 10 ~53 16 10, 00 60 36 00")
  tab = open_blank_pad()
  type_strokes(tab, strokes)
  expect saved_drawing(tab) == strokes
}

test "leaving the pad keeps the stroke that's being typed, and Escape drops it" {
  tab = open_blank_pad()
  for key in ["enter", "space", "enter", "space", "up", "escape", "enter"] { tab.press(key) }
  expect saved_drawing(tab) == []
  for key in ["down", "space", "space", "right", "right"] { tab.press(key) }
  expect tab.count(css(".trail")) == 1
  if each(true, false) { tab.press("tab") } else { tab.click("Edit i") }
  expect saved_drawing(tab) == sketch("33 43") and tab.count(css(".trail")) == 0
}

test "the pen stops at the edge, and a stroke ends when it has all the knots that it may" {
  tab = open_blank_pad()
  for _ in 0..15 { tab.press("left") }
  for i in 0..max_knots {
    tab.press("space")
    tab.press(if i % 2 == 0 { "right" } else { "left" })
  }

  expect saved_drawing(tab)[0].knots.map(knot => Int(knot.x))
    == List.filled_by(max_knots, i => i % 2 * 50)
}

test "the notes below the pad leave it most of the panel's width" {
  tab = open_blank_pad()
  tab.resize(each(1400, 390), 900)
  expect tab.bounding_box("Drawing pad").width > 220.0
}
