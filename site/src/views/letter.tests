import test_tabs { BrowserTab, css }
import ../helpers { family_of_look_alikes, is_inside, open_with, sprawl, with_rim }
import ../rules/ancestor { Original }
import ../rules/school { Habit }

with test_tabs

// Measures all the ink that's on the page, whichever view drew it.
fn expect_room_for_all_ink(tab: BrowserTab) {
  for ink in [".body", ".mark"] {
    pictures = tab.bounding_boxes(css("svg:has({ink})"))
    expect tab.bounding_boxes(css(ink)).filter(box => {
      not pictures.any(it => is_inside(box, it)) or pictures.count(it => it.overlaps(box)) > 1
    }) == []
  }

  captions = tab.bounding_boxes(css("main :is(h2, p, small, strong, i, th, text)"))
  expect tab.bounding_boxes(css(".body, .mark, .overlaid path"))
      .filter(box => { captions.any(caption => caption.overlaps(with_rim(box))) })
    == []
}

test "with any tool, habit and mark, all ink is within its own picture and clear of all text" {
  set_time_limit(300s)
  var family = family_of_look_alikes(Habit.all[each(0..Habit.all.size)], 10)
  _ = family.add_letter(Original { sound: "z", drawing: [sprawl()] })
  tab = open_with(family)
  tab.type("Sentence to write", "abc def ghi jz gi dig fed ice zig beg jihgfedcbabcdefghij")
  for width in [1400, 390] {
    tab.resize(width, 900)
    for label in ["Your sentence", "Comparison chart", "Marks", "Life of a letter", "Follow i"] {
      tab.click(label)
      expect_room_for_all_ink(tab)
    }
  }
}
