import ./example { example_family }
import ./strokes { sketch }

fn changed_scripts(before: Scripts, after: Scripts) -> List<ScriptId> {
  after.family.subtree(ancestor_id).filter(id => after.alphabet(id) != before.alphabet(id))
}

test "a new school changes its branch and that one's descendants, and no others" {
  var family = example_family()
  before = Scripts(family)
  family.set_school(1, School { tool: :quill, habit: :tails, haste: 9, generations: 2, seed: 0 })
  expect changed_scripts(before, before.updated(family)) == [1, 3, 4]
  expect changed_scripts(Scripts(family), before.updated(family)) == []
}

test "redrawing one ancestral letter reshapes that letter alone, in every script" {
  var family = example_family()
  before = Scripts(family)
  family.redraw("k", sketch("00 66 60"))
  after = before.updated(family)
  for id in family.subtree(ancestor_id) {
    for i, letter in after.alphabet(id) {
      expect (letter.shape != before.alphabet(id)[i].shape) == (letter.sound == "k")
    }
  }
}
