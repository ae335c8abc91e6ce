// What the comparison chart says, on the page and in its picture.
import ./ancestor { Sound }
import ./family { ancestor_id }
import ./reforms { Inventory, written_as }
import ./scripts { Scripts }

// The ancestor's sounds come first, and then those that were gained, in the order of the columns.
pub fn chart_rows(scripts: Scripts) -> List<Sound> {
  letters = scripts.family.subtree(ancestor_id).flat_map(id => scripts.inventory(id).letters)
  Set.of(letters.map(letter => letter.sound)).keys()
}

// Returns the words that go under a script's letter, or in its place if there's none.
pub fn chart_note(script: Inventory, sound: Str) -> Text? {
  if script.origin_of(sound) is some(letter) {
    if letter.is_gained() { "from {letter.source}" } else { none }
  } else if script.stand_in_for(sound) is some(stand_in) {
    written_as(stand_in)
  } else {
    "—"
  }
}
