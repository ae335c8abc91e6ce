// The question that's asked before another family replaces the writer's work. A claim in app.stet
// says which answers let it be replaced.
import ../downloads
import ../rules/example { example_family }
import ../rules/family { Family }
import ../studio
import ./saving

// The family that will replace this one, if the writer agrees.
var offered: Family? = none

pub live is_asking = @offered is not none

pub type Answer = save_and_replace | replace | cancel

// Asks first, unless there's no work to lose.
pub fn open_family(opened: Family) {
  saving.catch_up()
  if studio.family == opened or studio.family == example_family() {
    studio.replace_family(studio.family, opened)
  } else {
    @offered = opened
  }
}

pub fn answer(choice: Answer) {
  opened = close_question(choice) else return
  saving.catch_up()
  before = copy studio.family
  if choice is :save_and_replace { downloads.save_family(before) }
  studio.replace_family(before, opened)
}

// Returns the family that the writer has agreed to open, if she has.
fn close_question(choice: Answer) -> Family? {
  opened = @offered.take()
  if choice is :cancel { none } else { opened }
}
