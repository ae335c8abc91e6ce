// The page's state: the family that's open, what's selected in it, and its history.
import storage
import extra/undo
import widgets/toasts
import ./downloads
import ./rules/example { example_family }
import ./rules/family { Family, ScriptId, ancestor_id, max_branches }
import ./rules/founding { new_daughter }
import ./rules/reach { Reach }
import ./rules/scripts { Scripts }
import ./studio/luck
import ./studio/selection

// Earlier versions of the page saved in :local. What's there stands in until the next save.
live older_family = storage.slot("family", example_family(), on.outside_change: follow_other_tab())
live older_sentence = storage.slot<Text>("sentence", "Ink outlives kings")

live saved_family = storage.slot(
  "family",
  @older_family.value,
  area: :unsent,
  shows_notice: false,
  on.outside_change: follow_other_tab(),
)

live saved_sentence = storage.slot<Text>("sentence", @older_sentence.value, area: :unsent)

// Until a save succeeds, the slot keeps the refused family, whatever another tab saves.
pub live is_unsaved = @saved_family.has_failed

pub live is_save_unreadable =
  @saved_family.is_unreadable or (@saved_family.found is none and @older_family.is_unreadable)

pub fn download_unreadable_save() {
  text = Storage.get(:unsent, "family") else Storage.get(:local, "family") else return
  downloads.save_unreadable_family(text)
}

// This is a var, and not a live value, so that each change can reuse the branches that it left
// alone.
pub var scripts = Scripts(@saved_family.value)

pub live family = @scripts.family
pub live script_ids = @family.subtree(ancestor_id)

// This is checked after every event of every page test.
tested claim @family == @saved_family.value

pub live sentence = @saved_sentence.value

pub fn set_sentence(text: Str) { @saved_sentence.set(text) }

// Dragging a slider or typing a name makes many changes, which are undone as one.
pub type Gesture = name(ScriptId) | haste(ScriptId) | generations(ScriptId)

var history = undo.History<Family>.new(max_steps: 200)
var gesture: Gesture? = none

pub live can_undo = @history.can_undo()
pub live can_redo = @history.can_redo()

// Every edit of the family is made here.
pub fn change(reach: Reach, make_change: fn(edit Family), during: Gesture? = none) {
  catch_up()
  before = copy @family
  var after = copy before
  make_change(edit after)
  take_step_within(reach, before, after, during)
}

// A claim in app.stet names this call, and so holds every edit to its reach.
fn take_step_within(_reach: Reach, before: Family, after: Family, during: Gesture?) {
  take_step(before, after, during)
}

fn take_step(before: Family, after: Family, during: Gesture?) {
  if after == before { return }
  if during is none or during != @gesture { @history.record(before) }
  show(after)
  @gesture = during
}

pub fn end_gesture() { @gesture = none }

pub fn undo_change() {
  catch_up()
  var earlier = copy @family
  if @history.undo(edit earlier) { show(earlier) }
}

pub fn redo_change() {
  catch_up()
  var later = copy @family
  if @history.redo(edit later) { show(later) }
}

fn show(next: Family) {
  claim draw(next) called and save(next) called

  end_gesture()

  // Drawing can take a second, in which another tab might save, so that comes last.
  save(next)
  draw(next)
}

// The claims in app.stet name these three calls.
fn draw(next: Family) { @scripts = @scripts.updated(next) }
fn save(next: Family) { @saved_family.set(next) }
fn load() -> Family { @saved_family.value }

// Word of another tab's save can come late, if this one has been busy or frozen.
fn catch_up() { @saved_family.read_again() }

fn follow_other_tab() {
  // An undo here would erase the other tab's work.
  @history.clear()
  end_gesture()
  draw(load())
}

// The family that will replace this one, if the writer agrees.
var offered: Family? = none

pub live is_asking = @offered is not none

pub type Answer = save_and_replace | replace | cancel

// Asks first, unless there's no work to lose.
pub fn open_family(opened: Family) {
  catch_up()
  if @family == opened or @family == example_family() {
    replace_family(@family, opened)
  } else {
    @offered = opened
  }
}

pub fn answer(choice: Answer) {
  opened = close_question(choice) else return
  catch_up()
  before = copy @family
  if choice is :save_and_replace { downloads.save_family(before) }
  replace_family(before, opened)
}

// Returns the family that the writer has agreed to open, if she has.
fn close_question(choice: Answer) -> Family? {
  opened = @offered.take()
  if choice is :cancel { none } else { opened }
}

// A claim in app.stet names this call, and says when it may be made.
fn replace_family(before: Family, after: Family) {
  if after != before {
    toasts.show("Undo brings back the family that you had before.")
  }

  take_step(before, after, none)
  selection.select_script(ancestor_id)
}

pub live has_room_for_branch = @family.branches.size < max_branches

pub fn add_daughter(parent: ScriptId) {
  var rng = luck.fresh_rng()
  daughter = new_daughter(@family, parent, edit rng)
  var added: ScriptId? = none
  change(:new_daughter, it => added = it.add_branch(daughter))
  if added is some(id) { selection.select_script(id) }
}
