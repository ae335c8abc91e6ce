// The family that's open, and every way to change it: an edit, a whole new family, undo and redo,
// and another tab's save. In studio/, `saving` keeps it in the browser, `selection` has what's
// selected in it, and `replacing` asks before it's replaced.
//
// An edit takes these steps. Each is a function so that a claim in app.stet can name it.
//
//   change      makes the edit, on a copy of the newest saved family.
//   take_step   records it for Undo. It's only ever given an edit that keeps within its reach.
//   show        saves the family and then draws it. Undo, redo and a new family join here.
//   draw        works out the scripts. It's only ever given a family that was just saved or loaded.
import extra/undo
import widgets/toasts
import ./rules/family { Family, ScriptId, ancestor_id, max_branches }
import ./rules/founding { new_daughter }
import ./rules/reach { Reach }
import ./rules/scripts { Scripts }
import ./studio/luck
import ./studio/saving
import ./studio/selection

// This is a var, and not a live value, so that each change can reuse the branches that it left
// alone.
pub var scripts = Scripts(saving.load())

pub live family = @scripts.family
pub live script_ids = @family.subtree(ancestor_id)
pub live has_room_for_branch = @family.branches.size < max_branches

// This is checked after every event of every page test.
tested claim @family == saving.load()

// The steps of an edit.

// `reach` says how far the edit may go.
pub fn change(reach: Reach, make_change: fn(edit Family), during: Gesture? = none) {
  saving.catch_up()
  before = copy @family
  var after = copy before
  make_change(edit after)
  take_step(reach, before, after, during)
}

// Only the claim reads `_reach`.
fn take_step(_reach: Reach, before: Family, after: Family, during: Gesture?) {
  if after == before { return }
  if during is none or during != @gesture { @history.record(before) }
  show(after)
  @gesture = during
}

fn show(next: Family) {
  claim draw(next) called and saving.save(next) called

  end_gesture()

  // Drawing can take a second, in which another tab might save, so that comes last.
  saving.save(next)
  draw(next)
}

fn draw(next: Family) { @scripts = @scripts.updated(next) }

// Undo and redo.

// Dragging a slider or typing a name makes many changes, which are undone as one.
pub type Gesture = name(ScriptId) | haste(ScriptId) | generations(ScriptId)

var history = undo.History<Family>.new(max_steps: 200)
var gesture: Gesture? = none

pub live can_undo = @history.can_undo()
pub live can_redo = @history.can_redo()

pub fn end_gesture() { @gesture = none }

pub fn undo_change() {
  saving.catch_up()
  var earlier = copy @family
  if @history.undo(edit earlier) { show(earlier) }
}

pub fn redo_change() {
  saving.catch_up()
  var later = copy @family
  if @history.redo(edit later) { show(later) }
}

// Other ways in which the family changes.

pub fn add_daughter(parent: ScriptId) {
  var rng = luck.fresh_rng()
  daughter = new_daughter(@family, parent, edit rng)
  var added: ScriptId? = none
  change(:new_daughter, it => added = it.add_branch(daughter))
  if added is some(id) { selection.select_script(id) }
}

// `before` is the open family. Only `replacing` calls this, once it has asked if it needs to.
pub fn replace_family(before: Family, after: Family) {
  if after != before {
    toasts.show("Undo brings back the family that you had before.")
    @history.record(before)
    show(after)
  }

  selection.select_script(ancestor_id)
}

// `saving` calls this when another tab has saved a family, which then only needs to be drawn.
pub fn follow_other_tab() {
  // An undo here would erase the other tab's work.
  @history.clear()
  end_gesture()
  draw(saving.load())
}
