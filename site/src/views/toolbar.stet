// The commands that apply to the whole family.
import icons { Icon }
import ../studio

pub view Toolbar() {
  <div class="toolbar row">
    <button class="ghost" disabled={not studio.can_undo} on.click={studio.undo_change()}>
      <Icon name={icons.undo_2}/>"Undo"
    </button>
    <button class="ghost" disabled={not studio.can_redo} on.click={studio.redo_change()}>
      <Icon name={icons.redo_2}/>"Redo"
    </button>
  </div>
}
