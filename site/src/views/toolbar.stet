// The commands that apply to the whole family.
import icons { Icon }
import uploads
import widgets/dialog
import widgets/menus
import widgets/toasts
import ../downloads
import ../family_file { read_family }
import ../rules/example { blank_ancestor, example_family, lone_ancestor }
import ../rules/family { ancestor_id }
import ../rules/founding { reinvent_letters, unused_name }
import ../studio
import ../studio/luck
import ../studio/replacing

pub view Toolbar() {
  var is_opening = false

  <div class="toolbar row">
    <button class="ghost" disabled={not studio.can_undo} on.click={studio.undo_change()}>
      <Icon name={icons.undo_2}/>"Undo"
    </button>
    <button class="ghost" disabled={not studio.can_redo} on.click={studio.redo_change()}>
      <Icon name={icons.redo_2}/>"Redo"
    </button>
    <button class="ghost" on.click={reinvent()}><Icon name={icons.dices}/>"New letters"</button>
    <menus.Menu class="ghost">
      view label() { "Family" <Icon name={icons.chevron_down}/> }
      <menus.MenuItem
        on.click={replacing.open_family(lone_ancestor(new_name(), luck.fresh_seed()))}
      >
        "Start from an invented alphabet"
      </menus.MenuItem>
      <menus.MenuItem on.click={replacing.open_family(blank_ancestor(new_name()))}>
        "Start from a blank alphabet"
      </menus.MenuItem>
      <menus.MenuItem on.click={replacing.open_family(example_family())}>
        "Start from the example"
      </menus.MenuItem>
      <hr/>
      <menus.MenuItem on.click={downloads.save_family(studio.family)}>
        "Save to a file"
      </menus.MenuItem>
      <menus.MenuItem on.click={@is_opening = true}>"Open a file…"</menus.MenuItem>
    </menus.Menu>
  </div>
  if @is_opening { <OpenDialog on.close={@is_opening = false}/> }
  if replacing.is_asking { <ReplaceDialog/> }
}

fn new_name() -> Text {
  var rng = luck.fresh_rng()
  "Old {unused_name(studio.family, edit rng)}"
}

fn reinvent() {
  seed = luck.fresh_seed()
  studio.change(:letters, it => reinvent_letters(edit it, seed))
  toasts.show("The ancestor has all new letters. Undo brings the old ones back.")
}

view ReplaceDialog() {
  live question = "Replace the family of {studio.family.name_of(ancestor_id)}?"

  <dialog.AlertDialog aria-label={@question} on.close={replacing.answer(:cancel)}>
    <div class="stack">
      <h2>{@question}</h2>
      <p>
        "Undo can bring it back, but not once the page is reloaded or another tab makes a change."
      </p>
      <div class="row">
        <button class="primary" on.click={replacing.answer(:save_and_replace)}>
          "Save to a file and replace"
        </button>
        <button on.click={replacing.answer(:replace)}>"Replace"</button>
        <button on.click={replacing.answer(:cancel)}>"Cancel"</button>
      </div>
    </div>
  </dialog.AlertDialog>
}

view OpenDialog(on.close) {
  var is_refused = false

  action open(file: File) {
    restart if running

    text = await Files.read_text(file)
    if read_family(text else "") is some(opened) {
      replacing.open_family(opened)
      await on.close()
    } else {
      @is_refused = true
    }
  }

  <dialog.Dialog aria-label="Open a family" on.close={on.close()}>
    <div class="stack">
      <h2>"Open a family"</h2>
      <uploads.DropZone class="empty" on.files={for file in value { open(file) }}>
        <p>"Drop a file here that was saved from this page."</p>
        <uploads.FileButton accept=".json" on.files={for file in value { open(file) }}>
          "Choose a file"
        </uploads.FileButton>
      </uploads.DropZone>
      if @is_refused {
        <p class="alert danger" role="alert">
          "That isn’t a family from this page, so nothing has changed."
        </p>
      }
      <button on.click={on.close()}>"Cancel"</button>
    </div>
  </dialog.Dialog>
}
