// The panel in which the selected script is changed.
import icons { Icon }
import widgets/toasts
import ../rules/family { ScriptId, max_branches }
import ../studio
import ./ancestor_form { AncestorForm }
import ./letters_form { LettersForm }
import ./school_form { SchoolForm }

pub view Inspector(id: ScriptId) {
  live branch = studio.family.branches.get(id).map(it => copy it)

  <aside class="inspector" aria-label="Selected script" tabindex="-1">
    <header>
      <input
        aria-label="Name"
        maxlength="32"
        placeholder="Name this script"
        value={@branch?.name else studio.family.ancestor_name}
        on.input={studio.change(:name(id), it => it.rename(id, value), during: :name(id))}
        on.blur={studio.end_gesture()}
      />
      <p class="muted">
        if @branch is some(branch) {
          "Daughter of {studio.family.name_of(branch.parent)}"
        } else {
          "The ancestor of the whole family"
        }
      </p>
    </header>
    if @branch is some(branch) {
      <SchoolForm id={id} branch={branch}/>
      <LettersForm key={id} id={id} branch={branch}/>
    } else {
      <AncestorForm/>
    }
    <footer>
      <button
        class="primary"
        disabled={not studio.has_room_for_branch}
        on.click={studio.add_daughter(id)}
      >
        <Icon name={icons.plus}/>"Add a daughter"
      </button>
      if @branch is not none {
        <button class="ghost" on.click={remove_branch(id)}>"Remove branch"</button>
      }
      if not studio.has_room_for_branch {
        <small>"A family has room for {max_branches} descendants."</small>
      }
    </footer>
  </aside>
}

// The selection falls back to the ancestor and not the parent, which a double click would remove.
fn remove_branch(id: ScriptId) {
  name = studio.family.name_of(id)
  descendants = studio.family.subtree(id).size - 1
  studio.change(:removal(id), it => it.remove_branch(id))
  others = if descendants == 0 {
    ""
  } else {
    " and {descendants.with_noun("descendant", "descendants")}"
  }

  toasts.show("Removed {name}{others}. You can undo that.")
}
