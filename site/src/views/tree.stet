// The family tree, with a card for each script.
import icons { Icon }
import ../rules/family { ScriptId }
import ../rules/tree_layout { Place, lay_out }
import ../studio
import ../studio/selection
import ./letter { LetterPicture, surface_of }
import ./replay

// These are in pixels. A column's width depends on the window, so the lines are stretched to fit.
const card_height = 116
const row_height = 162

const letters_on_card = 4

pub view Tree() {
  live places = lay_out(studio.family)
  live script_count = @places.size
  live columns = @places[0].columns
  live height = (@places.map(place => place.row).max() else 0) * row_height + card_height
  live lineage = studio.family.lineage(selection.script_id)

  // A wide tree scrolls, and a new daughter may be out of sight. Only a change in the tree's size
  // moves it, since scripts are also selected from further down the page.
  task reveal_newcomer {
    restart on @script_count

    Window.scroll_into_view("script-{selection.script_id}")
  }

  <section class="family" aria-label="Family tree">
    <div class="scroller">
      <div class="tree" style.height="{@height}px" style.--columns="{@columns}">
        <svg
          class="lines"
          viewBox="0 0 {@columns} {@height}"
          preserveAspectRatio="none"
          aria-hidden="true"
        >
          for place in @places {
            parent_id = studio.family.branches.get(place.id)?.parent
            parent = @places.first_where(other => other.id == parent_id) else continue
            <path class.followed={@lineage.has(place.id)} d={line_between(parent, place)}/>
          }
        </svg>
        for place in @places {
          <div
            id="script-{place.id}"
            class="node"
            style.left="{100.0 * place.center() / F64(@columns)}%"
            style.top="{place.row * row_height}px"
            style.height="{card_height}px"
          >
            <Card id={place.id}/>
            if studio.has_room_for_branch { <AddButton parent={place.id}/> }
          </div>
        }
      </div>
    </div>
    <replay.Controls/>
  </section>
}

fn line_between(parent: Place, daughter: Place) -> Text {
  (from, to) = (parent.center(), daughter.center())
  (top, bottom) = (parent.row * row_height + card_height, daughter.row * row_height)
  "M{from} {top}V{bottom - 15}H{to}V{bottom}"
}

view AddButton(parent: ScriptId) {
  <button
    class="plain add"
    aria-label="Add a daughter of {studio.family.name_of(parent)}"
    data-tip="Add a daughter"
    on.click={studio.add_daughter(parent)}
  >
    <Icon name={icons.plus}/>
  </button>
}

view Card(id: ScriptId) {
  live name = studio.family.name_of(id)
  live stage = replay.stage_of(id)
  live school = studio.family.school_of(@stage.id)
  live lapses = studio.scripts.inventory(id).obstacles.count(obstacle => obstacle is not none)
  live first = selection.letter_index(@stage.id)

  <button
    class="plain script-card {surface_of(@school)}"
    class.unborn={@stage.id != id}
    aria-label={@name}
    aria-describedby={if @lapses > 0 { "lapses-{id}" } else { none }}
    aria-pressed={id == selection.script_id}
    on.click={selection.select_script(id)}
  >
    <span class="specimen">
      // The selected letter comes first, so that the tree shows what becomes of it.
      alphabet = studio.scripts.alphabet_after(@stage.id, @stage.generation)
      for i in 0..min(letters_on_card, alphabet.size) {
        <LetterPicture letter={alphabet[(@first + i) % alphabet.size]} school={@school}/>
      }
    </span>
    <strong>{@name}</strong>
    <small>
      if @stage.id != id {
        "Yet to come"
      } else if @school is some(known) {
        "{known.tool.label} · {known.haste}% haste"
      } else {
        "Draw its letters"
      }
    </small>
    if @lapses > 0 {
      <span id="lapses-{id}" class="lapses">"{@lapses} lapsed"</span>
    }
  </button>
}
