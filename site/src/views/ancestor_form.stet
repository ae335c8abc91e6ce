// The controls for the ancestral alphabet.
import icons { Icon }
import widgets/toasts
import ../ink/spelling { sound_from }
import ../rules/ancestor { Drawing, Original, invent_drawing, max_letters, max_strokes }
import ../rules/family { ancestor_id }
import ../rules/letters { Letter, are_confusable }
import ../rules/likeness { likeness }
import ../rules/reach { Reach }
import ../rules/strokes { Stroke }
import ../studio
import ./letter_picker { LetterPicker }
import ./pad { Pad }

pub view AncestorForm() {
  if studio.scripts.alphabet(ancestor_id).get(studio.letter_index) is some(letter) {
    <LetterEditor key={letter.sound} letter={letter}/>
  } else {
    <p>"This alphabet has no letters. Add one below."</p>
  }
  <div class="originals"><LetterPicker id={ancestor_id} verb="Edit"/></div>
  <NewLetterForm/>
}

view LetterEditor(letter: Letter) {
  live strokes = letter.shape.strokes

  fn redraw(reach: Reach, take changed: List<Stroke>) {
    drawing = Drawing.of(changed)
      else return toasts.show("A letter can have at most {max_strokes} strokes.")
    studio.change(reach, it => it.redraw(letter.sound, drawing))
  }

  <div class="letter-editor">
    <p class="name">"The letter “{letter.sound}”"</p>
    <Pad letter={letter} on.stroke={redraw(:last_stroke(letter.sound), @strokes + [value])}/>
    <div class="actions">
      <button class="ghost small" disabled={@strokes.is_empty()} on.click={redraw(:letters, [])}>
        <Icon name={icons.eraser}/>"Clear"
      </button>
      <button
        class="ghost small"
        disabled={@strokes.is_empty()}
        on.click={redraw(:last_stroke(letter.sound), @strokes[..@strokes.size - 1])}
      >
        <Icon name={icons.delete}/>"Lift stroke"
      </button>
      <button class="ghost small" on.click={redraw(:letters, invented())}>
        <Icon name={icons.dices}/>"Invent"
      </button>
      <button
        class="ghost small"
        on.click={studio.change(:letters, it => it.remove_letter(letter.sound))}
      >
        <Icon name={icons.trash_2}/>"Delete"
      </button>
    </div>
    <small role="status">
      alphabet = studio.scripts.alphabet(ancestor_id)
      if alphabet.first_where(it => it.sound != letter.sound and are_confusable(it, letter))
          is some(twin) {
        "This is {likeness(letter.shape, twin.shape)}% like “{twin.sound}”, so scribes may add a mark."
      } else {
        "Draw on the square to add a stroke."
      }
    </small>
  </div>
}

fn invented() -> Drawing {
  var luck = studio.fresh_luck()
  invent_drawing(studio.family.originals, edit luck)
}

view NewLetterForm() {
  var typed = ""
  var problem: Text? = none

  <form
    on.submit={
      @problem = add_letter(@typed)
      if @problem is none { @typed = "" }
    }
    on.input={@problem = none}
  >
    <input
      aria-label="New sound"
      placeholder="Another sound, such as th"
      autocapitalize="none"
      value={edit @typed}
    />
    <button disabled={@typed.is_blank()}>"Add letter"</button>
    if @problem is some(problem) { <small class="danger" role="alert">{problem}</small> }
  </form>
}

// Returns what's wrong, if the letter can't be added.
fn add_letter(typed: Str) -> Text? {
  sound = sound_from(typed) else return "A sound is 1 to 3 characters, with no spaces."
  if studio.family.find_letter(sound) is not none {
    return "There’s already a letter for “{sound}”."
  }

  if studio.family.originals.size >= max_letters {
    return "An alphabet has room for {max_letters} letters."
  }

  letter = Original { sound, drawing: invented() }
  studio.change(:letters, it => _ = it.add_letter(letter))
  studio.select_letter(sound)
  none
}
