// The controls for the ancestral alphabet.
import icons { Icon }
import widgets/toasts
import ../ink/glyphs { has_worn_away }
import ../ink/spelling { sound_from }
import ../rules/ancestor { Drawing, Original, invent_drawing, max_strokes }
import ../rules/family { ScriptId, ancestor_id }
import ../rules/letters { Letter, are_confusable }
import ../rules/life { heirs_in }
import ../rules/likeness { likeness }
import ../rules/strokes { Stroke }
import ../studio
import ../studio/luck
import ../studio/selection
import ./letter_picker { LetterPicker }
import ./pad { Pad, PadKeys }
import ./refusals
import ./sound_form { SoundForm }

pub view AncestorForm() {
  if studio.scripts.alphabet(ancestor_id).get(selection.letter_index(ancestor_id)) is some(letter) {
    <LetterEditor key={letter.sound} letter={letter}/>
  } else {
    <p>"This alphabet has no letters. Add one below."</p>
  }
  <div class="originals"><LetterPicker id={ancestor_id} verb="Edit"/></div>
  <SoundForm
    label="New sound"
    placeholder="Another sound, such as th"
    verb="Add letter"
    attempt={add_letter}
    needs_text={true}
  />
}

view LetterEditor(letter: Letter) {
  live strokes = letter.shape.strokes

  fn redraw(drawing: Drawing) {
    studio.change(:letters, it => it.redraw(letter.sound, drawing))
  }

  <div class="letter-editor">
    <p class="name">"The letter “{letter.sound}”"</p>
    <Pad letter={letter} on.stroke={add_stroke(letter.sound, value)}/>
    <div class="actions">
      <button class="ghost small" disabled={@strokes.is_empty()} on.click={redraw([])}>
        <Icon name={icons.eraser}/>"Clear"
      </button>
      <button
        class="ghost small"
        disabled={@strokes.is_empty()}
        on.click={lift_stroke(letter.sound)}
      >
        <Icon name={icons.delete}/>"Lift stroke"
      </button>
      <button class="ghost small" on.click={redraw(invented())}>
        <Icon name={icons.dices}/>"Invent"
      </button>
      <button
        class="ghost small"
        on.click={studio.change(:letters, it => it.remove_letter(letter.sound))}
      >
        <Icon name={icons.trash_2}/>"Delete"
      </button>
    </div>
    <small role="status">
      alphabet = studio.scripts.alphabet(ancestor_id)
      if studio.script_ids.first_where(id => is_worn_away_in(id, letter.sound)) is some(id) {
        "This wears away to nothing in {studio.family.name_of(id)}, so draw it larger."
      } else if alphabet.first_where(it => it.sound != letter.sound and are_confusable(it, letter))
          is some(twin) {
        "This is {likeness(letter.shape, twin.shape)}% like “{twin.sound}”, so scribes may add a mark."
      } else {
        "Draw on the square to add a stroke."
      }
    </small>
    <PadKeys/>
  </div>
}

fn is_worn_away_in(id: ScriptId, ancestral_sound: Str) -> Bool {
  sounds = heirs_in(studio.scripts, id, ancestral_sound)
  studio.scripts.alphabet(id).any(letter => {
    sounds.has(letter.sound) and has_worn_away(letter, studio.family.school_of(id))
  })
}

// These start from the letter that's saved, which another tab may have changed since it was drawn.
fn add_stroke(sound: Str, stroke: Stroke) {
  var is_refused = false
  studio.change(:last_stroke(sound), family => {
    at = family.find_letter(sound) else return
    match Drawing.of(family.originals[at].drawing + [stroke]) {
      some(drawing) => family.redraw(sound, drawing)
      none => is_refused = true
    }
  })

  if is_refused {
    toasts.show("A letter can have at most {max_strokes} strokes.")
  }
}

fn lift_stroke(sound: Str) {
  studio.change(:last_stroke(sound), family => {
    at = family.find_letter(sound) else return
    var strokes: List<Stroke> = family.originals[at].drawing
    _ = strokes.pop()
    family.redraw(sound, Drawing(strokes))
  })
}

fn invented() -> Drawing {
  var rng = luck.fresh_rng()
  invent_drawing(studio.family.originals, edit rng)
}

// Returns what's wrong, if the letter can't be added.
fn add_letter(typed: Str) -> Text? {
  sound = sound_from(typed) else return refusals.not_a_sound
  letter = Original { sound, drawing: invented() }
  var is_added = false
  studio.change(:letters, it => is_added = it.add_letter(letter))
  if is_added {
    selection.select_letter(sound)
    none
  } else if studio.family.find_letter(sound) is not none {
    refusals.already_has(sound)
  } else {
    refusals.alphabet_full()
  }
}
