// The controls for a daughter's own letters.
import icons { Icon }
import ../ink/spelling { sound_from, stand_in_from }
import ../rules/ancestor { Sound }
import ../rules/family { Branch, ScriptId }
import ../rules/letters { Chance, first_copy, letter_for }
import ../rules/reforms { Dropped, Obstacle, Origin, Reform, written_as }
import ../studio
import ../studio/luck
import ../studio/selection
import ./letter_picker { LetterPicker }
import ./refusals
import ./sound_form { Entry, SoundForm }

pub view LettersForm(id: ScriptId, branch: Branch) {
  live script = studio.scripts.inventory(id)

  <section class="letters" aria-label="Letters">
    <h2 class="script-heading">{@script.letters.size.with_noun("letter", "letters")}</h2>
    <LetterPicker id={id} verb="Pick"/>
    if selection.sound is some(sound) {
      if @script.origin_of(sound) is some(letter) {
        <p class="name">
          "The letter “{sound}”"
          if letter.is_gained() { ", from “{letter.source}”" }
        </p>
        <div class="copies">
          <button on.click={recopy(id, letter, luck.fresh_chance())}>
            <Icon name={icons.dices}/>"Copy again"
          </button>
          <button
            disabled={branch.chance_of(letter) == first_copy}
            on.click={recopy(id, letter, first_copy)}
          >
            "Restore"
          </button>
        </div>
        <MarksButton key={sound} id={id} letter={letter} is_chosen={branch.bare.has(letter)}/>
        if not letter.is_gained() {
          <SoundForm
            key={sound}
            label="Stand-in for {sound}"
            placeholder="What to write instead"
            verb="Drop"
            attempt={typed => drop(id, branch.parent, sound, typed)}
          />
        }
      } else if @script.stand_in_for(sound) is some(stand_in) {
        <p class="name">"“{sound}” is written {written_as(stand_in)}"</p>
      }
    }
    <GainForm id={id} parent={branch.parent}/>
    if not branch.reforms.is_empty() {
      <ol aria-label="Gains and drops">
        for at, reform in branch.reforms key at {
          <li>
            <div>
              <span>{described(reform)}</span>
              if @script.obstacles.get(at) is some(some(obstacle)) {
                <small class="danger">"Lapsed. {refusals.reason(obstacle, branch.parent)}"</small>
              }
            </div>
            <button
              class="ghost small"
              aria-label="Take back: {described(reform)}"
              on.click={take_back(id, at, reform)}
            >
              "Take back"
            </button>
          </li>
        }
      </ol>
    }
  </section>
}

fn recopy(id: ScriptId, letter: Origin, chance: Chance) {
  studio.change(:copy_of(id, letter), it => it.choose(id, letter, :chance(chance)))
}

view MarksButton(id: ScriptId, letter: Origin, is_chosen: Bool) {
  var was_refused = false
  live has_marks = letter_for(studio.scripts.alphabet(id), letter.sound)?.marks.is_empty() == false

  if is_chosen or @has_marks {
    <button on.click={@was_refused = not try_choosing_bare(id, letter, not is_chosen)}>
      if is_chosen { "Put marks back" } else { "Leave off marks" }
    </button>
    if studio.scripts.need_for_marks(id, letter.sound) is some(twin) {
      need = refusals.needs_marks(letter.sound, twin)
      if is_chosen {
        <small class="danger">"Lapsed. {need}"</small>
      } else if @was_refused {
        <small class="danger" role="alert">{need}</small>
      }
    }
  }
}

// Returns false if the marks are needed. That goes by the family that's saved, which another tab
// may have changed.
fn try_choosing_bare(id: ScriptId, letter: Origin, is_bare: Bool) -> Bool {
  var is_allowed = true
  studio.change(:marks_of(id, letter), family => {
    is_allowed = not is_bare or studio.scripts.need_for_marks(id, letter.sound) is none
    if is_allowed { family.choose(id, letter, :bare(is_bare)) }
  })

  is_allowed
}

fn described(reform: Reform) -> Text {
  match reform {
    :gain(letter) => "Gains “{letter.sound}” from {letter.source}"
    :drop(gone) => "Drops “{gone.sound}” {written_as(gone.stand_in)}"
  }
}

// The stand-in is spelled with the letters that are saved, which another tab may have changed.
fn drop(id: ScriptId, parent: ScriptId, sound: Sound, typed: Str) -> Text? {
  var obstacle: Obstacle? = none
  studio.change(:reforms(id), family => {
    obstacle = family.add_reform(id, :drop(Dropped {
      sound,
      stand_in: stand_in_from(typed, sound, family.inventory(id)),
    })) catch misspelled {
      misspelled
    }
  })

  obstacle.map(it => refusals.reason(it, parent))
}

view GainForm(id: ScriptId, parent: ScriptId) {
  // What's typed is kept even while the parent has no letter to offer.
  var entry = Entry {}

  if source_to_offer(id, parent) is some(source) {
    <SoundForm
      class="gain"
      label="Sound to gain"
      placeholder="Its sound, such as th"
      verb="Gain"
      attempt={typed => gain(id, parent, source, typed)}
      entry={edit @entry}
    >
      <label for="source">"Gain a letter from"</label>
      <select id="source" value="{source}" on.change={selection.select_letter(value)}>
        for letter in studio.scripts.inventory(parent).letters key letter.sound {
          <option value={letter.sound}>{letter.sound}</option>
        }
      </select>
    </SoundForm>
  }
}

// The list shows the parent's letter that the selected one came from, so a source can be picked by
// its shape too. A dropped sound has no letter here, so that gets the one on the parent's card.
fn source_to_offer(id: ScriptId, parent: ScriptId) -> Sound? {
  sound = try selection.sound
  if studio.scripts.inventory(id).origin_of(sound) is some(letter) { return letter.source }
  studio.scripts.inventory(parent).letters.get(selection.letter_index(parent))?.sound
}

fn gain(id: ScriptId, parent: ScriptId, source: Sound, typed: Str) -> Text? {
  sound = sound_from(typed) else return refusals.not_a_sound
  var obstacle: Obstacle? = none
  studio.change(:reforms(id), it => obstacle = it.add_reform(id, :gain(Origin { sound, source })))
  if obstacle is none { selection.select_letter(sound) }
  obstacle.map(it => refusals.reason(it, parent))
}

// Another tab may have moved the reform since it was drawn, and a list can have the same one twice.
fn take_back(id: ScriptId, at: Size, reform: Reform) {
  studio.change(:taking_back(id, reform), family => {
    saved = family.branches.get(id)?.reforms else return
    place = if saved.get(at) == reform { at } else { saved.find(reform) else return }
    family.take_back(id, place)
  })
}
