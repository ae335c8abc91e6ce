// The controls for a daughter's own letters.
import icons { Icon }
import ../ink/spelling { sound_from, stand_in_from }
import ../rules/ancestor { Sound, max_letters }
import ../rules/family { Branch, ScriptId }
import ../rules/letters { Chance, first_copy, letter_for }
import ../rules/reforms { Dropped, Obstacle, Origin, Reform, max_reforms, max_stand_in, written_as }
import ../studio
import ./letter_picker { LetterPicker }

pub view LettersForm(id: ScriptId, branch: Branch) {
  live script = studio.scripts.inventory(id)

  <section class="letters" aria-label="Letters">
    <h2 class="script-heading">{@script.letters.size.with_noun("letter", "letters")}</h2>
    <LetterPicker id={id} verb="Pick"/>
    if studio.selected_sound is some(sound) {
      if @script.origin_of(sound) is some(letter) {
        <p class="name">
          "The letter “{sound}”"
          if letter.is_gained() { ", from “{letter.source}”" }
        </p>
        <div class="copies">
          <button on.click={recopy(id, letter, fresh_chance())}>
            <Icon name={icons.dices}/>"Copy again"
          </button>
          <button
            disabled={branch.chance_of(letter) == first_copy}
            on.click={recopy(id, letter, first_copy)}
          >
            "Restore"
          </button>
        </div>
        <MarksButton key={sound} id={id} letter={letter} is_chosen={branch.bare.has(letter)}/>
        if not letter.is_gained() {
          <DropForm key={sound} id={id} parent={branch.parent} sound={sound}/>
        }
      } else if @script.stand_in_for(sound) is some(stand_in) {
        <p class="name">"“{sound}” is written {written_as(stand_in)}"</p>
      }
    }
    <GainForm id={id} parent={branch.parent}/>
    if not branch.reforms.is_empty() {
      <ol aria-label="Gains and drops">
        for at, reform in branch.reforms key at {
          <li>
            <div>
              <span>{described(reform)}</span>
              if @script.obstacles.get(at) is some(some(obstacle)) {
                <small class="danger">"Lapsed. {reason(obstacle, branch.parent)}"</small>
              }
            </div>
            <button
              class="ghost small"
              aria-label="Take back: {described(reform)}"
              on.click={take_back(id, at, reform)}
            >
              "Take back"
            </button>
          </li>
        }
      </ol>
    }
  </section>
}

fn fresh_chance() -> Chance { Chance(1 + Random.below((1 << 32) - 1)) }

fn recopy(id: ScriptId, letter: Origin, chance: Chance) {
  studio.change(:copy_of(id, letter), it => it.choose(id, letter, :chance(chance)))
}

view MarksButton(id: ScriptId, letter: Origin, is_chosen: Bool) {
  var was_refused = false
  live has_marks = letter_for(studio.scripts.alphabet(id), letter.sound)?.marks.is_empty() == false

  // Marks that are needed stay on. That goes by the family that's saved, which another tab may have
  // changed.
  fn toggle() {
    is_bare = not is_chosen
    studio.change(:marks_of(id, letter), family => {
      @was_refused = is_bare and studio.scripts.need_for_marks(id, letter.sound) is not none
      if not @was_refused { family.choose(id, letter, :bare(is_bare)) }
    })
  }

  if is_chosen or @has_marks {
    <button on.click={toggle()}>
      if is_chosen { "Put marks back" } else { "Leave off marks" }
    </button>
    if studio.scripts.need_for_marks(id, letter.sound) is some(twin) {
      need = "“{letter.sound}” needs its marks while it’s {twin.likeness}% like “{twin.sound}”, which has none."
      if is_chosen {
        <small class="danger">"Lapsed. {need}"</small>
      } else if @was_refused {
        <small class="danger" role="alert">{need}</small>
      }
    }
  }
}

fn described(reform: Reform) -> Text {
  match reform {
    :gain(letter) => "Gains “{letter.sound}” from {letter.source}"
    :drop(gone) => "Drops “{gone.sound}” {written_as(gone.stand_in)}"
  }
}

fn reason(obstacle: Obstacle, parent: ScriptId) -> Text {
  match obstacle {
    :parent_lacks(sound) => "{studio.family.name_of(parent)} has no letter for “{sound}”."
    :parent_has(sound) => "{studio.family.name_of(parent)} already has a letter for “{sound}”."
    :already_has(sound) => "There’s already a letter for “{sound}”."
    :alphabet_full => "An alphabet has room for {max_letters} letters."
    :not_inherited(sound) => "There’s no inherited letter for “{sound}”."
    :no_stand_in => "Type a stand-in of 1 to {max_stand_in} letters."
    :no_other_letter(text) => "There’s no other letter for “{text}”."
    :too_long(sound) => "“{sound}” would need more than {max_stand_in} letters."
    :too_many => "A daughter can have {max_reforms} gains and drops in all."
  }
}

view DropForm(id: ScriptId, parent: ScriptId, sound: Sound) {
  var typed = ""
  var problem: Text? = none

  <form
    on.submit={@problem = drop(id, sound, @typed).map(obstacle => reason(obstacle, parent))}
    on.input={@problem = none}
  >
    <input
      aria-label="Stand-in for {sound}"
      placeholder="What to write instead"
      autocapitalize="none"
      value={edit @typed}
    />
    <button>"Drop"</button>
    if @problem is some(problem) { <small class="danger" role="alert">{problem}</small> }
  </form>
}

// The stand-in is spelled with the letters that are saved, which another tab may have changed.
fn drop(id: ScriptId, sound: Sound, typed: Str) -> Obstacle? {
  var obstacle: Obstacle? = none
  studio.change(:reforms(id), family => {
    obstacle = family.add_reform(id, :drop(Dropped {
      sound,
      stand_in: stand_in_from(typed, sound, family.inventory(id)),
    })) catch misspelled {
      misspelled
    }
  })

  obstacle
}

view GainForm(id: ScriptId, parent: ScriptId) {
  var typed = ""
  var problem: Text? = none
  live sources = studio.scripts.inventory(parent).letters.map(letter => letter.sound)

  // This follows the selected letter, so a source can be picked by its shape or from the list.
  live source = @sources.first_where(
    it => it == studio.scripts.inventory(id).origin_of(studio.selected_sound else "")?.source
  ) else @sources.get(studio.letter_index(parent))

  if @source is some(source) {
    <form
      class="gain"
      on.submit={
        @problem = gain(id, parent, source, @typed)
        if @problem is none { @typed = "" }
      }
      on.input={@problem = none}
    >
      <label for="source">"Gain a letter from"</label>
      <select id="source" value="{source}" on.change={studio.select_letter(value)}>
        for sound in @sources { <option value={sound}>{sound}</option> }
      </select>
      <input
        aria-label="Sound to gain"
        placeholder="Its sound, such as th"
        autocapitalize="none"
        value={edit @typed}
      />
      <button>"Gain"</button>
      if @problem is some(problem) { <small class="danger" role="alert">{problem}</small> }
    </form>
  }
}

// Returns what's wrong, if the letter can't be gained.
fn gain(id: ScriptId, parent: ScriptId, source: Sound, typed: Str) -> Text? {
  sound = sound_from(typed) else return "A sound is 1 to 3 characters, with no spaces."
  var obstacle: Obstacle? = none
  studio.change(:reforms(id), it => obstacle = it.add_reform(id, :gain(Origin { sound, source })))
  if obstacle is none { studio.select_letter(sound) }
  obstacle.map(it => reason(it, parent))
}

// Another tab may have moved the reform since it was drawn, and a list can have the same one twice.
fn take_back(id: ScriptId, at: Size, reform: Reform) {
  studio.change(:taking_back(id, reform), family => {
    saved = family.branches.get(id)?.reforms else return
    place = if saved.get(at) == reform { at } else { saved.find(reform) else return }
    family.take_back(id, place)
  })
}
