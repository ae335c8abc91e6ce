// The controls for a branch's scribes.
import icons { Icon }
import ../rules/copying { hand_down }
import ../rules/family { Branch, ScriptId }
import ../rules/letters { Letter }
import ../rules/reach { Setting }
import ../rules/school { Habit, Haste, School, Tool, max_generations }
import ../studio { Gesture }
import ../studio/luck
import ../studio/selection
import ./letter { LetterPicture, surface_of }

table pace(haste: Haste) -> Str {
  0..=15  => "reverent"
  16..=40 => "careful"
  41..=65 => "brisk"
  66..=85 => "hurried"
  else    => "frantic"
}

pub view SchoolForm(id: ScriptId, branch: Branch) {
  live school = branch.school

  <fieldset>
    <legend>"Tool"</legend>
    <div class="tools">
      for tool in Tool.all {
        trial = School { ..@school, tool }
        <button
          class="plain {surface_of(trial)}"
          aria-pressed={tool == @school.tool}
          on.click={change_school(id, :tool, it => it.tool = tool)}
        >
          if studio.scripts.alphabet_after(id, 0).get(selection.letter_index(id)) is some(model) {
            is_bare = studio.scripts.is_bare(id, model.sound)
            <Preview model={if is_bare { model.bare() } else { model }} school={trial}/>
          }
          {tool.label}
        </button>
      }
    </div>
    <small>{@school.tool.effect}</small>
  </fieldset>
  <label>
    <span class="reading">"Haste" <span>"{@school.haste}%, {pace(@school.haste)}"</span></span>
    <input
      type="range"
      aria-label="Haste"
      min="0"
      max="100"
      step="5"
      value={@school.haste}
      on.input={change_school(id, :haste, it => it.haste = value, during: :haste(id))}
      on.change={studio.end_gesture()}
    />
  </label>
  <label>
    <span class="reading">"Generations of copying" <span>"{@school.generations}"</span></span>
    <input
      type="range"
      aria-label="Generations of copying"
      min="1"
      max={max_generations}
      value={@school.generations}
      on.input={change_school(
        id,
        :generations,
        it => it.generations = value,
        during: :generations(id),
      )}
      on.change={studio.end_gesture()}
    />
  </label>
  <label>
    "Habit"
    <select value={@school.habit} on.change={change_school(id, :habit, it => it.habit = value)}>
      for habit in Habit.all { <option value={habit.name}>{habit.label}</option> }
    </select>
  </label>
  <button on.click={change_school(id, :seed, it => it.seed = luck.fresh_seed())}>
    <Icon name={icons.dices}/>"Try other scribes"
  </button>
}

// This starts from the school that's saved, which another tab may have changed since it was drawn.
fn change_school(
  id: ScriptId,
  setting: Setting,
  make_change: fn(edit School),
  during: Gesture? = none,
) {
  studio.change(:school(id, setting), family => {
    var school = family.school_of(id) else return
    make_change(edit school)
    family.set_school(id, school)
  }, during: during)
}

// Shows what a school would make of one letter.
view Preview(model: Letter, school: School) {
  <LetterPicture letter={hand_down([model], school)[school.generations][0]} school={school}/>
}
