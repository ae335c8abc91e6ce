// The controls for a branch's scribes.
import icons { Icon }
import ../rules/copying { hand_down }
import ../rules/family { Branch, ScriptId }
import ../rules/letters { Letter }
import ../rules/reach { Setting }
import ../rules/school { Habit, Haste, School, Tool, max_generations }
import ../studio { Gesture }
import ./letter { LetterPicture, surface_of }

table pace(haste: Haste) -> Str {
  0..=15  => "reverent"
  16..=40 => "careful"
  41..=65 => "brisk"
  66..=85 => "hurried"
  else    => "frantic"
}

pub view SchoolForm(id: ScriptId, branch: Branch) {
  live school = branch.school

  fn set(setting: Setting, changed: School, during: Gesture? = none) {
    set_school(id, setting, changed, during)
  }

  <fieldset>
    <legend>"Tool"</legend>
    <div class="tools">
      for tool in Tool.all {
        trial = School { ..@school, tool }
        <button
          class="plain {surface_of(trial)}"
          aria-pressed={tool == @school.tool}
          on.click={set(:tool, trial)}
        >
          if studio.scripts.alphabet(branch.parent).get(studio.letter_index) is some(model) {
            <Preview model={model} school={trial}/>
          }
          {tool.label}
        </button>
      }
    </div>
    <small>{@school.tool.effect}</small>
  </fieldset>
  <label>
    <span class="reading">"Haste" <span>"{@school.haste}%, {pace(@school.haste)}"</span></span>
    <input
      type="range"
      aria-label="Haste"
      min="0"
      max="100"
      step="5"
      value={@school.haste}
      on.input={set(:haste, School { ..@school, haste: value }, during: :haste(id))}
      on.change={studio.end_gesture()}
    />
  </label>
  <label>
    <span class="reading">"Generations of copying" <span>"{@school.generations}"</span></span>
    <input
      type="range"
      aria-label="Generations of copying"
      min="1"
      max={max_generations}
      value={@school.generations}
      on.input={set(
        :generations,
        School { ..@school, generations: value },
        during: :generations(id),
      )}
      on.change={studio.end_gesture()}
    />
  </label>
  <label>
    "Habit"
    <select value={@school.habit} on.change={set(:habit, School { ..@school, habit: value })}>
      for habit in Habit.all { <option value={habit.name}>{habit.label}</option> }
    </select>
  </label>
  <button on.click={set(:seed, School { ..@school, seed: u32(Random.below(1 << 32)) })}>
    <Icon name={icons.dices}/>"Try other scribes"
  </button>
}

fn set_school(id: ScriptId, setting: Setting, school: School, during: Gesture?) {
  studio.change(:school(id, setting), it => it.set_school(id, school), during: during)
}

// Shows what a school would make of one letter.
view Preview(model: Letter, school: School) {
  <LetterPicture letter={hand_down([model], school)[school.generations][0]} school={school}/>
}
