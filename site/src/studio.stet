// The page's state: the family that's open, and what's selected in it.
import ./ink/writing { spell }
import ./rules/example { example_family }
import ./rules/family { ScriptId, ancestor_id }
import ./rules/scripts { Scripts }

pub var scripts = Scripts(example_family())

pub live family = @scripts.family
pub live script_ids = @family.subtree(ancestor_id)

pub var sentence = "The river keeps every name"
pub live spelling = spell(@sentence, @family.originals.map(original => "{original.sound}"))

pub fn set_sentence(text: Str) { @sentence = text }

var chosen_id: ScriptId = 2
var chosen_sound = "a"

// If what was chosen has been removed, the ancestor or the first letter stands in for it.
pub live selected_id: ScriptId = if @family.has(@chosen_id) { @chosen_id } else { ancestor_id }
pub live letter_index: Size = @family.find_letter(@chosen_sound) else 0

pub fn select_script(id: ScriptId) { @chosen_id = id }
pub fn select_letter(sound: Str) { @chosen_sound = sound }
