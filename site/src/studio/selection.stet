// Which script and which sound the writer has selected. Neither is saved, or undone.
import ../rules/family { ScriptId, ancestor_id }
import ../rules/life { Life, life_of }
import ../studio

// A visit begins on the example's River Hand.
var chosen_id: ScriptId = 2
var chosen_sound = "a"

pub fn select_script(id: ScriptId) { @chosen_id = id }
pub fn select_letter(sound: Str) { @chosen_sound = sound }

// If what was chosen has been removed, the ancestor or the first letter stands in for it.
pub live script_id: ScriptId = if studio.family.has(@chosen_id) { @chosen_id } else { ancestor_id }
pub live sound = @writable.first_where(it => it == @chosen_sound) else @writable.first()
live writable = studio.scripts.inventory(@script_id).sounds()

pub live life = @sound.map(it => life_of(studio.scripts, @script_id, it)) else Life {}

// Returns the place of the selected sound's letter in a script, or else of the first of its
// stand-in. A script that never had the sound has the ancestor's letter that it came from.
pub fn letter_index(id: ScriptId) -> Size {
  script = studio.scripts.inventory(id)
  sounds = [@sound, @life.ancestral_sound()].filter_map(it => it)
  sounds.flat_map(it => script.places_for(it)).first() else 0
}
