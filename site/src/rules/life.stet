// Traces a letter back to the ancestor, or on to its heirs, through each change of sound.
import ./ancestor { Sound }
import ./family { ScriptId }
import ./reforms { Origin }
import ./scripts { Scripts }

// The letter as one script has it.
pub data Chapter { id: ScriptId, letter: Origin }

// The chapters run from the ancestor to the script that was asked about, or else to the parent of
// the one that dropped the letter. There are none for a sound that the script can't write.
pub data Life { chapters: List<Chapter> = [], dropped_in: ScriptId? = none }

pub fn life_of(scripts: Scripts, id: ScriptId, sound: Str) -> Life {
  letter = scripts.inventory(id).origin_of(sound)
  var life = match scripts.family.branches.get(id) {
    some(branch) => life_of(scripts, branch.parent, letter?.source else sound)
    none => Life {}
  }

  if letter is some(own) {
    life.chapters.push(Chapter { id, letter: own })
  } else if life.dropped_in is none and not life.chapters.is_empty() {
    life.dropped_in = id
  }

  life
}

pub fn Life.ancestral_sound(self) -> Sound? { @chapters.first()?.letter.sound }

// Returns the sounds of a script's letters that descend from one of the ancestor's.
pub fn heirs_in(scripts: Scripts, id: ScriptId, ancestral_sound: Str) -> List<Text> {
  branch = scripts.family.branches.get(id) else return [ancestral_sound]
  sources = heirs_in(scripts, branch.parent, ancestral_sound)
  scripts.inventory(id).letters.filter(it => sources.has(it.source)).map(it => "{it.sound}")
}
