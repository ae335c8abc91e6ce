// A family as it's kept in a file.
import json
import ./ink/spelling { sound_from }
import ./rules/family { Family }

const max_next_id = 1_000_000_000

// These aren't rules of Family itself, since a family that's saved in the browser has to open even
// if it breaks them.
pub fn read_family(text: Str) -> Family? {
  family = try json.try_decode<Family>(text)
  reforms = family.branches.values().flat_map(branch => branch.reforms)
  sounds =
    family.originals.map(letter => letter.sound) + reforms.flat_map(reform => reform.sounds())
  has_usable_sounds = sounds.all(sound => sound_from(sound) == sound)
  if has_usable_sounds and family.next_id <= max_next_id { family } else { none }
}

// A family that was opened at the limit passes it with its next daughter, and its file has to open.
pub fn family_text(family: Family) -> Text {
  json.encode(if family.next_id > max_next_id { family.renumbered() } else { family })
}
