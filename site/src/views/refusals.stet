// The words in which a change to a script's letters is refused, or is said to have lapsed.
import ../rules/ancestor { max_letters }
import ../rules/family { ScriptId }
import ../rules/reforms { Obstacle, max_reforms, max_stand_in }
import ../rules/scripts { LookAlike }
import ../studio

pub const not_a_sound = "A sound is 1 to 3 characters, with no spaces."

pub fn already_has(sound: Str) -> Text { "There’s already a letter for “{sound}”." }
pub fn alphabet_full() -> Text { "An alphabet has room for {max_letters} letters." }

pub fn reason(obstacle: Obstacle, parent: ScriptId) -> Text {
  match obstacle {
    :parent_lacks(sound) => "{studio.family.name_of(parent)} has no letter for “{sound}”."
    :parent_has(sound) => "{studio.family.name_of(parent)} already has a letter for “{sound}”."
    :already_has(sound) => already_has(sound)
    :alphabet_full => alphabet_full()
    :not_inherited(sound) => "There’s no inherited letter for “{sound}”."
    :no_stand_in => "Type a stand-in of 1 to {max_stand_in} letters."
    :no_other_letter(text) => "There’s no other letter for “{text}”."
    :too_long(sound) => "“{sound}” would need more than {max_stand_in} letters."
    :too_many => "A daughter can have {max_reforms} gains and drops in all."
  }
}

pub fn needs_marks(sound: Str, twin: LookAlike) -> Text {
  "“{sound}” needs its marks while it’s {twin.likeness}% like “{twin.sound}”, which has none."
}
