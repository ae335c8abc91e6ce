// The families that a writer can start from.
import ./ancestor { Original, invent_alphabet, latin_sounds }
import ./family { Branch, Family, ScriptId, ancestor_id }
import ./school { Generations, Habit, Haste, School, Tool }

pub fn lone_ancestor(name: Str, seed: Int) -> Family {
  var family = Family(name)
  for letter in invent_alphabet(latin_sounds, seed) { _ = family.add_letter(letter) }
  family
}

pub fn blank_ancestor(name: Str) -> Family {
  var family = Family(name)
  for sound in latin_sounds { _ = family.add_letter(Original { sound, drawing: [] }) }
  family
}

// The family that a first visit shows, which uses every tool.
pub fn example_family() -> Family {
  var family = lone_ancestor("Old Aru", 7)
  stone = add(edit family, "Temple Aru", ancestor_id, :chisel, :plain, 25, 6)
  river = add(edit family, "River Hand", ancestor_id, :brush, :plain, 55, 8)
  _ = add(edit family, "Skarn Runes", stone, :knife, :plain, 60, 8)
  _ = add(edit family, "Ledger Wedge", stone, :stylus, :sideways, 45, 8)
  _ = add(edit family, "Court Veshti", river, :quill, :headline, 30, 6)
  _ = add(edit family, "Isle Round", river, :needle, :loops, 40, 6)
  family
}

fn add(
  edit family: Family,
  name: Str,
  parent: ScriptId,
  tool: Tool,
  habit: Habit,
  haste: Haste,
  generations: Generations,
) -> ScriptId {
  school = School { tool, habit, haste, generations, seed: u32(family.branches.size) }
  family.add_branch(Branch { name, parent, school }) else panic("the example fits")
}
