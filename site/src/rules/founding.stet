// Makes up the names, letters and schools of new scripts, so that each is worth looking at straight
// away.
import random { Rng }
import ./ancestor { invent_alphabet }
import ./family { Branch, Family, ScriptId, ancestor_id, has_same_tree }
import ./school { Habit, School, Tool }

const beginnings = [
  "Al", "Bre", "Dun", "Esh", "Ish", "Kor", "Lun", "Mar", "Nef", "Or", "Sel", "Tal",
]

const endings = ["adi", "anic", "avi", "ene", "eth", "ian", "ish", "ite", "ori", "umi"]

pub fn unused_name(family: Family, edit rng: Rng) -> Text {
  used = family.subtree(ancestor_id).map(id => family.name_of(id))
  names = beginnings.flat_map(beginning => endings.map(ending => "{beginning}{ending}"))
  rng.choice(names.filter(name => not used.has(name))) else panic("names outnumber scripts")
}

// Gives every ancestral letter a new drawing, and keeps the sounds and the tree.
pub fn reinvent_letters(edit family: Family, seed: Int) {
  claim family.originals.size == old family.originals.size
  claim every i, was in old family.originals { family.originals[i].sound == was.sound }
  claim has_same_tree(family, old family)

  alphabet = invent_alphabet(family.originals.map(original => original.sound), seed)
  for letter in alphabet { family.redraw(letter.sound, letter.drawing) }
}

// A new daughter has a tool that neither her parent nor her sisters use, if there's one left.
pub fn new_daughter(family: Family, parent: ScriptId, edit rng: Rng) -> Branch {
  relatives = [parent] + family.daughters_of(parent)
  unused = Tool.all.filter(tool => relatives.all(id => family.school_of(id)?.tool != tool))
  school = School {
    tool: rng.choice(unused) else Tool.all[rng.below(Tool.all.size)],
    habit: if rng.chance(0.5) { :plain } else { Habit.all[rng.below(Habit.all.size)] },
    haste: 5 * rng.between(6, 13),
    generations: 8,
    seed: u32.wrap(rng.next()),
  }

  Branch { name: unused_name(family, edit rng), parent, school }
}
