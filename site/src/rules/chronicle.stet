// Reads back from a script's generations why its marks were added.
import ./family { ScriptId }
import ./letters { Letter, Sign }
import ./likeness { Percent, likeness }
import ./scripts { Scripts }

// `letter` was given `sign` because it had come to look like `rival`.
pub data Marking { generation: Int, letter: Letter, sign: Sign, rival: Letter }

pub fn Marking.likeness(self) -> Percent { likeness(@letter.shape, @rival.shape) }

// Lists the marks that a script's own scribes added, oldest first.
pub fn markings_in(scripts: Scripts, id: ScriptId) -> List<Marking> {
  school = scripts.family.school_of(id) else return []
  var markings = List<Marking>()
  for generation in 1..=school.generations {
    model = scripts.alphabet_after(id, generation - 1)
    alphabet = scripts.alphabet_after(id, generation)
    for i, letter in alphabet {
      for added in model[i].marks.size..letter.marks.size {
        rival = closest(letter, alphabet[..i].filter(other => other.marks == letter.marks[..added]))
        markings.push(Marking { generation, letter, sign: letter.marks[added], rival })
      }
    }
  }

  markings
}

fn closest(letter: Letter, others: [Letter]) -> Letter {
  others.max_by(other => likeness(other.shape, letter.shape)) else panic("every mark has a cause")
}
