// Makes family trees of any shape, for tests with generated inputs.
import ./family { Branch, Family, ScriptId }
import ./school { School }

// The number picks one of the scripts that there are by then.
pub type TreeEdit = add(u8, School) | add_two(u8, School) | remove(u8)

pub fn family_after(edits: [TreeEdit]) -> Family {
  var family = Family("Mother")
  for step in edits {
    ids = [ScriptId(0)] + family.branches.keys()
    match step {
      :add(pick, school) | :add_two(pick, school) => {
        branch = Branch { name: "", parent: ids[pick % ids.size], school }
        if family.add_branch(branch) is some(parent) and step is :add_two(_, _) {
          _ = family.add_branch(Branch { ..branch, parent })
        }
      }
      :remove(pick) => family.remove_branch(ids[pick % ids.size])
    }
  }

  family
}
