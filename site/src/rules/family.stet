// A family is all that the writer has decided: the ancestor's letters, and the tree of branches.
// This file has the tree and its plain edits. A letter's choices are in choices.stet, and Take back
// is in taking_back.stet.
import json { Json }
import ./ancestor { Drawing, Original, Sound, max_letters }
import ./letters { Chance, first_copy }
import ./reforms { Inventory, Obstacle, Origin, Reform, Reforms }
import ./school { School }

part choices, taking_back

pub type ScriptId = Size

pub const ancestor_id = 0

// This limit keeps a whole family quick to work out again after each edit.
pub const max_branches = 24

// `bare` has the letters whose marks are to be left off. It and `recopies` go by origin, since a
// gained letter may give way to an inherited one of the same sound.
pub data Branch is Json {
  name: Text,
  parent: ScriptId,
  school: School,
  reforms: Reforms = [],
  recopies: Map<Origin, Chance> = Map(),
  bare: Set<Origin> = Set(),
}

pub type Family {
  pub readonly ancestor_name: Text,
  pub readonly originals: List<Original> = [],
  pub readonly branches: Map<ScriptId, Branch> = Map(),
  pub readonly next_id: ScriptId = 1,
}
  claim @next_id > ancestor_id and @branches.size <= max_branches and @originals.size <= max_letters
  // Each branch has one parent, which is in the family and is older. So no script is its own
  // forebear.
  claim every id, branch in @branches {
    branch.parent < id < @next_id and (branch.parent == ancestor_id or @branches.has(branch.parent))
  }
  // No two letters have the same sound.
  // allow(slow-guard): The first claim limits the number of letters.
  claim every later in 0..@originals.size {
    every earlier in 0..later { @originals[earlier].sound != @originals[later].sound }
  }

pub Family is Json

pub fn Family.new(ancestor_name: Str) -> Family { Family { ancestor_name } }

pub fn Family.has(self, id: ScriptId) -> Bool { id == ancestor_id or @branches.has(id) }

pub fn Family.name_of(self, id: ScriptId) -> Text {
  name = @branches.get(id)?.name else @ancestor_name
  if name.is_blank() { "Unnamed script" } else { name }
}

// The ancestor has no school.
pub fn Family.school_of(self, id: ScriptId) -> School? { @branches.get(id)?.school }

pub type Inventories = Map<ScriptId, Inventory>

// Works out which letters each script has, and how it writes the sounds that it has dropped.
pub fn Family.inventories(self) -> Inventories {
  claim are_inventories_of(result, self)

  var inventories = Map<ScriptId, Inventory>()
  inventories[ancestor_id] = Inventory.ancestral(@originals)

  // A parent's id is less than its daughters', so it's worked out before them.
  ids = @branches.keys().sorted()
  for at, id in ids {
    invariant has_ancestral_inventory(inventories, @originals)
    invariant every done, branch in @branches {
      if at == ids.size or done < ids[at] { is_reformed(inventories, done, branch) }
    }

    branch = @branches.get(id) else panic("the id is one of the keys")
    parent = inventories.get(branch.parent) else panic("a parent is worked out first")
    inventory = parent.reformed(branch.reforms)
    inventories[id] = inventory
  }

  inventories
}

pub fn Family.inventory(self, id: ScriptId) -> Inventory {
  @inventories().get(id) else Inventory.empty()
}

pub spec fn are_inventories_of(inventories: Inventories, family: Family) -> Bool {
  has_ancestral_inventory(inventories, family.originals)
    and every id, branch in family.branches { is_reformed(inventories, id, branch) }
}

spec fn has_ancestral_inventory(inventories: Inventories, originals: [Original]) -> Bool {
  inventories.get(ancestor_id) is some(first)
    and first.letters == originals.map(original => Origin.inherited(original.sound))
    and first.dropped.is_empty()
    and first.obstacles.is_empty()
}

spec fn is_reformed(inventories: Inventories, id: ScriptId, branch: Branch) -> Bool {
  inventories.get(branch.parent) is some(parent)
    and parent.reformed(branch.reforms) returns _
    and inventories.get(id) == parent.reformed(branch.reforms)
}

// Whether `id` is `founder` or descends from it.
pub fn Family.is_within(self, id: ScriptId, founder: ScriptId) -> Bool {
  claim if result { id >= founder }
  claim terminates
  decreases id

  if id == founder { return true }
  branch = @branches.get(id) else return false
  @is_within(branch.parent, founder)
}

// A branch holds none of its own forebears, and nothing that descends from one of its sisters or
// cousins. So the claims that speak of what's outside a branch do cover all of those.
pub proof fn branches_dont_overlap(family: Family, id: ScriptId, a: ScriptId, b: ScriptId) {
  claim if family.is_within(a, b) and family.is_within(b, a) { a == b }
  claim if family.is_within(id, a) and family.is_within(id, b) {
    family.is_within(a, b) or family.is_within(b, a)
  }

  decreases id

  if family.branches.get(id) is some(branch) { branches_dont_overlap(family, branch.parent, a, b) }
}

pub fn Family.daughters_of(self, parent: ScriptId) -> List<ScriptId> {
  @branches.keys().filter(id => @branches.get(id)?.parent == parent).sorted()
}

// Lists a script and its descendants, with each one's daughters right after it.
pub fn Family.subtree(self, founder: ScriptId) -> List<ScriptId> {
  [founder] + @daughters_of(founder).flat_map(daughter => @subtree(daughter))
}

// Lists the scripts from the ancestor down to this one.
pub fn Family.lineage(self, id: ScriptId) -> List<ScriptId> {
  branch = @branches.get(id) else return [ancestor_id]
  @lineage(branch.parent) + [id]
}

// Returns none if the family is full, or the parent has gone.
pub fn Family.add_branch(edit self, branch: Branch) -> ScriptId? {
  claim @originals == old @originals
  claim every id, other in old @branches { @branches.get(id) == other }
  claim if result is some(id) {
    not (old self).has(id) and differs_only_at(old self, self, id)
  } else {
    identical(self, old self)
  }

  claim (result is not none) == (old @has(branch.parent) and old @branches.size < max_branches)
  claim if result is some(id) { @branches.get(id) == branch }
  claim if result is some(id) {
    differs_only_within(old self, self, id)
      and every other, _ in old @branches { not (old self).is_within(other, id) }
  }

  if not @has(branch.parent) or @branches.size >= max_branches { return none }
  added = @next_id
  @branches[added] = branch
  @next_id += 1
  added
}

pub fn Family.rename(edit self, id: ScriptId, name: Str) {
  claim differs_only_at(old self, self, id) and differs_only_in_names(old self, self)
  claim if id == ancestor_id { @ancestor_name == name }
  claim if @branches.get(id) is some(renamed) { renamed.name == name }

  if id == ancestor_id { @ancestor_name = name }
  if edit @branches.get(id) is some(branch) { branch.name = name }
}

pub fn Family.set_school(edit self, id: ScriptId, school: School) {
  claim differs_only_at(old self, self, id)
  claim if (old @branches).get(id) is some(was) {
    @branches.get(id) == Branch { ..was, school }
  } else {
    identical(self, old self)
  }

  if edit @branches.get(id) is some(branch) { branch.school = school }
}

// Adds a gain or a drop after a daughter's others, or else returns why it can't be made.
pub fn Family.add_reform(edit self, id: ScriptId, reform: Reform) -> Obstacle? {
  claim differs_only_at(old self, self, id)
  claim if result is none and (old @branches).get(id) is some(was) {
    @branches.get(id) is some(now)
      and now == Branch { ..was, reforms: now.reforms }
      and now.reforms == was.reforms + [reform]
  } else {
    identical(self, old self)
  }

  branch = @branches.get(id) else return none
  reforms = Reforms.of(branch.reforms + [reform]) else return :too_many
  trial = @inventory(branch.parent).reformed(reforms)
  if trial.obstacles[reforms.size - 1] is some(obstacle) { return obstacle }
  if edit @branches.get(id) is some(reformed) { reformed.reforms = reforms }
  none
}

// Removes a branch with all its descendants. The ancestor can't be removed.
pub fn Family.remove_branch(edit self, id: ScriptId) {
  claim differs_only_within(old self, self, id)
  claim not @branches.has(id)
  claim if id == ancestor_id {
    identical(self, old self)
  } else {
    every kept, branch in @branches {
      (old @branches).get(kept) == branch and not (old self).is_within(kept, id)
    }
  }

  claim @ancestor_name == old @ancestor_name

  // No other script is lost unless its parent is. This doesn't rely on `is_within`, as the rest do.
  claim every other, branch in old @branches {
    if other != id and @has(branch.parent) { @branches.get(other) == branch }
  }

  if id == ancestor_id { return }
  before = copy self
  @branches.retain((other, _) => not before.is_within(other, id))
}

// Returns the same family with its branches numbered from 1, in the same order.
pub fn Family.renumbered(self) -> Family {
  var fresh = Family { ancestor_name: @ancestor_name, originals: @originals }
  ids = [ScriptId(ancestor_id)] + @branches.keys().sorted()
  for id in ids[1..] {
    branch = @branches.get(id) else panic("that's one of its ids")
    parent = ids.find(branch.parent) else panic("a parent is in the family")
    _ = fresh.add_branch(Branch { ..copy branch, parent }) else panic("the branches fitted before")
  }

  fresh
}

pub fn Family.find_letter(self, sound: Str) -> Size? {
  @originals.find_where(original => original.sound == sound)
}

// Returns false if the alphabet is full, or already has that sound.
pub fn Family.add_letter(edit self, letter: Original) -> Bool {
  spec is_new = every other in old @originals { other.sound != letter.sound }
  claim result == (is_new and old @originals.size < max_letters)
  claim if result { @originals == old @originals + [letter] } else { identical(self, old self) }
  claim has_same_tree(self, old self)

  if @originals.size >= max_letters or @find_letter(letter.sound) is not none { return false }
  @originals.push(letter)
  true
}

pub fn Family.redraw(edit self, sound: Str, drawing: Drawing) {
  claim @originals.size == old @originals.size and every i, was in old @originals {
    @originals[i] == if was.sound == sound { Original { ..was, drawing } } else { was }
  }

  claim has_same_tree(self, old self)

  if @find_letter(sound) is some(at) { @originals[at].drawing = drawing }
}

pub fn Family.remove_letter(edit self, sound: Str) {
  claim @originals == (old @originals).filter(original => original.sound != sound)
  claim has_same_tree(self, old self)

  if @find_letter(sound) is some(at) { _ = @originals.remove(at) }
}

// The words in which claims say how far an edit goes.

// Whether `after` has the letters of `before`, and each of its branches apart from `changed` and
// that one's descendants.
pub spec fn differs_only_within(before: Family, after: Family, changed: ScriptId) -> Bool {
  after.originals == before.originals and every id, branch in before.branches {
    before.is_within(id, changed) or after.branches.get(id) == branch
  }
}

// Whether nothing differs but the entry of one script. Even its descendants keep their names and
// their schools.
pub spec fn differs_only_at(before: Family, after: Family, changed: ScriptId) -> Bool {
  differs_only_within(before, after, changed)
    and (changed == ancestor_id or after.ancestor_name == before.ancestor_name)
    and every id: ScriptId {
      id == changed or after.branches.get(id) == before.branches.get(id)
    }
}

pub spec fn differs_only_in_names(before: Family, after: Family) -> Bool {
  after.originals == before.originals and every id: ScriptId {
    match before.branches.get(id) {
      some(was) => after.branches.get(id) is some(now) and now == Branch { ..was, name: now.name }
      none => not after.branches.has(id)
    }
  }
}

// Whether two families have the same scripts, by the same names and with the same choices.
pub spec fn has_same_tree(a: Family, b: Family) -> Bool {
  a.ancestor_name == b.ancestor_name and identical(a.branches, b.branches)
}
