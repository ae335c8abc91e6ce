// What the writer can choose for each of a daughter's letters.
part of family

// A letter is copied by some chance, which is `first_copy` until it's copied again. If it's bare,
// its marks are left off.
pub type Choice = chance(Chance) | bare(Bool)

pub fn Branch.chance_of(self, letter: Origin) -> Chance { @recopies.get(letter) else first_copy }

pub fn Branch.bare_places(self, letters: [Origin]) -> List<Bool> {
  letters.map(letter => @bare.has(letter))
}

// Records a choice for a letter that the daughter has. A family knows no letter's marks, so this
// doesn't ask if they're needed. The choice to leave them off just lapses while they are.
pub fn Family.choose(edit self, id: ScriptId, letter: Origin, choice: Choice) {
  claim differs_only_at(old self, self, id)
  claim if (old @branches).get(id) is some(was) and (old self).inventory(id).letters.has(letter) {
    @branches.get(id) is some(now) and differs_only_in_choices(was, now, letter) and match choice {
      :chance(chance) => now.chance_of(letter) == chance and now.bare == was.bare
      :bare(is_bare) => now.bare.has(letter) == is_bare and now.recopies == was.recopies
    }
  } else {
    identical(self, old self)
  }

  if not @inventory(id).letters.has(letter) { return }
  if edit @branches.get(id) is some(branch) { branch.choose(letter, choice) }
}

// The usual choice has no entry, so going back to it leaves no trace in what's saved.
fn Branch.choose(edit self, letter: Origin, choice: Choice) {
  match choice {
    :chance(chance) if chance == first_copy => _ = @recopies.swap_remove(letter)
    :chance(chance) => @recopies[letter] = chance
    :bare(true) => @bare.add(letter)
    :bare(false) => @bare.swap_remove(letter)
  }
}

fn Branch.clear_choices(edit self, letter: Origin) {
  claim differs_only_in_choices(old self, self, letter) and not @has_choice_for(letter)

  @choose(letter, :chance(first_copy))
  @choose(letter, :bare(false))
}

spec fn Branch.has_choice_for(self, letter: Origin) -> Bool {
  @chance_of(letter) != first_copy or @bare.has(letter)
}

// Whether a branch is as it was, but for its choices for this one letter.
pub spec fn differs_only_in_choices(was: Branch, now: Branch, letter: Origin) -> Bool {
  now == Branch { ..was, recopies: now.recopies, bare: now.bare } and every other: Origin {
    other == letter
      or (now.chance_of(other) == was.chance_of(other)
        and now.bare.has(other) == was.bare.has(other))
  }
}
