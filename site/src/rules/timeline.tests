import ./example { example_family }
import ./trees { TreeEdit, family_after }

test "Court Veshti has 6 generations, after River Hand's 8" {
  family = example_family()
  stages = [0, 1, 8, 9, 14, 99].map(time => stage_at(family, 5, time))
  expect stages.map(it => (it.id, it.generation))
    == [(0, 0), (2, 1), (2, 8), (5, 1), (5, 6), (5, 6)]
  expect total_generations(family) == 14 and total_generations(Family("Alone")) == 0
}

// The cards and the sentences always go by the replay's time, even when it isn't playing.
test "in any tree, the present is the first time by which every script has finished" (
  edits: List<TreeEdit>,
) {
  family = family_after(edits)
  present = total_generations(family)
  for time in max(present - 1, 0)..=present {
    have_finished = family.branches.all((id, branch) => {
      stage_at(family, id, time) == Stage { id, generation: branch.school.generations }
    })

    expect have_finished == (time == present)
  }
}
