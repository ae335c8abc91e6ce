import ./example { court_veshti, example_family, old_aru, river_hand }
import ./trees { TreeEdit, family_after }

test "Court Veshti has 6 generations, after River Hand's 8" {
  family = example_family()
  stages = [0, 1, 8, 9, 14, 99].map(time => stage_at(family, court_veshti, time))
  expect stages.map(it => (it.id, it.generation)) == [
    (old_aru, 0),
    (river_hand, 1),
    (river_hand, 8),
    (court_veshti, 1),
    (court_veshti, 6),
    (court_veshti, 6),
  ]
  expect total_generations(family) == 14 and total_generations(Family("Alone")) == 0
}

// The cards and the sentences always go by the replay's time, even when it isn't playing.
test "in any tree, the present is the first time by which every script has finished" (
  edits: List<TreeEdit>,
) {
  family = family_after(edits)
  present = total_generations(family)
  for time in max(present - 1, 0)..=present {
    have_finished = family.branches.all((id, branch) => {
      stage_at(family, id, time) == Stage { id, generation: branch.school.generations }
    })

    expect have_finished == (time == present)
  }
}
