import ./example { example_family }

test "Court Veshti has 6 generations, after River Hand's 8" {
  family = example_family()
  stages = [0, 1, 8, 9, 14, 99].map(time => stage_at(family, 5, time))
  expect stages.map(it => (it.id, it.generation))
    == [(0, 0), (2, 1), (2, 8), (5, 1), (5, 6), (5, 6)]
  expect total_generations(family) == 14 and total_generations(Family("Alone")) == 0
}
