const inn = Wing.stairs(:left, :corridor(2), :corridor(1))
const tower = Wing.stairs(:right, :stairs(:left, :corridor(2), :corridor(3)), :corridor(2))

test "a full list leaves one plan for each place that the vacancy could be" {
  expected: List<Plan> = [[none, :ada, :basil], [:ada, none, :basil], [:ada, :basil, none]]
  expect plans(inn, [:ada, :basil], [:ada, :basil]) == expected
}

test "each placement of the vacancies is listed once for each way to fill the smudges" {
  roll: Roll = [none, :ada, none, :edith, none]
  found = plans(tower, [:ada, :basil, :cleo, :dev, :edith], roll)

  // Two of seven rooms can be chosen in 21 ways, and three guests can be ordered in 6.
  expect found.size == 21 * 6
  expect Set.of(found).size == found.size
  expect found.all(plan => agrees(roll, tower.queue(plan)))
}

test "an impossible list allows no plan" {
  expect plans(inn, [:ada, :basil], [:ada, :ada]).is_empty()
  expect plans(inn, [:ada, :basil, :cleo, :dev], [none, none, none, none]).is_empty()
}
