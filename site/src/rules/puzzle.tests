// Ada came out first, and Basil second, from rooms 102 and 101 on the left and 103 on the right.
fn inn_clues(statements: List<Statement>) -> Clues {
  Clues {
    hotel: Hotel(:stairs(:left, :corridor(2), :corridor(1))),
    guests: [:ada, :basil],
    roll: [:ada, none],
    statements,
  }
}

const ada_is_farthest = Statement { speaker: :ada, memory: :farthest_room }
const ada_is_nearest = Statement { speaker: :ada, memory: :nearest_room }

test "clues that pin down the vacancy make a puzzle" {
  expect Puzzle.of(inn_clues([ada_is_farthest]), [none, :ada, :basil]) is not none
}

test "clues that leave the vacancy two places to be are refused" {
  expect inn_clues([ada_is_nearest]).allow([:ada, :basil, none])
  expect inn_clues([ada_is_nearest]).allow([:ada, none, :basil])
  expect Puzzle.of(inn_clues([ada_is_nearest]), [:ada, none, :basil]) is none
}

test "a solution that its own clues contradict is refused" {
  expect Puzzle.of(inn_clues([ada_is_farthest]), [:ada, none, :basil]) is none
}

test "a plan has to house each guest once, and agree with the list" {
  clues = inn_clues([])
  expect clues.vacancy_count() == 1 and clues.unlisted() == [:basil]
  expect not clues.allow([:ada, none, none])
  expect not clues.allow([:ada, :basil, :basil])
  expect not clues.allow([:ada, none, :cleo])
  expect not clues.allow([:basil, none, :ada])
  expect not clues.allow([:ada, :basil])
}
