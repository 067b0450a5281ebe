import ./setter

fn words_for(take wrong_places: List<Int>, objection_count: Int) -> Text {
  objections = List.filled(objection_count, Statement { speaker: :ada, memory: :odd_number })
  Verdict { is_solved: false, wrong_places, objections }.words()
}

test words_for {
  [4], 0       => "Not quite. That contradicts 1 line of the list."
  [], 2        => "Not quite. That matches the list, but it contradicts 2 statements."
  [0, 1, 3], 2 => "Not quite. That contradicts 3 lines of the list and 2 statements."
}

test "there's no verdict on a plan that leaves out a guest, repeats one or adds a stranger" {
  puzzle = setter.set(:slippers, 1)
  expect judge(puzzle, [none, :gus, :june, :hana, :felix, :cleo])?.is_solved == true

  // Cleo is the smudge, and nobody mentions her, so the first two would cross no clue.
  expect judge(puzzle, [none, :gus, :june, :hana, :felix, none]) is none
  expect judge(puzzle, [none, :gus, :june, :hana, :felix, :ada]) is none
  expect judge(puzzle, [:cleo, :gus, :june, :hana, :felix, :cleo]) is none
}
