import ./hotel { sample, sample_plan }

// Edith and Felix are the smudges.
pub const sample_clues = Clues {
  hotel: sample,
  guests: [:ada, :basil, :cleo, :dev, :edith, :felix],
  roll: [:ada, none, :basil, :cleo, none, :dev],
  statements: [],
}

test "there's a spot for each room, and for each guest who could be in each queue" {
  expect all(sample_clues).size == 8 + 5 + 6
  expect along(sample_clues, sample.landings[0].left).map(spot => spot.title(sample_clues))
    == ["Room 202", "Room 201"]
  expect Spot.queue(0, 4).title(sample_clues) == "Rose Landing 5"
}

test "in the street, only a smudge can be written on, and only with an unlisted guest" {
  expect Spot.queue(1, 1).accepts(sample_clues, :guest(:felix))
  expect not Spot.queue(1, 0).accepts(sample_clues, :guest(:felix))
  expect not Spot.queue(1, 1).accepts(sample_clues, :guest(:ada))
  expect not Spot.queue(1, 1).accepts(sample_clues, :nobody)
  expect Spot.queue(0, 1).accepts(sample_clues, :nobody)
}

test "nobody is in a vacant room, or past the end of a queue" {
  drill = sample.drill(sample_plan)
  expect Spot.room(1).truth(drill) == :nobody and Spot.queue(0, 4).truth(drill) == :nobody
  expect Spot.queue(0, 3).truth(drill) == :guest(:dev)
}
