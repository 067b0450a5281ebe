const top_floor = Wing.stairs(:right, :corridor(2), :corridor(3))
const two_floors = Wing.stairs(:left, top_floor, :corridor(2))

expect two_floors.room_count() == 7
expect Wing.corridor(4).queue([none, :dev, none, :ada]) == [:dev, :ada]

test "the posted side goes first, and each landing's queue goes on to the next stairs" {
  plan: Plan = [:ada, :basil, :cleo, :dev, :edith, :felix, :gus]
  expect top_floor.queue(plan[..5]) == [:cleo, :ada, :dev, :basil, :edith]
  expect two_floors.queue(plan) == [:cleo, :felix, :ada, :gus, :dev, :basil, :edith]
}

test "an empty room doesn't use up its side's turn" {
  expect top_floor.queue([:ada, :basil, none, :dev, :edith]) == [:dev, :ada, :edith, :basil]
  expect top_floor.queue([:ada, :basil, none, none, none]) == [:ada, :basil]
}

test "a queue is sent back to the sides that it came from" {
  merged: Queue = [:cleo, :ada, :dev, :edith]
  expect unmerge(merged, :right, 1) == ([:ada], [:cleo, :dev, :edith])
  expect unmerge(merged, :left, 1) == ([:cleo], [:ada, :dev, :edith])
  expect unmerge(merged, :left, 2) == ([:cleo, :dev], [:ada, :edith])
}
