//                  201 202 ⇄ 203 204 205
//  101 102 103 ⇄ Rose Landing
pub const sample = Hotel(:stairs(:left, :corridor(3), :stairs(:right, :corridor(2), :corridor(3))))

// Ada has 103, Basil 101, Cleo 202, Dev 201, Edith 204 and Felix 205.
pub const sample_plan: Plan = [:ada, none, :basil, :cleo, :dev, none, :edith, :felix]

test "rooms are numbered from left to right on each floor" {
  expect sample.rooms.map(room => room.number) == [103, 102, 101, 202, 201, 203, 204, 205]
}

test "the street is the last landing, and the others feed it" {
  expect sample.landing_name(0) == "Rose Landing" and sample.landing_name(1) == "Street"
  street = sample.landings[sample.street()]
  expect street.left == :corridor(Corridor { first_room: 0, size: 3 })
  expect street.right == :landing(0)
  expect sample.rooms_behind(street.right) == 5
}

test "a drill gives the queue on every landing" {
  expected: List<Queue> = [
    [:edith, :cleo, :felix, :dev],
    [:ada, :edith, :basil, :cleo, :felix, :dev],
  ]
  expect sample.drill(sample_plan).queues == expected
}
