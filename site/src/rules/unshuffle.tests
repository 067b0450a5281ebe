import random
import ./setter { shuffled_night }
import ./venues { Venue }

test "with the vacancies marked, the right splits deal everyone home, over any wrong guesses" (
  venue: Venue,
  seed: Int,
) {
  var rng = random.new(seed), work = Sheet()
  (clues, drill) = shuffled_night(venue, edit rng)
  for spot in spots.all(clues) {
    if spot is :room(_) and spot.truth(drill) == :nobody {
      work.put(spot, :nobody)
    } else if not spot.is_in_street(clues) {
      work.put(spot, :guest(clues.guests[rng.below(clues.guests.size)]))
    }
  }

  for landing, stairs in reverse clues.hotel.landings {
    from_left = spots.along(clues, stairs.left).count(spot => spot.truth(drill) != :nobody)
    expect left_sizes(clues, landing, line(clues, work, landing).size).has(from_left)
    send_up(clues, edit work, landing, from_left)
  }

  for spot in spots.all(clues) { expect work.shown(clues, spot) == spot.truth(drill) }
}

test "dealing clears old guesses from the two sides, and leaves the floors above alone" {
  clues = spots.sample_clues
  var work = Sheet()
  work.put(:room(2), :guest(:felix))
  work.put(:room(7), :guest(:dev))
  work.put(:queue(0, 0), :guest(:ada))
  work.put(:queue(0, 1), :nobody)

  // The Rose Landing gets a smudge, Cleo, another smudge and Dev.
  send_up(clues, edit work, clues.hotel.street(), 2)
  expect line(clues, work, 0) == [none, :cleo, none, :dev]
  expect work.plan(clues) == [:ada, :basil, none, none, none, none, none, :dev]
}

test "with the vacancies marked, a right split loses no right mark, and adds no wrong one" (
  venue: Venue,
  seed: Int,
) {
  var rng = random.new(seed), work = Sheet()
  (legible, drill) = shuffled_night(venue, edit rng)
  clues = Clues {
    ..legible,
    roll: legible.roll.map(it => if rng.below(3) == 0 { none } else { it }),
  }

  for spot in spots.all(clues) {
    mark = spot.truth(drill)
    if spot.accepts(clues, mark) and (mark == :nobody or rng.below(2) == 0) { work.put(spot, mark) }
  }

  before = copy work.marks
  landing = rng.below(clues.hotel.landings.size)
  left = spots.along(clues, clues.hotel.landings[landing].left)
  send_up(clues, edit work, landing, left.count(spot => spot.truth(drill) != :nobody))
  for spot, mark in before { expect work.marks.get(spot) == mark }
  for spot, mark in work.marks { expect mark == spot.truth(drill) }
}

test "under any split, a vacancy is given up only to someone who needs the room" (
  venue: Venue,
  seed: Int,
) {
  var rng = random.new(seed), work = Sheet()
  (clues, drill) = shuffled_night(venue, edit rng)
  crossed = spots.all(clues).filter(spot => spot is :room(_) and rng.below(2) == 0)
  for spot in crossed { work.put(spot, :nobody) }

  landing = rng.below(clues.hotel.landings.size)
  for spot in spots.along(clues, :landing(landing)) {
    if not spot.is_in_street(clues) { work.put(spot, spot.truth(drill)) }
  }

  (stairs, size) = (clues.hotel.landings[landing], drill.queues[landing].size)
  from_left = rng.choice(left_sizes(clues, landing, size)) else panic("there's no split")
  send_up(clues, edit work, landing, from_left)
  for (side, arrivals) in [(stairs.left, from_left), (stairs.right, size - from_left)] {
    places = spots.along(clues, side)
    is_short = places.count(spot => not crossed.has(spot)) < arrivals
    for spot in places.filter(it => crossed.has(it)) {
      expect work.marks.get(spot) == :nobody
        or (is_short and work.guest_at(clues, spot) is not none)
    }
  }
}
