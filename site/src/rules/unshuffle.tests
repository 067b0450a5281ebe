import random
import ./setter { shuffled_night }
import ./venues { Venue }

test "with the vacancies marked, the right splits deal everyone home, over any wrong guesses" (
  venue: Venue,
  seed: Int,
) {
  var rng = random.new(seed), work = Sheet()
  (clues, drill) = shuffled_night(venue, edit rng)
  for spot in spots.all(clues) {
    if spot is :room(_) and spot.truth(drill) == :nobody {
      work.put(spot, :nobody)
    } else if not spot.is_in_street(clues) {
      work.put(spot, :guest(clues.guests[rng.below(clues.guests.size)]))
    }
  }

  for landing, stairs in reverse clues.hotel.landings {
    from_left = spots.along(clues, stairs.left).count(spot => spot.truth(drill) != :nobody)
    expect left_sizes(clues, landing, line(clues, work, landing).size).has(from_left)
    send_up(clues, edit work, landing, from_left)
  }

  for spot in spots.all(clues) { expect work.shown(clues, spot) == spot.truth(drill) }
}

test "dealing clears old guesses from the two sides, and leaves the floors above alone" {
  clues = spots.sample_clues
  var work = Sheet()
  work.put(:room(2), :guest(:felix))
  work.put(:room(7), :guest(:dev))
  work.put(:queue(0, 0), :guest(:ada))
  work.put(:queue(0, 1), :nobody)

  // The Rose Landing gets a smudge, Cleo, another smudge and Dev.
  send_up(clues, edit work, clues.hotel.street(), 2)
  expect line(clues, work, 0) == [none, :cleo, none, :dev]
  expect work.plan(clues) == [:ada, :basil, none, none, none, none, none, :dev]
}
