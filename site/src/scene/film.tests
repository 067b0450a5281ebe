import random
import ../rules/hotel { sample, sample_plan }
import ../rules/puzzle { Clues }
import ../rules/setter { shuffled_night }
import ../rules/spots { sample_clues }
import ../rules/venues { Venue }

test "under any plan, guests start at their doors, and pass through their place in each queue" (
  venue: Venue,
  seed: Int,
) {
  var plan = sample_plan, rng = random.new(seed)
  rng.shuffle(edit plan)
  check_film(sample_clues, sample.drill(plan))

  (clues, drill) = shuffled_night(venue, edit rng)
  check_film(clues, drill)
}

fn check_film(clues: Clues, drill: Drill) {
  scene = Layout(clues)
  film = Film(clues.hotel, scene, drill)

  for room, sleeper in drill.plan {
    pose = film.pose(sleeper else continue, 0)
    expect scene.spot_at(pose.x, pose.y - 1) == :room(room)
  }

  for landing, queue in drill.queues {
    for place, guest in queue {
      turn = film.turns[(landing, place)]
      pose = film.pose(guest, turn.arrival)
      expect scene.spot_at(pose.x, pose.y - 1) == :queue(landing, place)
      expect place == 0 or film.turns[(landing, place - 1)].start < turn.start
      expect turn.arrival <= film.length

      // They wait for their turn on the side that they came from.
      from_left = spots.along(clues, clues.hotel.landings[landing].left)
        .any(spot => spot.truth(drill) == :guest(guest))
      expect (turn.side == :left) == from_left
      expect (film.pose(guest, turn.start).x < scene.stairheads[landing].center()) == from_left
    }
  }

  for _, track in film.tracks { expect track == track.sorted_by(pose => pose.time) }
}

test "the commentary says when a side has run out" {
  film = Film(sample, Layout(sample_clues), sample.drill(sample_plan))
  expect film.commentary(sample, 0)
    == "Down to the Rose Landing. They take turns, and the right goes first."

  // Ada, Edith, Basil and Cleo alternate. Felix is the first to follow one of his own side.
  felix_starts = film.turns[(1, 4)].start
  expect film.commentary(sample, felix_starts - 1)
    == "Down to the Street. They take turns, and the left goes first."
  expect film.commentary(sample, felix_starts)
    == "Down to the Street. The left has run out, so the right continues."
}

test "a posted side that's empty has run out from the first turn" {
  drill = sample.drill([:ada, :basil, :cleo, :dev, :edith, none, none, none])
  film = Film(sample, Layout(sample_clues), drill)
  expect film.commentary(sample, film.turns[(0, 0)].start)
    == "Down to the Rose Landing. The right has run out, so the left continues."
}
