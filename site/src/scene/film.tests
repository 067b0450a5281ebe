import random
import ../rules/hotel { sample, sample_plan }
import ../rules/spots { sample_clues }

test "under any plan, guests start at their doors, and pass through their place in each queue" (
  seed: Int,
) {
  var plan = sample_plan, rng = random.new(seed)
  rng.shuffle(edit plan)
  (scene, drill) = (Layout(sample_clues), sample.drill(plan))
  film = Film(sample, scene, drill)

  for room, sleeper in plan {
    pose = film.pose(sleeper else continue, 0)
    expect scene.spot_at(pose.x, pose.y - 1) == :room(room)
  }

  for landing, queue in drill.queues {
    for place, guest in queue {
      turn = film.turns[(landing, place)]
      pose = film.pose(guest, turn.arrival)
      expect scene.spot_at(pose.x, pose.y - 1) == :queue(landing, place)
      expect place == 0 or film.turns[(landing, place - 1)].start < turn.start
      expect turn.arrival <= film.length
    }
  }

  for _, track in film.tracks { expect track == track.sorted_by(pose => pose.time) }
}

test "the commentary says when a side has run out" {
  film = Film(sample, Layout(sample_clues), sample.drill(sample_plan))
  expect film.commentary(sample, 0)
    == "Down to the Rose Landing. They take turns, and the right goes first."

  // Ada, Edith, Basil and Cleo alternate. Felix is the first to follow one of his own side.
  felix_starts = film.turns[(1, 4)].start
  expect film.commentary(sample, felix_starts - 1)
    == "Down to the Street. They take turns, and the left goes first."
  expect film.commentary(sample, felix_starts)
    == "Down to the Street. The left has run out, so the right continues."
}
