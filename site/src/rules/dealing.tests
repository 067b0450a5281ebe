import random
import ./hotel { Drill }
import ./setter { shuffled_night }
import ./spots { Mark }
import ./venues { Venue }

test "with the vacancies marked, the right splits deal everyone home, over any wrong guesses" (
  venue: Venue,
  seed: Int,
) {
  var rng = random.new(seed), sheet = Sheet()
  (clues, drill) = shuffled_night(venue, edit rng)
  for spot in spots.all(clues) {
    if spot is :room(_) and spot.truth(drill) == :nobody {
      sheet.put(spot, :nobody)
    } else if not spot.is_in_street(clues) {
      sheet.put(spot, :guest(clues.guests[rng.below(clues.guests.size)]))
    }
  }

  for landing, stairs in reverse clues.hotel.landings {
    from_left = spots.along(clues, stairs.left).count(spot => spot.truth(drill) != :nobody)
    expect left_sizes(clues, landing, queue_below(clues, sheet, landing).size).has(from_left)
    deal(clues, edit sheet, landing, from_left)
  }

  for spot in spots.all(clues) { expect sheet.shown(clues, spot) == spot.truth(drill) }
}

test "dealing clears old guesses from the two sides, and leaves the floors above alone" {
  clues = spots.sample_clues
  var sheet = Sheet()
  sheet.put(:room(2), :guest(:felix))
  sheet.put(:room(7), :guest(:dev))
  sheet.put(:queue(0, 0), :guest(:ada))
  sheet.put(:queue(0, 1), :nobody)

  // The Rose Landing gets a smudge, Cleo, another smudge and Dev.
  deal(clues, edit sheet, clues.hotel.street(), 2)
  expect queue_below(clues, sheet, 0) == [none, :cleo, none, :dev]
  expect sheet.plan(clues) == [:ada, :basil, none, none, none, none, none, :dev]
}

fn smudged_night(venue: Venue, edit rng: random.Rng) -> (Clues, Drill) {
  (legible, drill) = shuffled_night(venue, edit rng)
  roll = legible.roll.map(it => if rng.below(3) == 0 { none } else { it })
  (Clues { ..legible, roll }, drill)
}

test "with the vacancies marked, a right split loses no right mark, and adds no wrong one" (
  venue: Venue,
  seed: Int,
) {
  var rng = random.new(seed), sheet = Sheet()
  (clues, drill) = smudged_night(venue, edit rng)
  for spot in spots.all(clues) {
    mark = spot.truth(drill)
    if spot.accepts(clues, mark) and (mark == :nobody or rng.below(2) == 0) {
      sheet.put(spot, mark)
    }
  }

  before = copy sheet.marks
  landing = rng.below(clues.hotel.landings.size)
  left = spots.along(clues, clues.hotel.landings[landing].left)
  deal(clues, edit sheet, landing, left.count(spot => spot.truth(drill) != :nobody))
  for spot, mark in before { expect sheet.marks.get(spot) == mark }
  for spot, mark in sheet.marks { expect mark == spot.truth(drill) }
}

test "under any split, a vacancy is given up only to someone who needs the room" (
  venue: Venue,
  seed: Int,
) {
  var rng = random.new(seed), sheet = Sheet()
  (clues, drill) = shuffled_night(venue, edit rng)
  crossed = spots.all(clues).filter(spot => spot is :room(_) and rng.below(2) == 0)
  for spot in crossed { sheet.put(spot, :nobody) }

  landing = rng.below(clues.hotel.landings.size)
  for spot in spots.along(clues, :landing(landing)) {
    if not spot.is_in_street(clues) { sheet.put(spot, spot.truth(drill)) }
  }

  (stairs, size) = (clues.hotel.landings[landing], drill.queues[landing].size)
  from_left = rng.choice(left_sizes(clues, landing, size)) else panic("there's no split")
  deal(clues, edit sheet, landing, from_left)
  for (side, arrivals) in [(stairs.left, from_left), (stairs.right, size - from_left)] {
    places = spots.along(clues, side)
    is_short = places.count(spot => not crossed.has(spot)) < arrivals
    for spot in places.filter(it => crossed.has(it)) {
      expect sheet.marks.get(spot) == :nobody
        or (is_short and sheet.guest_at(clues, spot) is not none)
    }
  }
}

test "on a sheet with no wrong marks, a true split moves no mark and rubs none out" (
  venue: Venue,
  seed: Int,
) {
  var rng = random.new(seed)
  (clues, drill) = smudged_night(venue, edit rng)
  for landing, stairs in clues.hotel.landings {
    // The true split is on offer only once the places past the queue's end are crossed out.
    var sheet = Sheet()
    for spot in spots.all(clues) {
      mark = spot.truth(drill)
      is_past_end = mark == :nobody and spot.shares_row(:queue(landing, 0))
      if spot.accepts(clues, mark) and (is_past_end or rng.below(2) == 0) { sheet.put(spot, mark) }
    }

    before = copy sheet.marks
    from_left = spots.along(clues, stairs.left).count(spot => spot.truth(drill) != :nobody)
    deal(clues, edit sheet, landing, from_left)
    for spot, mark in before { expect sheet.marks.get(spot) == mark }
  }
}

// What a corridor should hold once `share` is dealt into it, found by trying every set of rooms.
fn dealt_slowly(held: [Mark?], share: [Guest?], below: [Guest?]) -> List<Mark?> {
  rooms = List.filled_by(held.size, room => room)
  sleepers: List<Guest?> = held.map(it => if it is some(:guest(guest)) { guest } else { none })
  choices = List
    .filled_by(1 << held.size, bits => rooms.filter(room => (bits >> room) & 1 == 1))
    .filter(it => it.size == share.size)
    .sorted()

  // For each room, the places in the share that its guest could have.
  places = sleepers.map(sleeper => {
    List.filled_by(share.size, at => at).filter(at => {
      sleeper is not none and share[at] == if below.has(sleeper) { sleeper } else { none }
    })
  })

  open = choices.filter(choice => choice.all(room => held[room] != :nobody))
  around = open.filter(choice => {
    rooms.all(room => places[room].is_empty() or places[room].any(at => choice[at] == room))
  })

  chosen = (around + open + choices)[0]
  rooms.map(room => {
    at = chosen.find(room) else return if held[room] == :nobody { held[room] } else { none }
    if share[at] is some(guest) { return some(Mark.guest(guest)) }
    if places[room].has(at) { held[room] } else { none }
  })
}

test "under any split, on any sheet, each corridor is dealt as a search of all its rooms says" (
  venue: Venue,
  seed: Int,
) {
  var rng = random.new(seed), sheet = Sheet()
  (clues, drill) = smudged_night(venue, edit rng)
  for spot in spots.all(clues) {
    guess = Mark.guest(clues.guests[rng.below(clues.guests.size)])
    mark = [spot.truth(drill), spot.truth(drill), guess, :nobody][rng.below(4)]
    if spot.accepts(clues, mark) and rng.below(3) > 0 { sheet.put(spot, mark) }
  }

  for landing, stairs in clues.hotel.landings {
    below = queue_below(clues, sheet, landing)
    for from_left in left_sizes(clues, landing, below.size) {
      var dealt = copy sheet
      deal(clues, edit dealt, landing, from_left)
      (left, right) = wings.unmerge(below, stairs.first, from_left)
      for (side, share) in [(stairs.left, left), (stairs.right, right)] {
        if side is :landing(_) { continue }
        rooms = spots.along(clues, side)
        held: List<Mark?> = rooms.map(spot => sheet.marks.get(spot))
        expect rooms.map(spot => dealt.marks.get(spot)) == dealt_slowly(held, share, below)
      }
    }
  }
}
