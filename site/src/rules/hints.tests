import random
import ./hotel { Drill }
import ./search
import ./setter
import ./venues { Venue }

test "hints alone lead to the solution, from a blank sheet or a wrong guess" {
  set_time_limit(120s)
  puzzle = setter.set(Venue.all[each(0..Venue.all.size)], each(3, 4))
  var sheet = Sheet()
  if each(false, true) {
    vacancy = puzzle.solution.find(none) else panic("no vacancy")
    sheet.put(:room(vacancy), :guest(puzzle.clues.guests[0]))
    expect advise_on_marks(puzzle, sheet) == Hint { reason: :mistake, spots: [:room(vacancy)] }
  }

  while advise_on_marks(puzzle, sheet) is some(hint) { hint.apply(puzzle, edit sheet) }
  expect sheet.plan(puzzle.clues) == puzzle.solution
}

test "hints alone lead to the solution of any night at The Nightcap" (number: venues.NightNumber) {
  puzzle = setter.set(:nightcap, number)
  var sheet = Sheet()
  while advise_on_marks(puzzle, sheet) is some(hint) { hint.apply(puzzle, edit sheet) }
  expect sheet.plan(puzzle.clues) == puzzle.solution
}

test "the first statement that a hint points to is about the lowest landing" {
  puzzle = setter.set(:insomnia, 1)
  var sheet = Sheet()
  while advise_on_marks(puzzle, sheet) is some(hint) and hint.reason == :follows_from([]) {
    hint.apply(puzzle, edit sheet)
  }

  expect advise_on_marks(puzzle, sheet)?.reason
    == :follows_from([Statement { speaker: :gus, memory: :queue_of(8, 2) }])
}

test "a hint that takes two statements says whose they are" {
  pair: List<Statement> = [
    Statement { speaker: :dev, memory: :odd_number },
    Statement { speaker: :ada, memory: :nearest_room },
  ]
  expect Hint { reason: :follows_from(pair), spots: [:room(0)] }.words()
    .contains("from Ada and Dev.")
}

// Whether these statements leave just one thing that could be at the spot.
fn is_settled(puzzle: Puzzle, possible: [Drill], used: [Statement], spot: Spot) -> Bool {
  answer = spot.truth(puzzle.clues.hotel.drill(puzzle.solution))
  possible.all(drill => {
    spot.truth(drill) == answer or used.any(it => not it.holds(puzzle.clues.hotel, drill))
  })
}

// Pencils in one spot of each hint until the plan is done. Returns the most statements in any hint.
fn follow_hints(puzzle: Puzzle, edit rng: random.Rng) -> Int {
  clues = puzzle.clues
  truth = clues.hotel.drill(puzzle.solution)
  var sheet = Sheet(), most = 0
  var possible =
    search.plans(clues.hotel.wing, clues.guests, clues.roll).map(plan => clues.hotel.drill(plan))
  while advise_on_marks(puzzle, sheet) is some(hint) {
    :follows_from(used) = hint.reason else panic("there's no mistake")
    most = max(most, used.size)
    for spot in hint.spots {
      expect sheet.shown(clues, spot) is none
      expect is_settled(puzzle, possible, used, spot)
      for spare in used {
        expect not is_settled(puzzle, possible, used.filter(it => it != spare), spot)
      }
    }

    chosen = rng.choice(hint.spots) else panic("the hint has no spots")
    sheet.put(chosen, chosen.truth(truth))
    possible.retain(drill => chosen.truth(drill) == chosen.truth(truth))
  }

  most
}

test "a hint names enough statements to settle each of its spots, and none to spare" {
  set_time_limit(120s)
  var rng = random.new(0), most = 0
  for venue in Venue.all {
    for number in 1..=2 {
      most = max(most, follow_hints(setter.set(venue, number), edit rng))
    }
  }

  expect most == 2
}

test "with a note on everyone everywhere, the porter rubs out just the nots that deny the truth" {
  set_time_limit(120s)
  puzzle = setter.set(Venue.all[each(0..Venue.all.size)], 1)
  truth = puzzle.clues.hotel.drill(puzzle.solution)
  var noted = Notes {}, maybes = Notes {}, true_nots = Notes {}, wrong = List<Spot>()
  for spot in spots.all(puzzle.clues) {
    for about in puzzle.clues.guests.map(guest => spots.Mark.guest(guest)) + [spots.Mark.nobody] {
      if not spot.accepts(puzzle.clues, about) { continue }
      maybes.written[(spot, about)] = :maybe
      noted.written[(spot, about)] = :denied
      if about == spot.truth(truth) {
        wrong.push(spot)
      } else {
        true_nots.written[(spot, about)] = :denied
      }
    }
  }

  hint = Hint { reason: :wrong_note, spots: wrong }
  expect advise(puzzle, Sheet(), noted) == hint
  hint.rub_out_notes(puzzle, Sheet(), edit noted)
  expect noted == true_nots
  for harmless in [maybes, true_nots] {
    expect advise(puzzle, Sheet(), harmless) == advise_on_marks(puzzle, Sheet())
  }
}
