import ./reader { Reader }
import ./spots

pub fn every_memory(clues: Clues) -> List<Memory> { memories(clues) }

// Tries every guest in every room, and so shares nothing with the search that the setter uses.
fn count_answers(clues: Clues, edit plan: Plan, waiting: [Guest]) -> Int {
  guest = waiting.first() else return Int(clues.allow(plan))
  var total = 0
  for room in 0..plan.size {
    if plan[room] is not none { continue }
    plan[room] = guest
    total += count_answers(clues, edit plan, waiting[1..])
    plan[room] = none
  }

  total
}

test "trying every plan of a small hotel finds one answer" {
  clues = set(each(Venue.slippers, Venue.nightcap, Venue.seagull), each(1..=6)).clues
  var plan: Plan = List.filled(clues.hotel.rooms.size, none)
  expect count_answers(clues, edit plan, clues.guests) == 1
}

test "each hotel's puzzles have its vacancies and smudges, and can be solved step by step" {
  set_time_limit(120s)
  venue = Venue.all[each(0..Venue.all.size)]
  made = set(venue, each(1, 2))
  expect made.solution.count(room => room is none) == venue.vacancies
  expect made.clues.unlisted().size == venue.smudges
  for landing in 0..made.clues.hotel.street() {
    expect made.clues.statements.any(statement => statement.landing() == landing)
  }

  inquiry = Inquiry(made.clues)
  usable = List.filled_by(made.clues.statements.size, at => at)
  expect inquiry.pursue(inquiry.doubt(Map()), usable).spots.is_empty()
}

test "any night at The Nightcap has one answer, and a statement about the landing" (
  number: venues.NightNumber,
) {
  clues = set(:nightcap, number).clues
  expect clues.guests.size == 6 and clues.vacancy_count() == 1 and clues.unlisted().size == 1
  expect clues.statements.any(it => it.words(clues.hotel).contains("Rose Landing"))

  var plan: Plan = List.filled(7, none)
  expect count_answers(clues, edit plan, clues.guests) == 1
}

test "The Nightcap's two signs are each posted both ways, whichever way the other is" {
  signs = List.filled_by(8, at => set(:nightcap, at + 1).clues.hotel.landings.map(it => it.first))
  expect Set.of(signs).size == 4
}

test "a night's puzzle is always the same" (number: Int) {
  expect set(:slippers, number) == set(:slippers, number)
}

expect set(:seagull, 1).solution != set(:seagull, 2).solution

// Any signs, guests and plan, with a full list and no statements. It's far quicker than a puzzle.
pub fn shuffled_night(venue: Venue, edit rng: random.Rng) -> (Clues, Drill) {
  building = Hotel(venue.wing(edit rng))
  staying = rng.sample(Guest.all, building.rooms.size - venue.vacancies)
  var plan: Plan = staying.map(guest => some(guest))
  plan.grow_by(venue.vacancies, none)
  rng.shuffle(edit plan)

  drill = building.drill(plan)
  roll = drill.queues[building.street()].map(guest => some(guest))
  (Clues { hotel: building, guests: staying, roll, statements: [] }, drill)
}

// Tells a reader only what the page shows: who's behind each door, and which way each sign points.
fn reader_of(venue: Venue, building: Hotel, plan: Plan) -> Reader {
  var doors = Map<Text, Int>(), left_first = List<Text>()
  for room, sleeper in plan {
    if sleeper is some(guest) { doors[guest.title] = building.rooms[room].number }
  }

  for at, landing in building.landings {
    if landing.first == :left { left_first.push(building.landing_name(at)) }
  }

  Reader(venue, doors, left_first)
}

test "in every hotel, what's judged true is just what a reader of the words finds true" {
  venue = Venue.all[each(0..Venue.all.size)]
  var rng = random.new(0)
  for _ in 0..200 {
    (clues, drill) = shuffled_night(venue, edit rng)
    building = clues.hotel
    player = reader_of(venue, building, drill.plan)
    for at, queue in drill.queues {
      expect queue.map(guest => "{guest.title}") == player.queues[building.landing_name(at)]
    }

    for spot in spots.all(clues) {
      name: Text? = if spot.truth(drill) is :guest(guest) { guest.title } else { none }
      expect name == player.who_is_at(spot.title(clues))
    }

    offered = true_statements(clues, drill, edit rng)
    for guest in clues.guests {
      facts =
        offered.filter(it => it.speaker == guest).map(it => "{it.words(building).cut('.').0}.")
      expect facts.sorted() == player.truths(guest.title).sorted()
    }
  }
}
