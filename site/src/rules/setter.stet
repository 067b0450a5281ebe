// Sets each night's puzzle. Nothing here has to be trusted, since `Puzzle.of` checks the result.
import random
import ./deduction { Doubt, Inquiry }
import ./guests { Guest }
import ./hotel { Drill, Hotel }
import ./puzzle { Clues, Puzzle }
import ./search { Roll }
import ./statements { Memory, Statement }
import ./venues { Venue }
import ./wings { Plan }

// A night always has the same puzzle, so that it can be shared or come back to.
pub fn set(venue: Venue, number: Int) -> Puzzle {
  var rng = random.stream(number, venue.stream)
  loop {
    if attempt(venue, edit rng) is some(found) { return found }
  }
}

fn attempt(venue: Venue, edit rng: random.Rng) -> Puzzle? {
  building = Hotel(venue.wing(edit rng))
  staying =
    rng.sample(Guest.all, building.rooms.size - venue.vacancies).sorted_by(guest => Int(guest))
  var solution: Plan = staying.map(guest => some(guest))
  solution.grow_by(venue.vacancies, none)
  rng.shuffle(edit solution)

  drill = building.drill(solution)
  roll = smudged(drill.queues[building.street()], venue.smudges, edit rng)
  clues = Clues { hotel: building, guests: staying, roll, statements: [] }
  chosen = try interview(clues, true_statements(clues, drill, edit rng))
  Puzzle.of(Clues { ..clues, statements: chosen.sorted_by(it => Int(it.speaker)) }, solution)
}

fn smudged(order: [Guest], count: Int, edit rng: random.Rng) -> Roll {
  hidden = rng.sample(order, count)
  order.map(guest => if hidden.has(guest) { none } else { some(guest) })
}

// Hears statements until the puzzle can be solved step by step, and then drops those that weren't
// needed. The first few are about the landings. They stay, as a foothold in each scratch queue.
fn interview(clues: Clues, offered: [Statement]) -> List<Statement>? {
  var inquiry = Inquiry(clues)
  start = inquiry.doubt(Map())
  footholds = clues.hotel.street()
  for landing in 0..footholds {
    inquiry.hear(try freshest(inquiry, offered.filter(it => it.landing() == landing), start))
  }

  var kept = List.filled_by(footholds, at => at)
  var doubt = inquiry.pursue(start, kept)
  while doubt.stories.size > 1 {
    inquiry.hear(try freshest(inquiry, offered, doubt))
    kept.push(kept.size)
    doubt = inquiry.pursue(doubt, kept)
  }

  for spare in reverse footholds..kept.size {
    others = kept.filter(it => it != spare)
    if inquiry.pursue(copy start, others).stories.size == 1 { kept = others }
  }

  kept.map(at => inquiry.clues.statements[at])
}

fn freshest(inquiry: Inquiry, offered: [Statement], doubt: Doubt) -> Statement? {
  heard = inquiry.clues.statements
  unheard = offered.filter(it => not heard.has(it)).sorted_by(it => staleness(it, heard))
  unheard.first_where(it => inquiry.is_news(it, doubt))
}

// It's livelier to hear from a new guest, and about something new.
fn staleness(statement: Statement, heard: [Statement]) -> Int {
  heard.count(it => it.speaker == statement.speaker)
    + heard.count(it => it.memory.name == statement.memory.name)
}

// These come in a random order, in which no kind of memory crowds out the others.
fn true_statements(clues: Clues, drill: Drill, edit rng: random.Rng) -> List<Statement> {
  var found =
    memories(clues).flat_map(memory => clues.guests.map(speaker => Statement { speaker, memory }))
  found.retain(statement => statement.holds(clues.hotel, drill))
  rng.shuffle(edit found)
  var ranks = Map<Text, Int>()
  for statement in found { ranks[statement.memory.name] = rng.below(1000) }
  found.sorted_by(statement => ranks[statement.memory.name])
}

fn memories(clues: Clues) -> List<Memory> {
  var all: List<Memory> = [
    :odd_number, :even_number, :nearest_room, :farthest_room, :beside_vacancy,
  ]
  for count in 0..=clues.vacancy_count() { all.push(:vacancies_in_corridor(count)) }
  for floor in Set.of(clues.hotel.rooms.map(room => room.floor)) { all.push(:on_floor(floor)) }
  for other in clues.guests {
    all.extend([
      :next_door_to(other),
      :same_corridor_as(other),
      :higher_than(other),
      :out_before(other),
    ])
  }

  for landing in 0..clues.hotel.street() {
    all.push(:last_on(landing))
    for other in clues.guests { all.push(:right_behind(other, landing)) }
    for size in 1..=clues.guests.size { all.push(:queue_of(size, landing)) }
  }

  all
}
