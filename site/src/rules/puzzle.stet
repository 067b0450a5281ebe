// The clues for one night, and the rule that exactly one plan fits them.
import ./guests { Guest }
import ./hotel { Hotel }
import ./search { Roll }
import ./statements { Statement }
import ./wings { Plan, leaving, rooms_in }

pub data Clues { hotel: Hotel, guests: List<Guest>, roll: Roll, statements: List<Statement> }

// Whether every guest has exactly one room, and no stranger has any.
pub fn houses_everyone(plan: [Guest?], guests: [Guest]) -> Bool {
  claim result == every guest: Guest {
    plan.count_of(some(guest)) == guests.count_of(guest) and guests.count_of(guest) <= 1
  }

  prove every guest: Guest {
    plan.count(sleeper => sleeper == guest) == plan.count_of(some(guest))
      and guests.count(other => other == guest) == guests.count_of(guest)
  }

  Guest.all.all(guest => {
    booked = guests.count(other => other == guest)
    booked <= 1 and plan.count(sleeper => sleeper == guest) == booked
  })
}

// This judges both a new puzzle and the player's answer.
pub fn Clues.allow(self, plan: Plan) -> Bool {
  claim result
    == (plan.size == @hotel.rooms.size
      and houses_everyone(plan, @guests)
      and search.agrees(@roll, leaving(@hotel.wing, plan))
      and every statement in @statements { statement.holds(@hotel, @hotel.drill(plan)) })

  plan.size == @hotel.wing.room_count()
    and houses_everyone(plan, @guests)
    and search.agrees(@roll, @hotel.wing.queue(plan))
    and @statements_hold(plan)
}

fn Clues.statements_hold(self, plan: Plan) -> Bool {
  drill = @hotel.drill(plan)
  @statements.all(statement => statement.holds(@hotel, drill))
}

pub type Puzzle { pub readonly clues: Clues, pub readonly solution: Plan }
  claim @clues.allow(@solution)
  // The clues rule out every other placement of the vacancies, and of the guests.
  claim every plan: Plan {
    if @clues.allow(plan) returns true { plan == @solution }
  }

// Returns none unless `solution` is the one plan that fits.
pub fn Puzzle.of(take clues: Clues, take solution: Plan) -> Puzzle? {
  if not clues.allow(solution) { return none }
  candidates = search.plans(clues.hotel.wing, clues.guests, clues.roll)
  if candidates.any(plan => plan != solution and clues.statements_hold(plan)) { return none }

  prove every plan: Plan {
    if clues.allow(plan) returns true { candidates.has(plan) }
  } by {
    // A plan that fits brings out just these guests, and the search tries each order of them.
    everyone_is_outside_once(clues, plan)
  }

  Puzzle { clues, solution }
}

// No plan is accepted that leaves a guest inside, or counts one twice at the roll call.
pub proof fn everyone_is_outside_once(clues: Clues, plan: Plan) {
  require clues.allow(plan)

  spec outside = leaving(clues.hotel.wing, plan)
  claim is_permutation(outside, clues.guests)
  claim every guest in clues.guests { outside.count_of(guest) == 1 }

  // A guest is outside as many times as they have a room.
  prove every guest: Guest { outside.count_of(guest) == clues.guests.count_of(guest) } by {
    wings.everyone_gets_out(clues.hotel.wing, plan, guest)
  }
}

pub fn Clues.vacancy_count(self) -> Int { @hotel.rooms.size - @guests.size }

// The guests whose names are smudged.
pub fn Clues.unlisted(self) -> List<Guest> { @guests.filter(guest => not @roll.has(guest)) }
