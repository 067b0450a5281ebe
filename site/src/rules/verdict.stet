// The clerk's opinion of a plan, once its drill has been replayed.
import ./puzzle { Puzzle, everyone_is_outside_once, houses_everyone }
import ./search
import ./statements { Statement }
import ./wings { Plan, leaving }

// `wrong_places` are the lines of the list where somebody else came out.
pub type Verdict {
  pub readonly is_solved: Bool,
  pub readonly wrong_places: List<Int>,
  pub readonly objections: List<Statement>,
}
  // "Not quite" always comes with a crossed clue, and "solved" with none.
  claim @is_solved == (@wrong_places.is_empty() and @objections.is_empty())

// There's no verdict until every guest has a room, since no clue could be blamed for that.
pub fn judge(puzzle: Puzzle, plan: Plan) -> Verdict? {
  require plan.size == puzzle.clues.hotel.rooms.size
  claim (result is not none) == houses_everyone(plan, puzzle.clues.guests)

  // Only the clues are consulted, and yet they accept the true plan and nothing else.
  claim (result is some(verdict) and verdict.is_solved) == (plan == puzzle.solution)

  spec roll = puzzle.clues.roll
  spec building = puzzle.clues.hotel
  claim if result is some(verdict) {
    verdict.wrong_places == range_list(0, roll.size).filter(place => {
      roll[place] is some(listed) and leaving(building.wing, plan).get(place) != listed
    })
  }

  claim if result is some(verdict) and building.drill(plan) returns replayed {
    verdict.objections == puzzle.clues.statements.filter(it => not it.holds(building, replayed))
  }

  clues = puzzle.clues
  if not houses_everyone(plan, clues.guests) { return none }
  drill = clues.hotel.drill(plan)
  outside = drill.queues[clues.hotel.street()]
  var wrong_places = List<Int>()
  for place, listed in clues.roll {
    if listed is some(guest) and outside.get(place) != guest { wrong_places.push(place) }
  }

  // As many come out as under the true plan, so the list can only be wrong about a name.
  proof everyone_is_outside_once(clues, puzzle.solution)
  prove is_permutation(outside, clues.guests)
  prove outside.size == clues.roll.size
  prove wrong_places.is_empty() == search.agrees(clues.roll, outside)

  objections = clues.statements.filter(statement => not statement.holds(clues.hotel, drill))
  Verdict { is_solved: clues.allow(plan), wrong_places, objections }
}

pub fn Verdict.words(self) -> Text {
  claim result.starts_with(if @is_solved { "All present and correct!" } else { "Not quite." })

  if @is_solved {
    return "All present and correct! Everyone may go back to bed."
  }

  lines = "{@wrong_places.size.with_noun("line", "lines")} of the list"
  memories = @objections.size.with_noun("statement", "statements")
  if @wrong_places.is_empty() {
    "Not quite. That matches the list, but it contradicts {memories}."
  } else if @objections.is_empty() {
    "Not quite. That contradicts {lines}."
  } else {
    "Not quite. That contradicts {lines} and {memories}."
  }
}
