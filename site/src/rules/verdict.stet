// The clerk's opinion of a plan, once its drill has been replayed.
import ./hotel { Drill }
import ./puzzle { Puzzle }
import ./statements { Statement }

// `wrong_places` are the lines of the list where somebody else came out.
pub data Verdict { is_solved: Bool, wrong_places: List<Int>, objections: List<Statement> }

pub fn judge(night: Puzzle, drill: Drill) -> Verdict {
  // Only the clues are consulted, and yet they accept the true plan and nothing else.
  claim result.is_solved == (drill.plan == night.solution)

  clues = night.clues
  outside = drill.queues[clues.hotel.street()]
  var wrong_places = List<Int>()
  for place, listed in clues.roll {
    if listed is some(guest) and outside.get(place) != guest { wrong_places.push(place) }
  }

  objections = clues.statements.filter(statement => not statement.holds(clues.hotel, drill))
  Verdict { is_solved: clues.allow(drill.plan), wrong_places, objections }
}

pub fn Verdict.words(self) -> Text {
  if @is_solved {
    return "All present and correct! Everyone may go back to bed."
  }

  lines = "{@wrong_places.size.with_noun("line", "lines")} of the list"
  memories = @objections.size.with_noun("statement", "statements")
  if @wrong_places.is_empty() {
    "Not quite. That matches the list, but it contradicts {memories}."
  } else if @objections.is_empty() {
    "Not quite. That contradicts {lines}."
  } else {
    "Not quite. That contradicts {lines} and {memories}."
  }
}
