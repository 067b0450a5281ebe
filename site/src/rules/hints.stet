// A hint says where to look, and leaves the answer to the player.
import ./deduction { Inquiry }
import ./guests { Guest }
import ./puzzle { Puzzle }
import ./sheet { Sheet }
import ./spots { Spot }
import ./statements { Statement }

// The spots are either wrong, or blank and settled by these statements and what's already known.
pub type Reason = mistake | follows_from(List<Statement>)
pub data Hint { reason: Reason, spots: List<Spot> }

// Returns none if the plan is already right.
pub fn next(night: Puzzle, work: Sheet) -> Hint? {
  if work.plan(night.clues) == night.solution { return none }
  drill = night.clues.hotel.drill(night.solution)
  wrong = work.marks.keys().filter(spot => work.marks[spot] != spot.truth(drill))
  if not wrong.is_empty() { return Hint { reason: :mistake, spots: wrong } }

  // It's easiest to work up from the street, so statements about the lowest landings are tried
  // first.
  var usable = List.filled_by(night.clues.statements.size, at => at)
  usable.sort_by(at => -(night.clues.statements[at].landing() else -1))
  inquiry = Inquiry(night.clues)
  step = inquiry.next_step(inquiry.doubt(work.marks), usable)
    else panic("every puzzle is set to be solved in steps")
  Hint {
    reason: :follows_from(step.statements.map(at => night.clues.statements[at])),
    spots: step.spots.map(at => inquiry.spots[at]),
  }
}

pub fn Hint.apply(self, night: Puzzle, edit work: Sheet) {
  drill = night.clues.hotel.drill(night.solution)
  for spot in @spots {
    if @reason == :mistake { work.rub_out(spot) } else { work.put(spot, spot.truth(drill)) }
  }
}

pub fn Hint.words(self) -> Text {
  is_one = @spots.size == 1
  places = if is_one { "the glowing spot" } else { "the {@spots.size} glowing spots" }
  match @reason {
    :mistake => "The porter coughs: {places} can't be right."
    :follows_from([]) => "The list, the signs and any marks of yours are enough to settle {places}."
    :follows_from([one]) => "Try {one.speaker.title}'s highlighted statement. It settles {places}."
    :follows_from(pair) =>
      "Put together the highlighted statements from {speakers(pair)}. They settle {places}."
  }
}

fn speakers(said: [Statement]) -> Text {
  Guest.all
    .filter(guest => said.any(it => it.speaker == guest))
    .map(guest => guest.title)
    .join(" and ")
}
