// A hint says where to look, and leaves the answer to the player.
import ./deduction { Inquiry }
import ./guests { Guest }
import ./hotel { Drill }
import ./notes { Notes, Topic }
import ./puzzle { Clues, Puzzle, everyone_is_outside_once }
import ./search
import ./sheet { Sheet }
import ./spots { Spot }
import ./statements { Statement }
import ./wings { Plan, leaving, rooms_in }

// The spots have wrong marks, or wrong notes, or else they're blank and settled by these statements
// and what's already known.
pub type Reason = mistake | wrong_note | follows_from(List<Statement>)
pub data Hint { reason: Reason, spots: List<Spot> }

// Whether someone who knew only the list, these marks and these statements could believe that the
// night went like this.
pub spec fn is_possible(drill: Drill, clues: Clues, sheet: Sheet, heard: [Statement]) -> Bool {
  drill.plan.size == rooms_in(clues.hotel.wing)
    and search.completes(leaving(clues.hotel.wing, drill.plan), clues.guests, clues.roll)
    and every spot, mark in sheet.marks {
      spot.truth(drill) returns _ and spot.truth(drill) == mark
    }
    and every statement in heard {
      statement.holds(clues.hotel, drill) returns _ and statement.holds(clues.hotel, drill)
    }
}

// What the porter says when he's asked.
pub fn advise(puzzle: Puzzle, sheet: Sheet, noted: Notes) -> Hint? {
  spec answer = puzzle.clues.hotel.drill(puzzle.solution)
  spec is_done = sheet.plan(puzzle.clues) == puzzle.solution
  spec has_wrong_mark = any spot, mark in sheet.marks { mark != spot.truth(answer) }

  // Unless the rooms are right or a mark is wrong, he points to just the spots with a wrong note.
  claim every spot: Spot {
    (result is some(hint) and hint.reason == :wrong_note and hint.spots.has(spot))
      == (not is_done and not has_wrong_mark and any topic, note in noted.written {
        topic.0 == spot
          and note == :denied
          and topic.1 == spot.truth(answer)
          and not notes.is_hidden(sheet, spot, topic.1)
      })
  }

  // Otherwise the notes make no difference.
  claim if result is some(hint) and hint.reason == :wrong_note {
    not hint.spots.is_empty()
  } else {
    result == advise_on_marks(puzzle, sheet)
  }

  without_notes = try advise_on_marks(puzzle, sheet)
  if without_notes.reason == :mistake { return without_notes }
  drill = puzzle.clues.hotel.drill(puzzle.solution)
  wrong = noted.written.keys().filter(topic => is_wrong(noted, topic, sheet, drill))
  if wrong.is_empty() { return without_notes }
  Hint { reason: :wrong_note, spots: wrong.map(topic => topic.0) }
}

fn is_wrong(noted: Notes, topic: Topic, sheet: Sheet, drill: Drill) -> Bool {
  noted.shown(sheet, topic.0, topic.1) == :denied and topic.1 == topic.0.truth(drill)
}

pub fn has_wrong_note(puzzle: Puzzle, sheet: Sheet, noted: Notes, spot: Spot) -> Bool {
  drill = puzzle.clues.hotel.drill(puzzle.solution)
  is_wrong(noted, (spot, spot.truth(drill)), sheet, drill)
}

// What `advise` would say if there were no notes.
pub fn advise_on_marks(puzzle: Puzzle, sheet: Sheet) -> Hint? {
  claim (result is none) == (sheet.plan(puzzle.clues) == puzzle.solution)
  claim if result is some(hint) { not hint.spots.is_empty() and hint.reason != :wrong_note }

  // If any marks are wrong, the hint is about just those.
  spec answer = puzzle.clues.hotel.drill(puzzle.solution)
  claim if result is some(hint) {
    every spot: Spot {
      (hint.reason == :mistake and hint.spots.has(spot))
        == (sheet.marks.get(spot) is some(mark) and mark != spot.truth(answer))
    }
  }

  // Otherwise it's about blank spots, and at most two of the night's statements.
  claim if result is some(hint) and hint.reason is :follows_from(used) {
    used.size <= 2
      and every statement in used { puzzle.clues.statements.has(statement) }
      and every spot in hint.spots { not sheet.marks.has(spot) }
  }

  // Those leave the true plan possible, and every plan that they leave agrees with it at the spots.
  claim if result is some(hint) and hint.reason is :follows_from(used) {
    is_possible(answer, puzzle.clues, sheet, used)
  }

  claim if result is some(hint) and hint.reason is :follows_from(used) {
    every plan: Plan {
      if plan.size == puzzle.solution.size {
        if puzzle.clues.hotel.drill(plan) returns rival
            and is_possible(rival, puzzle.clues, sheet, used) {
          every spot in hint.spots { spot.truth(rival) == spot.truth(answer) }
        }
      }
    }
  }

  if sheet.plan(puzzle.clues) == puzzle.solution { return none }
  drill = puzzle.clues.hotel.drill(puzzle.solution)
  wrong = sheet.marks.keys().filter(spot => sheet.marks[spot] != spot.truth(drill))
  if not wrong.is_empty() { return Hint { reason: :mistake, spots: wrong } }

  // It's easiest to work up from the street, so statements about the lowest landings are tried
  // first.
  var usable = List.filled_by(puzzle.clues.statements.size, at => at)
  usable.sort_by(at => -(puzzle.clues.statements[at].landing() else -1))
  inquiry = Inquiry(puzzle.clues)
  doubt = inquiry.doubt(sheet.marks)
  step = inquiry.next_step(doubt, usable) else panic("every puzzle is set to be solved in steps")
  cited = step.statements.map(at => puzzle.clues.statements[at])

  prove every at, story in inquiry.stories {
    if is_possible(story.drill, puzzle.clues, sheet, cited) {
      every spot in step.spots {
        story.marks[spot] == inquiry.stories[step.example].marks[spot]
      }
    }
  } by {
    prove doubt.stories.has(at)
    prove every statement in step.statements { story.truths[statement] }
  }

  // The true night is one of those stories.
  proof everyone_is_outside_once(puzzle.clues, puzzle.solution)
  prove is_possible(drill, puzzle.clues, sheet, cited)
  prove any story in inquiry.stories { story.drill == drill }

  Hint { reason: :follows_from(cited), spots: step.spots.map(at => inquiry.spots[at]) }
}

pub fn Hint.apply(self, puzzle: Puzzle, edit sheet: Sheet) {
  // The porter never writes a wrong mark.
  spec answer = puzzle.clues.hotel.drill(puzzle.solution)
  claim every spot, mark in sheet.marks {
    (old sheet).marks.get(spot) == mark or (@spots.has(spot) and mark == spot.truth(answer))
  }

  // Rubbing out mistakes clears those spots, and no others.
  claim if @reason == :mistake {
    every spot: Spot {
      if @spots.has(spot) {
        not sheet.marks.has(spot)
      } else {
        sheet.marks.get(spot) == (old sheet).marks.get(spot)
      }
    }
  }

  // "Show me" answers each of its spots, and loses no mark that was right.
  claim if @reason is :follows_from(_) {
    every spot: Spot {
      if spot.truth(answer) returns mark
          and (@spots.has(spot) or (old sheet).marks.get(spot) == mark) {
        sheet.marks.get(spot) == mark
      }
    }
  }

  claim if @reason == :wrong_note { identical(sheet, old sheet) }

  if @reason == :wrong_note { return }
  drill = puzzle.clues.hotel.drill(puzzle.solution)
  for at, spot in @spots {
    invariant if @reason != :mistake {
      every other: Spot {
        if other.truth(drill) returns mark
            and (@spots[..at].has(other) or (old sheet).marks.get(other) == mark) {
          sheet.marks.get(other) == mark
        }
      }
    }

    // Writing a guest in their true place can't take them from another true one.
    prove every other: Spot {
      if other != spot
          and other.shares_row(spot)
          and other.truth(drill) returns mark
          and spot.truth(drill) returns written {
        mark == :nobody or mark != written
      }
    }

    if @reason == :mistake { sheet.rub_out(spot) } else { sheet.put(spot, spot.truth(drill)) }
  }
}

pub fn Hint.rub_out_notes(self, puzzle: Puzzle, sheet: Sheet, edit noted: Notes) {
  // The player never loses a "maybe", a true "not" or a hidden note, and gains no note.
  spec answer = puzzle.clues.hotel.drill(puzzle.solution)
  claim every topic, note in (old noted).written {
    if note == :maybe
        or not @spots.has(topic.0)
        or notes.is_hidden(sheet, topic.0, topic.1)
        or topic.1 != topic.0.truth(answer) {
      noted.written.get(topic) == note
    } else {
      not noted.written.has(topic)
    }
  }

  claim every topic, _ in noted.written { (old noted).written.has(topic) }

  drill = puzzle.clues.hotel.drill(puzzle.solution)
  before = copy noted
  noted.written.retain(
    (topic, _) => not (@spots.has(topic.0) and is_wrong(before, topic, sheet, drill))
  )
}

pub fn Hint.words(self) -> Text {
  is_one = @spots.size == 1
  places = if is_one { "the glowing spot" } else { "the {@spots.size} glowing spots" }
  match @reason {
    :mistake => "The porter coughs: {places} can't be right."
    :wrong_note =>
      "The porter coughs: a note on {if is_one { "" } else { "each of " }}{places} can't be right."
    :follows_from([]) => "The list, the signs and any marks of yours are enough to settle {places}."
    :follows_from([one]) => "Try {one.speaker.title}'s highlighted statement. It settles {places}."
    :follows_from(pair) =>
      "Put together the highlighted statements from {speakers(pair)}. They settle {places}."
  }
}

// What's glowing and highlighted, for someone who can't see that.
pub fn Hint.subjects(self, clues: Clues) -> Text {
  titles = spots.all(clues).filter(spot => @spots.has(spot)).map(spot => spot.title(clues))
  var words = "The porter means {titles.join(", ")}."
  for said in clues.statements {
    if @cites(said) {
      words.add(" {said.speaker.title}: {said.words(clues.hotel)}")
    }
  }

  words
}

pub fn Hint.cites(self, statement: Statement) -> Bool {
  @reason is :follows_from(used) and used.has(statement)
}

fn speakers(said: [Statement]) -> Text {
  Guest.all
    .filter(guest => said.any(it => it.speaker == guest))
    .map(guest => guest.title)
    .join(" and ")
}
