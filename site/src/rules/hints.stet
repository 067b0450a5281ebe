// A hint says where to look, and leaves the answer to the player.
import ./deduction { Inquiry }
import ./guests { Guest }
import ./hotel { Drill }
import ./notes { Notes, Topic }
import ./puzzle { Clues, Puzzle }
import ./search
import ./sheet { Sheet }
import ./spots { Spot }
import ./statements { Statement }
import ./wings { Plan, leaving, rooms_in }

// The spots have wrong marks, or wrong notes, or else they're blank and settled by these statements
// and what's already known.
pub type Reason = mistake | wrong_note | follows_from(List<Statement>)
pub data Hint { reason: Reason, spots: List<Spot> }

// Whether someone who knew only the list, these marks and these statements could believe that the
// night went like this.
pub spec fn is_possible(drill: Drill, clues: Clues, work: Sheet, heard: [Statement]) -> Bool {
  drill.plan.size == rooms_in(clues.hotel.wing)
    and search.completes(leaving(clues.hotel.wing, drill.plan), clues.guests, clues.roll)
    and every spot, mark in work.marks { spot.truth(drill) returns _ and spot.truth(drill) == mark }
    and every statement in heard {
      statement.holds(clues.hotel, drill) returns _ and statement.holds(clues.hotel, drill)
    }
}

// What the porter says when he's asked.
pub fn advise(night: Puzzle, work: Sheet, noted: Notes) -> Hint? {
  spec answer = night.clues.hotel.drill(night.solution)
  spec is_done = work.plan(night.clues) == night.solution
  spec has_wrong_mark = any spot, mark in work.marks { mark != spot.truth(answer) }

  // Unless the rooms are right or a mark is wrong, he points to just the spots with a wrong note.
  claim every spot: Spot {
    (result is some(hint) and hint.reason == :wrong_note and hint.spots.has(spot))
      == (not is_done and not has_wrong_mark and any topic, note in noted.written {
        topic.0 == spot
          and note == :denied
          and topic.1 == spot.truth(answer)
          and not notes.is_hidden(work, spot, topic.1)
      })
  }

  // Otherwise the notes make no difference.
  claim if result is some(hint) and hint.reason == :wrong_note {
    not hint.spots.is_empty()
  } else {
    result == next(night, work)
  }

  without_notes = try next(night, work)
  if without_notes.reason == :mistake { return without_notes }
  drill = night.clues.hotel.drill(night.solution)
  wrong = noted.written.keys().filter(topic => is_wrong(noted, topic, work, drill))
  if wrong.is_empty() { return without_notes }
  Hint { reason: :wrong_note, spots: wrong.map(topic => topic.0) }
}

fn is_wrong(noted: Notes, topic: Topic, work: Sheet, drill: Drill) -> Bool {
  noted.shown(work, topic.0, topic.1) == :denied and topic.1 == topic.0.truth(drill)
}

pub fn has_wrong_note(night: Puzzle, work: Sheet, noted: Notes, spot: Spot) -> Bool {
  drill = night.clues.hotel.drill(night.solution)
  is_wrong(noted, (spot, spot.truth(drill)), work, drill)
}

// The hint for a sheet with no notes.
pub fn next(night: Puzzle, work: Sheet) -> Hint? {
  claim (result is none) == (work.plan(night.clues) == night.solution)
  claim if result is some(hint) { not hint.spots.is_empty() and hint.reason != :wrong_note }

  // If any marks are wrong, the hint is about just those.
  spec answer = night.clues.hotel.drill(night.solution)
  claim if result is some(hint) {
    every spot: Spot {
      (hint.reason == :mistake and hint.spots.has(spot))
        == (work.marks.get(spot) is some(mark) and mark != spot.truth(answer))
    }
  }

  // Otherwise it's about blank spots, and at most two of the night's statements.
  claim if result is some(hint) and hint.reason is :follows_from(used) {
    used.size <= 2
      and every statement in used { night.clues.statements.has(statement) }
      and every spot in hint.spots { not work.marks.has(spot) }
  }

  // Those leave the true plan possible, and every plan that they leave agrees with it at the spots.
  claim if result is some(hint) and hint.reason is :follows_from(used) {
    is_possible(answer, night.clues, work, used)
  }

  claim if result is some(hint) and hint.reason is :follows_from(used) {
    every plan: Plan {
      if plan.size == night.solution.size {
        if night.clues.hotel.drill(plan) returns rival
            and is_possible(rival, night.clues, work, used) {
          every spot in hint.spots { spot.truth(rival) == spot.truth(answer) }
        }
      }
    }
  }

  if work.plan(night.clues) == night.solution { return none }
  drill = night.clues.hotel.drill(night.solution)
  wrong = work.marks.keys().filter(spot => work.marks[spot] != spot.truth(drill))
  if not wrong.is_empty() { return Hint { reason: :mistake, spots: wrong } }

  // It's easiest to work up from the street, so statements about the lowest landings are tried
  // first.
  var usable = List.filled_by(night.clues.statements.size, at => at)
  usable.sort_by(at => -(night.clues.statements[at].landing() else -1))
  inquiry = Inquiry(night.clues)
  doubt = inquiry.doubt(work.marks)
  step = inquiry.next_step(doubt, usable) else panic("every puzzle is set to be solved in steps")
  cited = step.statements.map(at => night.clues.statements[at])

  prove every at, story in inquiry.stories {
    if is_possible(story.drill, night.clues, work, cited) {
      every spot in step.spots {
        story.marks[spot] == inquiry.stories[step.example].marks[spot]
      }
    }
  } by {
    prove doubt.stories.has(at)
    prove every statement in step.statements { story.truths[statement] }
  }

  // The true night is one of those stories.
  proof puzzle.everyone_is_outside_once(night.clues, night.solution)
  prove is_possible(drill, night.clues, work, cited)
  prove any story in inquiry.stories { story.drill == drill }

  Hint { reason: :follows_from(cited), spots: step.spots.map(at => inquiry.spots[at]) }
}

pub fn Hint.apply(self, night: Puzzle, edit work: Sheet) {
  // The porter never writes a wrong mark.
  spec answer = night.clues.hotel.drill(night.solution)
  claim every spot, mark in work.marks {
    (old work).marks.get(spot) == mark or (@spots.has(spot) and mark == spot.truth(answer))
  }

  // Rubbing out mistakes clears those spots, and no others.
  claim if @reason == :mistake {
    every spot: Spot {
      if @spots.has(spot) {
        not work.marks.has(spot)
      } else {
        work.marks.get(spot) == (old work).marks.get(spot)
      }
    }
  }

  // "Show me" answers each of its spots, and loses no mark that was right.
  claim if @reason is :follows_from(_) {
    every spot: Spot {
      if spot.truth(answer) returns mark
          and (@spots.has(spot) or (old work).marks.get(spot) == mark) {
        work.marks.get(spot) == mark
      }
    }
  }

  claim if @reason == :wrong_note { identical(work, old work) }

  if @reason == :wrong_note { return }
  drill = night.clues.hotel.drill(night.solution)
  for at, spot in @spots {
    invariant if @reason != :mistake {
      every other: Spot {
        if other.truth(drill) returns mark
            and (@spots[..at].has(other) or (old work).marks.get(other) == mark) {
          work.marks.get(other) == mark
        }
      }
    }

    // Writing a guest in their true place can't take them from another true one.
    prove every other: Spot {
      if other != spot
          and other.shares_row(spot)
          and other.truth(drill) returns mark
          and spot.truth(drill) returns written {
        mark == :nobody or mark != written
      }
    }

    if @reason == :mistake { work.rub_out(spot) } else { work.put(spot, spot.truth(drill)) }
  }
}

pub fn Hint.rub_out_notes(self, night: Puzzle, work: Sheet, edit noted: Notes) {
  // The player never loses a "maybe", a true "not" or a hidden note, and gains no note.
  spec answer = night.clues.hotel.drill(night.solution)
  claim every topic, note in (old noted).written {
    if note == :maybe
        or not @spots.has(topic.0)
        or notes.is_hidden(work, topic.0, topic.1)
        or topic.1 != topic.0.truth(answer) {
      noted.written.get(topic) == note
    } else {
      not noted.written.has(topic)
    }
  }

  claim every topic, _ in noted.written { (old noted).written.has(topic) }

  drill = night.clues.hotel.drill(night.solution)
  before = copy noted
  noted.written.retain(
    (topic, _) => not (@spots.has(topic.0) and is_wrong(before, topic, work, drill))
  )
}

pub fn Hint.words(self) -> Text {
  is_one = @spots.size == 1
  places = if is_one { "the glowing spot" } else { "the {@spots.size} glowing spots" }
  match @reason {
    :mistake => "The porter coughs: {places} can't be right."
    :wrong_note =>
      "The porter coughs: a note on {if is_one { "" } else { "each of " }}{places} can't be right."
    :follows_from([]) => "The list, the signs and any marks of yours are enough to settle {places}."
    :follows_from([one]) => "Try {one.speaker.title}'s highlighted statement. It settles {places}."
    :follows_from(pair) =>
      "Put together the highlighted statements from {speakers(pair)}. They settle {places}."
  }
}

// What's glowing and highlighted, for someone who can't see that.
pub fn Hint.subjects(self, clues: Clues) -> Text {
  titles = spots.all(clues).filter(spot => @spots.has(spot)).map(spot => spot.title(clues))
  var words = "The porter means {titles.join(", ")}."
  for said in clues.statements {
    if @cites(said) {
      words.add(" {said.speaker.title}: {said.words(clues.hotel)}")
    }
  }

  words
}

pub fn Hint.cites(self, statement: Statement) -> Bool {
  @reason is :follows_from(used) and used.has(statement)
}

fn speakers(said: [Statement]) -> Text {
  Guest.all
    .filter(guest => said.any(it => it.speaker == guest))
    .map(guest => guest.title)
    .join(" and ")
}
