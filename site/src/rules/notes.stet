// The player's "maybe"s and "not"s. They're kept apart from the sheet, so nothing that writes a
// mark can touch a note, and nothing that reads the marks can see one.
import json { Json }
import ./guests { Guest }
import ./sheet { Sheet }
import ./spots { Mark, Spot }

pub table Note | word: Str {
  maybe        | "maybe"
  denied       | "not"
}

pub Note is Json

// A spot, and who a note there is about.
pub type Topic = (Spot, Mark)

pub data Notes { written: Map<Topic, Note> = Map() }

pub fn Notes.get(self, spot: Spot, about: Mark) -> Note? { @written.get((spot, about)) }

// A mark hides its spot's notes, and a guest's mark hides the notes on them all along that row.
pub spec fn is_hidden(sheet: Sheet, spot: Spot, about: Mark) -> Bool {
  any marked, mark in sheet.marks {
    marked == spot or (mark == about and mark != :nobody and marked.shares_row(spot))
  }
}

// The spot whose mark would hide such a note.
pub fn hidden_by(sheet: Sheet, spot: Spot, about: Mark) -> Spot? {
  claim (result is not none) == is_hidden(sheet, spot, about)

  if sheet.marks.has(spot) { return spot }
  if about is :guest(guest) { sheet.find(guest, spot) } else { none }
}

pub fn Notes.shown(self, sheet: Sheet, spot: Spot, about: Mark) -> Note? {
  note = try @get(spot, about)
  if hidden_by(sheet, spot, about) is none { note } else { none }
}

// The maybes and then the nots, each alphabetically with nobody last.
pub fn Notes.shown_at(self, sheet: Sheet, spot: Spot) -> List<(Mark, Note)> {
  claim every about: Mark {
    every note: Note {
      result.has((about, note)) == (@get(spot, about) == note and not is_hidden(sheet, spot, about))
    }
  }

  subjects = Guest.all.map(guest => Mark.guest(guest)) + [Mark.nobody]
  found = subjects.filter_map(about => @shown(sheet, spot, about).map(note => (about, note)))
  found.sorted_by(((_, note)) => Int(note))
}

// Goes from none to "maybe", to "not", and back to none. A hidden note stays as it is.
pub fn Notes.step(edit self, sheet: Sheet, spot: Spot, about: Mark) {
  spec was = (old self).get(spot, about)
  claim if is_hidden(sheet, spot, about) {
    identical(self, old self)
  } else {
    (@get(spot, about) == :maybe) == (was is none)
      and (@get(spot, about) == :denied) == (was == :maybe)
  }

  claim every other: Topic {
    other == (spot, about) or @written.get(other) == (old @written).get(other)
  }

  if hidden_by(sheet, spot, about) is not none { return }
  match @get(spot, about) {
    none => @written[(spot, about)] = :maybe
    some(:maybe) => @written[(spot, about)] = :denied
    some(:denied) => @written.retain((topic, _) => topic != (spot, about))
  }
}

// Clears the notes that a spot shows, and keeps those that are hidden there.
pub fn Notes.clear_shown(edit self, sheet: Sheet, spot: Spot) {
  claim every topic: Topic {
    if topic.0 == spot and not is_hidden(sheet, spot, topic.1) {
      not @written.has(topic)
    } else {
      @written.get(topic) == (old @written).get(topic)
    }
  }

  @written.retain((topic, _) => topic.0 != spot or hidden_by(sheet, spot, topic.1) is not none)
}

// Makes the change that turned `before` into `after`, among notes that may have other work in them.
pub fn Notes.repeat_change(edit self, before: Notes, after: Notes) {
  claim every topic: Topic {
    if before.written.get(topic) == after.written.get(topic) {
      @written.get(topic) == (old @written).get(topic)
    } else {
      @written.get(topic) == after.written.get(topic)
    }
  }

  @written.retain((topic, _) => after.written.has(topic) or not before.written.has(topic))
  for topic, note in after.written {
    if before.written.get(topic) != note { @written[topic] = note }
  }
}
