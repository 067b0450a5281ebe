// The layout of a save, what it holds for a night, and the changes that can be made to it.
// `saving.current` is the register that the page shows.
import json { Json }
import ../rules/notes { Note, Notes, Topic }
import ../rules/puzzle { Clues }
import ../rules/sheet { Sheet }
import ../rules/spots { Mark, Spot }
import ../rules/venues { Night, Venue }

pub data Register {
  // The night that was opened last, by a version that kept that here.
  latest: Night = Night { venue: :slippers, number: 1 },
  solved: List<Night> = [],
  sheets: Map<Night, Map<Spot, Mark>> = Map(),
  notes: Map<Night, Map<Topic, Note>> = Map(),
  // The statements that are ticked off, by their places in the night's list of them.
  ticks: Map<Night, List<Int>> = Map(),
  // Nights in the order that their marks, notes or ticks were last changed. Older saves lack it.
  changed: List<Night> = [],
  // The text that this was rescued from, if some of it couldn't be read.
  damaged_text: Text? = none,
}

pub Register is Json { skip damaged_text }

pub fn Register.is_solved(self, night: Night) -> Bool { @solved.has(night) }

pub fn Register.solved_at(self, venue: Venue) -> Int {
  @solved.count(night => night.venue == venue)
}

pub fn Register.is_begun(self, night: Night) -> Bool {
  has_marks = @sheets.get(night) is some(marks) and not marks.is_empty()
  has_notes = @notes.get(night) is some(written) and not written.is_empty()
  has_ticks = @ticks.get(night) is some(ticked) and not ticked.is_empty()
  (has_marks or has_notes or has_ticks) and not @solved.has(night)
}

// Saved marks may have been edited by hand, so any that don't belong in this puzzle are left out.
pub fn Register.sheet_for(self, night: Night, clues: Clues) -> Sheet {
  var sheet = Sheet()
  marks = @sheets.get(night) else return sheet
  known_spots = spots.all(clues)
  for spot, mark in marks {
    if belongs(clues, known_spots, spot, mark) { sheet.put(spot, mark) }
  }

  sheet
}

pub fn Register.notes_for(self, night: Night, clues: Clues) -> Notes {
  var written = @notes.get(night) else return Notes {}
  known_spots = spots.all(clues)
  written.retain((topic, _) => belongs(clues, known_spots, topic.0, topic.1))
  Notes { written }
}

pub fn Register.ticks_for(self, night: Night) -> List<Int> { @ticks.get(night) else [] }

fn belongs(clues: Clues, known_spots: [Spot], spot: Spot, mark: Mark) -> Bool {
  known_spots.has(spot) and spot.accepts(clues, mark)
}

// A tab that was asleep may have missed another's saves, so it saves only what it has changed.
pub type Change =
  | marks(clues: Clues, before: Sheet, after: Sheet)
  | notes(clues: Clues, before: Notes, after: Notes)
  | tick(statement: Int, is_wanted: Bool)
  | stamp

pub fn Register.apply(edit self, night: Night, change: Change) {
  match change {
    :marks(clues, before, after) => {
      var newest = @sheet_for(night, clues)
      newest.repeat_change(before, after)
      @sheets[night] = newest.marks
    }
    :notes(clues, before, after) => {
      var newest = @notes_for(night, clues)
      newest.repeat_change(before, after)
      @notes[night] = newest.written
    }
    :tick(statement, is_wanted) => {
      edit ticked = @ticks.get_or_insert(night, [])
      ticked.retain(other => other != statement)
      if is_wanted { ticked.push(statement) }
    }
    :stamp => if not @solved.has(night) { @solved.push(night) }
  }

  if change is not :stamp {
    @changed.retain(other => other != night)
    @changed.push(night)
  }
}
