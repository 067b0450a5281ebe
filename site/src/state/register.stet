// What the browser keeps between visits.
import json { Json }
import ../rules/notes { Note, Notes, Topic }
import ../rules/puzzle { Clues }
import ../rules/sheet { Sheet }
import ../rules/spots { Mark, Spot }
import ../rules/venues { Night, Venue }
import ./stored

pub data Register {
  // The night that was opened last, by a version that kept that here.
  latest: Night = Night { venue: :slippers, number: 1 },
  solved: List<Night> = [],
  sheets: Map<Night, Map<Spot, Mark>> = Map(),
  notes: Map<Night, Map<Topic, Note>> = Map(),
  // The statements that are ticked off, by their places in the night's list of them.
  ticks: Map<Night, List<Int>> = Map(),
  // Nights in the order that their marks, notes or ticks were last changed. Older saves lack it.
  changed: List<Night> = [],
  // The text that this was rescued from, if some of it couldn't be read.
  damaged_text: Text? = none,
}

pub Register is Json { skip damaged_text }

pub fn Register.is_solved(self, night: Night) -> Bool { @solved.has(night) }

pub fn Register.solved_at(self, venue: Venue) -> Int {
  @solved.count(night => night.venue == venue)
}

pub fn Register.is_begun(self, night: Night) -> Bool {
  has_marks = @sheets.get(night) is some(marks) and not marks.is_empty()
  has_notes = @notes.get(night) is some(written) and not written.is_empty()
  has_ticks = @ticks.get(night) is some(ticked) and not ticked.is_empty()
  (has_marks or has_notes or has_ticks) and not @solved.has(night)
}

fn Register.note_change(edit self, night: Night) {
  @changed.retain(other => other != night)
  @changed.push(night)
}

pub fn sheet_for(night: Night, clues: Clues) -> Sheet { @current.sheet(night, clues) }

// Saved marks may have been edited by hand, so any that don't belong in this puzzle are left out.
fn Register.sheet(self, night: Night, clues: Clues) -> Sheet {
  var work = Sheet()
  marks = @sheets.get(night) else return work
  known_spots = spots.all(clues)
  for spot, mark in marks {
    if belongs(clues, known_spots, spot, mark) { work.put(spot, mark) }
  }

  work
}

fn belongs(clues: Clues, known_spots: [Spot], spot: Spot, mark: Mark) -> Bool {
  known_spots.has(spot) and spot.accepts(clues, mark)
}

pub fn notes_for(night: Night, clues: Clues) -> Notes { @current.notes_on(night, clues) }

fn Register.notes_on(self, night: Night, clues: Clues) -> Notes {
  var written = @notes.get(night) else return Notes {}
  known_spots = spots.all(clues)
  written.retain((topic, _) => belongs(clues, known_spots, topic.0, topic.1))
  Notes { written }
}

pub fn ticks_for(night: Night) -> List<Int> { @current.ticks.get(night) else [] }

// A tab that was asleep may have missed another's saves, so it saves only what it has changed.
type Change =
  | marks(clues: Clues, before: Sheet, after: Sheet)
  | notes(clues: Clues, before: Notes, after: Notes)
  | tick(statement: Int, is_wanted: Bool)
  | stamp

fn Register.apply(edit self, night: Night, change: Change) {
  match change {
    :marks(clues, before, after) => {
      var newest = @sheet(night, clues)
      newest.repeat_change(before, after)
      @sheets[night] = newest.marks
    }
    :notes(clues, before, after) => {
      var newest = @notes_on(night, clues)
      newest.repeat_change(before, after)
      @notes[night] = newest.written
    }
    :tick(statement, is_wanted) => {
      edit ticked = @ticks.get_or_insert(night, [])
      ticked.retain(other => other != statement)
      if is_wanted { ticked.push(statement) }
    }
    :stamp => if not @solved.has(night) { @solved.push(night) }
  }

  if change is not :stamp { @note_change(night) }
}

pub fn save_change(night: Night, clues: Clues, before: Sheet, after: Sheet) {
  if before != after { save(night, :marks(clues, before, after)) }
}

pub fn save_notes(night: Night, clues: Clues, before: Notes, after: Notes) {
  if before != after { save(night, :notes(clues, before, after)) }
}

pub fn save_tick(night: Night, statement: Int, is_wanted: Bool) {
  save(night, :tick(statement, is_wanted))
}

pub fn save_solved(night: Night) { save(night, :stamp) }

// Changes that show already, and are saved once this tab has caught up with the others.
var held_back: List<(Night, Change)> = []

pub live current = {
  var whole = copy stored.value
  for (night, change) in @held_back { whole.apply(night, change) }
  whole
}

fn save(night: Night, change: Change) {
  @held_back.push((night, change))
  if not catch_up.running { save_held_back() }
}

fn save_held_back() {
  changes = replace(edit @held_back, [])
  if changes.is_empty() { return }
  stored.change(it => for (night, change) in changes { it.apply(night, change) })
}

// A busy tab goes on reading the save as it was, and a write from there would undo what other tabs
// have done since. Nobody can switch tabs and make a move in a quarter of a second.
pub fn note_busy_since(start: MonotonicTime) {
  if Clock.monotonic() - start > 250ms { catch_up() }
}

// The news comes in when the page is idle. One sleep might all be spent on drawing, so this waits
// for several in a row that bring none.
action catch_up() {
  restart if running

  var quiet_spells = 0
  while quiet_spells < 5 {
    heard = stored.outside_changes
    await sleep(40ms)
    quiet_spells = if stored.outside_changes == heard { quiet_spells + 1 } else { 0 }
  }

  save_held_back()
}

task save_on_leaving {
  loop {
    await Window.wait_for(["pagehide"])
    save_held_back()
  }
}
