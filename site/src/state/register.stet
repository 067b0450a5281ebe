// What the browser keeps between visits.
import json { Json }
import storage
import widgets/toasts
import ../rules/notes { Note, Notes, Topic }
import ../rules/puzzle { Clues }
import ../rules/sheet { Sheet }
import ../rules/spots { Mark, Spot }
import ../rules/venues { Night, NightNumber, Venue }

const slot_key = "roll-call"

data Register {
  // The night that was opened last, by a version that kept that here.
  latest: Night = Night { venue: :slippers, number: 1 },
  solved: List<Night> = [],
  sheets: Map<Night, Map<Spot, Mark>> = Map(),
  notes: Map<Night, Map<Topic, Note>> = Map(),
  // The statements that are ticked off, by their places in the night's list of them.
  ticks: Map<Night, List<Int>> = Map(),
  // Nights in the order that their marks, notes or ticks were last changed. Older saves lack it.
  changed: List<Night> = [],
  // The text that this was rescued from, if some of it couldn't be read.
  damaged_text: Text? = none,
}

Register is Json { skip damaged_text }

// Reads all that can be read, so that a bad entry costs only itself.
fn rescue(text: Str) -> Register? {
  if json.try_decode<Register>(text) is some(whole) { return whole }
  afresh = Register { damaged_text: text }
  lenient = json.Options { allow_duplicates: true, keep_deeper_raw: true }
  parts = json.parse_with(text, lenient) catch _ { return afresh }
  Register {
    ..afresh,
    latest: json.try_decode<Night>(parts.at("latest").json()) else afresh.latest,
    solved: readable<Night>(parts.at("solved")),
    sheets: Map.of(readable<(Night, Map<Spot, Mark>)>(parts.at("sheets")), entry => entry),
    notes: Map.of(readable<(Night, Map<Topic, Note>)>(parts.at("notes")), entry => entry),
    ticks: Map.of(readable<(Night, List<Int>)>(parts.at("ticks")), entry => entry),
    changed: readable<Night>(parts.at("changed")),
  }
}

fn readable<T: Json + Owned>(entries: json.Node) -> List<T> {
  var found = List<T>()
  for entry in entries.as_list() else json.no_items {
    if json.try_decode<T>(entry.json()) is some(value) { found.push(value) }
  }

  found
}

// A slot writes only when its value changes, so a player who changed nothing would be told of the
// damage again on their next visit. Returns whether there was damage, and it has been written over.
fn save_what_was_rescued() -> Bool {
  text = Storage.get(:local, slot_key) else return false
  rescued = rescue(text) else return false
  if rescued.damaged_text is none { return false }
  is_saved = Storage.set_if_unchanged(:local, slot_key, text, json.encode(rescued))

  // This comes second, since that may have made room for the copy.
  set_aside(text)
  is_saved
}

// A tab hears of no other's saves while it's setting a puzzle, so whatever it wrote straight
// afterward could undo their work. This comes before the first is set, which a task wouldn't.
var was_mended_on_arrival = save_what_was_rescued()

// This counts the times that another tab has saved.
pub var outside_changes = 0

live saved = storage.slot(
  slot_key,
  Register {},
  from_text: rescue,
  shows_notice: false,
  on.outside_change: @outside_changes += 1,
)

// A save that works includes the changes of any that failed before it.
pub live has_unsaved_work = @saved.has_failed

// This is saved just after a puzzle is set, so it's kept apart from the work.
live last_opened = storage.slot("roll-call.latest", @saved.value.latest, shows_notice: false)

fn set_aside(text: Str) { _ = Storage.set(:local, "{slot_key}.unread", text) }

// If the storage is full, this tries again once a save has worked.
task keep_damaged_text {
  restart on @saved.value.damaged_text, @saved.has_failed

  if @saved.value.damaged_text is some(text) { set_aside(text) }
}

fn show_damage_notice() {
  toasts.show("Some of your saved work couldn't be read.", kind: :warning, duration: 0s)
}

task report_damage {
  run while @saved.value.damaged_text is not none

  show_damage_notice()
}

task report_mended_damage {
  if @was_mended_on_arrival { show_damage_notice() }
}

pub fn latest() -> Night { @last_opened.value }
pub fn is_solved(night: Night) -> Bool { @current.solved.has(night) }
pub fn solved_at(venue: Venue) -> Int { @current.solved.count(night => night.venue == venue) }

fn first_unsolved(venue: Venue, from: NightNumber = 1) -> Night {
  var night = Night { venue, number: from }
  while is_solved(night) { night = night.following() }
  night
}

pub fn unsolved_after(night: Night) -> Night {
  first_unsolved(night.venue, from: night.following().number)
}

pub fn is_begun(night: Night) -> Bool { @current.is_begun(night) }

// Where a hotel reopens.
pub fn night_to_resume(venue: Venue) -> Night {
  @current.last_begun(venue) else first_unsolved(venue)
}

fn Register.is_begun(self, night: Night) -> Bool {
  has_marks = @sheets.get(night) is some(marks) and not marks.is_empty()
  has_notes = @notes.get(night) is some(written) and not written.is_empty()
  has_ticks = @ticks.get(night) is some(ticked) and not ticked.is_empty()
  (has_marks or has_notes or has_ticks) and not @solved.has(night)
}

fn Register.last_begun(self, venue: Venue) -> Night? {
  claim if result is some(chosen) { chosen.venue == venue and @is_begun(chosen) }

  // A begun night is passed over only for one that was changed later or, if the save can't tell,
  // for one with a lower number.
  claim every night: Night {
    if night.venue == venue and @is_begun(night) {
      result is some(chosen)
        and if @changed.has(night) {
          every at, it in @changed {
            if it == night { @changed[at..].has(chosen) }
          }
        } else {
          @changed.has(chosen) or chosen.number <= night.number
        }
    }
  }

  if @changed.last_where(it => it.venue == venue and @is_begun(it)) is some(night) { return night }
  begun = (@sheets.keys() + @notes.keys() + @ticks.keys()).filter(
    it => it.venue == venue and @is_begun(it)
  )
  begun.min_by(it => it.number)
}

fn Register.note_change(edit self, night: Night) {
  @changed.retain(other => other != night)
  @changed.push(night)
}

pub fn sheet_for(night: Night, clues: Clues) -> Sheet { @current.sheet(night, clues) }

// Saved marks may have been edited by hand, so any that don't belong in this puzzle are left out.
fn Register.sheet(self, night: Night, clues: Clues) -> Sheet {
  var work = Sheet()
  marks = @sheets.get(night) else return work
  known_spots = spots.all(clues)
  for spot, mark in marks {
    if belongs(clues, known_spots, spot, mark) { work.put(spot, mark) }
  }

  work
}

fn belongs(clues: Clues, known_spots: [Spot], spot: Spot, mark: Mark) -> Bool {
  known_spots.has(spot) and spot.accepts(clues, mark)
}

pub fn notes_for(night: Night, clues: Clues) -> Notes { @current.notes_on(night, clues) }

fn Register.notes_on(self, night: Night, clues: Clues) -> Notes {
  var written = @notes.get(night) else return Notes {}
  known_spots = spots.all(clues)
  written.retain((topic, _) => belongs(clues, known_spots, topic.0, topic.1))
  Notes { written }
}

pub fn ticks_for(night: Night) -> List<Int> { @current.ticks.get(night) else [] }

// A tab that was asleep may have missed another's saves, so it saves only what it has changed.
type Change =
  | marks(clues: Clues, before: Sheet, after: Sheet)
  | notes(clues: Clues, before: Notes, after: Notes)
  | tick(statement: Int, is_wanted: Bool)
  | stamp

fn Register.apply(edit self, night: Night, change: Change) {
  match change {
    :marks(clues, before, after) => {
      var newest = @sheet(night, clues)
      newest.repeat_change(before, after)
      @sheets[night] = newest.marks
    }
    :notes(clues, before, after) => {
      var newest = @notes_on(night, clues)
      newest.repeat_change(before, after)
      @notes[night] = newest.written
    }
    :tick(statement, is_wanted) => {
      edit ticked = @ticks.get_or_insert(night, [])
      ticked.retain(other => other != statement)
      if is_wanted { ticked.push(statement) }
    }
    :stamp => if not @solved.has(night) { @solved.push(night) }
  }

  if change is not :stamp { @note_change(night) }
}

pub fn save_change(night: Night, clues: Clues, before: Sheet, after: Sheet) {
  if before != after { save(night, :marks(clues, before, after)) }
}

pub fn save_notes(night: Night, clues: Clues, before: Notes, after: Notes) {
  if before != after { save(night, :notes(clues, before, after)) }
}

pub fn save_tick(night: Night, statement: Int, is_wanted: Bool) {
  save(night, :tick(statement, is_wanted))
}

pub fn save_solved(night: Night) { save(night, :stamp) }

pub fn save_visit(night: Night) { @last_opened.change(it => it = night) }

// Changes that show already, and are saved once this tab has caught up with the others.
var held_back: List<(Night, Change)> = []

live current = {
  var whole = copy @saved.value
  for (night, change) in @held_back { whole.apply(night, change) }
  whole
}

fn save(night: Night, change: Change) {
  @held_back.push((night, change))
  if not catch_up.running { save_held_back() }
}

fn save_held_back() {
  changes = replace(edit @held_back, [])
  if changes.is_empty() { return }
  @saved.change(it => for (night, change) in changes { it.apply(night, change) })
}

// A busy tab goes on reading the save as it was, and a write from there would undo what other tabs
// have done since. Nobody can switch tabs and make a move in a quarter of a second.
pub fn note_busy_since(start: MonotonicTime) {
  if Clock.monotonic() - start > 250ms { catch_up() }
}

// The news comes in when the page is idle. One sleep might all be spent on drawing, so this waits
// for several in a row that bring none.
action catch_up() {
  restart if running

  var quiet_spells = 0
  while quiet_spells < 5 {
    heard = @outside_changes
    await sleep(40ms)
    quiet_spells = if @outside_changes == heard { quiet_spells + 1 } else { 0 }
  }

  save_held_back()
}

task save_on_leaving {
  loop {
    await Window.wait_for(["pagehide"])
    save_held_back()
  }
}
