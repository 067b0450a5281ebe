// The puzzle that's open, and the player's work on it.
import router
import extra/undo
import ../rules/notes { Notes }
import ../rules/puzzle { houses_everyone }
import ../rules/setter
import ../rules/sheet { Sheet }
import ../rules/venues { Night, NightNumber, Venue }
import ../scene/layout { Layout }
import ./reopening
import ./saving
import ./stored

pub var night = night_on_arrival()
var opened_at = Clock.monotonic()

pub live puzzle = setter.set(@night.venue, @night.number)
pub live clues = @puzzle.clues
pub live scene = Layout(@clues)
pub live frame = @scene.frame()

// One step of the history: the marks and notes as it left them, and any ticks that it rubbed out.
// Ticking isn't itself a step, so Undo and Redo leave all other ticks alone.
pub data Step { sheet: Sheet, notes: Notes, unticked: List<Int> = [] }

var last_step = as_saved()
pub var history = undo.History<Step>.new()

pub live sheet = @last_step.sheet
pub live notes = @last_step.notes
pub live ticks = saving.current.ticks_for(@night)

pub live plan = @sheet.plan(@clues)
pub live homeless = @clues.guests.count(guest => not @plan.has(guest))

// However the marks got there, the alarm is offered just when the clerk has a verdict to give.
tested claim (@homeless == 0) == houses_everyone(@plan, @clues.guests)
tested claim every spot, mark in @sheet.marks { spot.accepts(@clues, mark) }
tested claim every topic, _ in @notes.written { topic.0.accepts(@clues, topic.1) }

fn night_on_arrival() -> Night {
  venue = venue_in_address() else return reopening.latest()
  night_in_address() else reopening.night_at(venue)
}

fn venue_in_address() -> Venue? { Venue.from_name(try router.query("hotel")) }

pub fn night_in_address() -> Night? {
  venue = try venue_in_address()
  number = try (try router.query("night")).to_int()
  Night { venue, number: try NightNumber.of(number) }
}

// Where a history begins.
fn as_saved() -> Step {
  Step {
    sheet: saving.current.sheet_for(@night, @clues),
    notes: saving.current.notes_for(@night, @clues),
  }
}

pub fn open(wanted: Night) {
  @night = wanted
  @opened_at = Clock.monotonic()
  @last_step = as_saved()
  @history.clear()
}

pub fn change_marks(make_change: fn(edit Sheet)) { take_step(it => make_change(edit it.sheet)) }

pub fn change_notes(make_change: fn(edit Notes)) { take_step(it => make_change(edit it.notes)) }

pub fn set_tick(statement: Int, is_wanted: Bool) { saving.save_tick(@night, statement, is_wanted) }

pub fn clear() {
  take_step(it => {
    it.sheet = Sheet()
    it.notes = Notes {}
  }, unticked: copy @ticks)
}

fn take_step(make_change: fn(edit Step), unticked: [Int] = []) {
  before = copy @last_step
  make_change(edit @last_step)
  if @last_step == before and unticked.is_empty() { return }
  @last_step.unticked = unticked
  @history.record(before)
  save_marks_and_notes(before)
  for statement in unticked { set_tick(statement, false) }
}

pub fn undo_change() {
  undone = copy @last_step
  if not @history.undo(edit @last_step) { return }
  save_marks_and_notes(undone)
  for statement in undone.unticked { set_tick(statement, true) }
}

pub fn redo_change() {
  before = copy @last_step
  if not @history.redo(edit @last_step) { return }
  save_marks_and_notes(before)
  for statement in @last_step.unticked { set_tick(statement, false) }
}

fn save_marks_and_notes(before: Step) {
  saving.save_marks(@night, @clues, before.sheet, @sheet)
  saving.save_notes(@night, @clues, before.notes, @notes)
}

task remember_night {
  restart on @night

  reopening.save_visit(@night)
  saving.catch_up_if_busy_since(@opened_at)
}

// The history is dropped, or Undo would erase the other tab's work.
task follow_other_tabs {
  restart on stored.outside_changes

  theirs = as_saved()
  if theirs.sheet != @sheet or theirs.notes != @notes {
    @last_step = theirs
    @history.clear()
  }
}
