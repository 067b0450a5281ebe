// The puzzle that's open, and the player's work on it.
import router
import extra/undo
import ../rules/notes { Notes }
import ../rules/puzzle { houses_everyone }
import ../rules/setter
import ../rules/sheet { Sheet }
import ../rules/venues { Night, NightNumber, Venue }
import ../scene/layout { Layout }
import ./reopening
import ./saving
import ./stored

pub var night = night_on_arrival()
var opened_at = Clock.monotonic()

pub live puzzle = setter.set(@night.venue, @night.number)
pub live clues = @puzzle.clues
pub live scene = Layout(@clues)
pub live frame = @scene.frame()

// What Undo and Redo step through. Ticking isn't a step, so the only ticks here are those that each
// `clear` has taken, added at the end.
pub data Work { sheet: Sheet, notes: Notes, cleared_ticks: List<Int> = [] }

var work = saved_work()
pub var history = undo.History<Work>.new()

pub live sheet = @work.sheet
pub live notes = @work.notes
pub live ticks = saving.current.ticks_for(@night)

pub live plan = @sheet.plan(@clues)
pub live homeless = @clues.guests.count(guest => not @plan.has(guest))

// However the marks got there, the alarm is offered just when the clerk has a verdict to give.
tested claim (@homeless == 0) == houses_everyone(@plan, @clues.guests)
tested claim every spot, mark in @sheet.marks { spot.accepts(@clues, mark) }
tested claim every topic, _ in @notes.written { topic.0.accepts(@clues, topic.1) }

fn night_on_arrival() -> Night {
  venue = venue_in_address() else return reopening.latest()
  night_in_address() else reopening.night_at(venue)
}

fn venue_in_address() -> Venue? { Venue.from_name(try router.query("hotel")) }

pub fn night_in_address() -> Night? {
  venue = try venue_in_address()
  number = try (try router.query("night")).to_int()
  Night { venue, number: try NightNumber.of(number) }
}

fn saved_work() -> Work {
  Work {
    sheet: saving.current.sheet_for(@night, @clues),
    notes: saving.current.notes_for(@night, @clues),
  }
}

pub fn open(wanted: Night) {
  @night = wanted
  @opened_at = Clock.monotonic()
  @work = saved_work()
  @history.clear()
}

pub fn change_marks(make_change: fn(edit Sheet)) { take_step(it => make_change(edit it.sheet)) }

pub fn change_notes(make_change: fn(edit Notes)) { take_step(it => make_change(edit it.notes)) }

pub fn clear() {
  ticked = copy @ticks
  take_step(it => {
    it.sheet = Sheet()
    it.notes = Notes {}
    it.cleared_ticks.extend(ticked)
  })
}

fn take_step(step: fn(edit Work)) {
  before = copy @work
  @history.change(edit @work, step)
  save_since(before)
}

pub fn undo_change() {
  before = copy @work
  if @history.undo(edit @work) { save_since(before) }
}

pub fn redo_change() {
  before = copy @work
  if @history.redo(edit @work) { save_since(before) }
}

fn save_since(before: Work) {
  saving.save_marks(@night, @clues, before.sheet, @sheet)
  saving.save_notes(@night, @clues, before.notes, @notes)
  in_both = min(before.cleared_ticks.size, @work.cleared_ticks.size)
  for statement in before.cleared_ticks[in_both..] { saving.save_tick(@night, statement, true) }
  for statement in @work.cleared_ticks[in_both..] { saving.save_tick(@night, statement, false) }
}

task remember_night {
  restart on @night

  reopening.save_visit(@night)
  saving.catch_up_if_busy_since(@opened_at)
}

// The history is dropped, or Undo would erase the other tab's work.
task follow_other_tabs {
  restart on stored.outside_changes

  theirs = saved_work()
  if theirs.sheet != @sheet or theirs.notes != @notes {
    @work = theirs
    @history.clear()
  }
}
