// The puzzle that's open, and the player's work on it.
import router
import extra/undo
import ../rules/puzzle { houses_everyone }
import ../rules/setter
import ../rules/sheet { Sheet }
import ../rules/venues { Night, NightNumber, Venue }
import ../scene/layout { Layout }
import ./register

pub var night = night_in_address() else register.latest()

pub live puzzle = setter.set(@night.venue, @night.number)
pub live clues = @puzzle.clues
pub live scene = Layout(@clues)
pub live frame = @scene.frame()

pub var sheet = register.sheet_for(@night, @clues)
pub var history = undo.History<Sheet>.new()

pub live plan = @sheet.plan(@clues)
pub live homeless = @clues.guests.count(guest => not @plan.has(guest))

// However the marks got there, the alarm is offered just when the clerk has a verdict to give.
tested claim (@homeless == 0) == houses_everyone(@plan, @clues.guests)
tested claim every spot, mark in @sheet.marks { spot.accepts(@clues, mark) }

pub fn night_in_address() -> Night? {
  venue = try Venue.from_name(try router.query("hotel"))
  number = try (try router.query("night")).to_int()
  Night { venue, number: try NightNumber.of(number) }
}

pub fn open(wanted: Night) {
  @night = wanted
  @sheet = register.sheet_for(@night, @clues)
  @history.clear()
}

pub fn change(make_change: fn(edit Sheet)) {
  before = copy @sheet
  @history.change(edit @sheet, make_change)
  save_since(before)
}

pub fn clear() { change(it => it = Sheet()) }

pub fn undo_change() {
  before = copy @sheet
  if @history.undo(edit @sheet) { save_since(before) }
}

pub fn redo_change() {
  before = copy @sheet
  if @history.redo(edit @sheet) { save_since(before) }
}

fn save_since(before: Sheet) { register.save_change(@night, @clues, before, @sheet) }

task remember_night {
  restart on @night

  register.save_visit(@night)
}

// The history is dropped, or Undo would erase the other tab's work.
task follow_other_tabs {
  restart on register.outside_changes

  theirs = register.sheet_for(@night, @clues)
  if theirs != @sheet {
    @sheet = theirs
    @history.clear()
  }
}
