// The puzzle that's open, and the player's work on it.
import router
import extra/undo
import ../rules/setter
import ../rules/sheet { Sheet }
import ../rules/venues { Night, NightNumber, Venue }
import ../scene/layout { Layout }

pub var night = night_in_address() else Night { venue: :slippers, number: 1 }
pub var sheet = Sheet()
pub var history = undo.History<Sheet>.new()

pub live puzzle = setter.set(@night.venue, @night.number)
pub live clues = @puzzle.clues
pub live scene = Layout(@clues)
pub live frame = @scene.frame()
pub live plan = @sheet.plan(@clues)
pub live homeless = @clues.guests.count(guest => not @plan.has(guest))

fn night_in_address() -> Night? {
  venue = try Venue.from_name(try router.query("hotel"))
  number = try (try router.query("night")).to_int()
  Night { venue, number: try NightNumber.of(number) }
}

pub fn change(make_change: fn(edit Sheet)) { @history.change(edit @sheet, make_change) }
pub fn clear() { change(it => it = Sheet()) }
pub fn undo_change() { @history.undo(edit @sheet) }
pub fn redo_change() { @history.redo(edit @sheet) }
