// Saves the player's changes, and holds them back while this tab catches up with the others.
import ../rules/notes { Notes }
import ../rules/puzzle { Clues }
import ../rules/sheet { Sheet }
import ../rules/venues { Night }
import ./register { Change }
import ./stored

// Changes that show already, and are stored once this tab has caught up.
var held_back: List<(Night, Change)> = []

// The register that the page shows, which is the stored one with those changes made.
pub live current = {
  var whole = copy stored.value
  for (night, change) in @held_back { whole.apply(night, change) }
  whole
}

pub fn save_marks(night: Night, clues: Clues, before: Sheet, after: Sheet) {
  if before != after { save(night, :marks(clues, before, after)) }
}

pub fn save_notes(night: Night, clues: Clues, before: Notes, after: Notes) {
  if before != after { save(night, :notes(clues, before, after)) }
}

pub fn save_tick(night: Night, statement: Int, is_wanted: Bool) {
  save(night, :tick(statement, is_wanted))
}

pub fn save_stamp(night: Night) { save(night, :stamp) }

fn save(night: Night, change: Change) {
  @held_back.push((night, change))
  if not catch_up.running { save_held_back() }
}

fn save_held_back() {
  changes = replace(edit @held_back, [])
  if changes.is_empty() { return }
  stored.change(it => for (night, change) in changes { it.apply(night, change) })
}

// A busy tab goes on reading the save as it was, and a write from there would undo what other tabs
// have done since. Nobody can switch tabs and make a move in a quarter of a second.
pub fn catch_up_if_busy_since(start: MonotonicTime) {
  if Clock.monotonic() - start > 250ms { catch_up() }
}

// The news comes in when the page is idle. One sleep might all be spent on drawing, so this waits
// for several in a row that bring none.
action catch_up() {
  restart if running

  var quiet_spells = 0
  while quiet_spells < 5 {
    heard = stored.outside_changes
    await sleep(40ms)
    quiet_spells = if stored.outside_changes == heard { quiet_spells + 1 } else { 0 }
  }

  save_held_back()
}

task save_on_leaving {
  loop {
    await Window.wait_for(["pagehide"])
    save_held_back()
  }
}
