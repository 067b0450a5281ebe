// What the browser keeps between visits.
import json { Json }
import storage
import ../rules/puzzle { Clues }
import ../rules/sheet { Sheet }
import ../rules/spots { Mark, Spot }
import ../rules/venues { Night, NightNumber, Venue }

data Register {
  latest: Night = Night { venue: :slippers, number: 1 },
  solved: List<Night> = [],
  sheets: Map<Night, Map<Spot, Mark>> = Map(),
  // The statements that are ticked off, by their places in the night's list of them.
  ticks: Map<Night, List<Int>> = Map(),
}

Register is Json

// This counts the times that another tab has saved.
pub var outside_changes = 0

live saved = storage.slot("roll-call", Register {}, on.outside_change: @outside_changes += 1)

pub fn latest() -> Night { @saved.value.latest }
pub fn is_solved(night: Night) -> Bool { @saved.value.solved.has(night) }
pub fn solved_at(venue: Venue) -> Int { @saved.value.solved.count(night => night.venue == venue) }

pub fn first_unsolved(venue: Venue, from: NightNumber = 1) -> Night {
  var night = Night { venue, number: from }
  while is_solved(night) { night = night.following() }
  night
}

pub fn unsolved_after(night: Night) -> Night {
  first_unsolved(night.venue, from: night.following().number)
}

pub fn sheet_for(night: Night, clues: Clues) -> Sheet { @saved.value.sheet(night, clues) }

// Saved marks may have been edited by hand, so any that don't belong in this puzzle are left out.
fn Register.sheet(self, night: Night, clues: Clues) -> Sheet {
  var work = Sheet()
  marks = @sheets.get(night) else return work
  known_spots = spots.all(clues)
  for spot, mark in marks {
    if mark is :guest(guest) and not clues.guests.has(guest) { continue }
    if known_spots.has(spot) and spot.accepts(clues, mark) { work.put(spot, mark) }
  }

  work
}

// A tab that was asleep may have missed another's saves, so it saves only what it has changed.
pub fn save_change(night: Night, clues: Clues, before: Sheet, after: Sheet) {
  @saved.change(it => {
    var newest = it.sheet(night, clues)
    newest.repeat_change(before, after)
    it.sheets[night] = newest.marks
  })
}

pub fn is_ticked(night: Night, statement: Int) -> Bool {
  @saved.value.ticks.get(night) is some(ticked) and ticked.has(statement)
}

pub fn save_tick(night: Night, statement: Int, is_wanted: Bool) {
  @saved.change(it => {
    edit ticked = it.ticks.get_or_insert(night, [])
    ticked.retain(other => other != statement)
    if is_wanted { ticked.push(statement) }
  })
}

pub fn save_visit(night: Night) { @saved.change(it => it.latest = night) }

pub fn save_solved(night: Night) {
  @saved.change(it => if not it.solved.has(night) { it.solved.push(night) })
}
