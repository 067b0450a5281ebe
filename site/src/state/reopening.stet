// Which night the page, or a hotel, opens at when no night is named.
import storage
import ../rules/venues { Night, NightNumber, Venue }
import ./register { Register }
import ./saving
import ./stored

// This is saved just after a puzzle is set, so it's kept apart from the work.
live last_opened = storage.slot("roll-call.latest", stored.value.latest, shows_notice: false)

pub fn latest() -> Night { @last_opened.value }

pub fn save_visit(night: Night) { @last_opened.change(it => it = night) }

pub fn night_at(venue: Venue) -> Night {
  last_begun(saving.current, venue) else first_unsolved(venue)
}

pub fn unsolved_after(night: Night) -> Night {
  first_unsolved(night.venue, from: night.following().number)
}

fn first_unsolved(venue: Venue, from: NightNumber = 1) -> Night {
  var night = Night { venue, number: from }
  while saving.current.is_solved(night) { night = night.following() }
  night
}

fn last_begun(saved: Register, venue: Venue) -> Night? {
  claim if result is some(chosen) { chosen.venue == venue and saved.is_begun(chosen) }

  // A begun night is passed over only for one that was changed later or, if the save can't tell,
  // for one with a lower number.
  claim every night: Night {
    if night.venue == venue and saved.is_begun(night) {
      result is some(chosen)
        and if saved.changed.has(night) {
          every at, it in saved.changed {
            if it == night { saved.changed[at..].has(chosen) }
          }
        } else {
          saved.changed.has(chosen) or chosen.number <= night.number
        }
    }
  }

  if saved.changed.last_where(it => it.venue == venue and saved.is_begun(it)) is some(night) {
    return night
  }

  begun = (saved.sheets.keys() + saved.notes.keys() + saved.ticks.keys()).filter(
    it => it.venue == venue and saved.is_begun(it)
  )
  begun.min_by(it => it.number)
}
