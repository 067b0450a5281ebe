test "a note steps from none to maybe, to not, and back" {
  var notes = Notes {}
  for next in [some(Note.maybe), some(Note.denied), none] {
    notes.step(Sheet(), :room(0), :guest(:ada))
    expect notes.get(:room(0), :guest(:ada)) == next
  }

  expect notes == Notes {}
}

test "a spot lists its maybes and then its nots, each alphabetically with nobody last" {
  var notes = Notes {}
  typed: List<Mark> = [:nobody, :guest(:kofi), :guest(:kofi), :guest(:edith), :guest(:ada)]
  for about in typed + [:guest(:ada)] { notes.step(Sheet(), :room(2), about) }
  expect notes.shown_at(Sheet(), :room(2)) == [
    (:guest(:edith), :maybe),
    (:nobody, :maybe),
    (:guest(:ada), :denied),
    (:guest(:kofi), :denied),
  ]

  // That order comes from the table of guests.
  expect Guest.all.map(guest => guest.title) == Guest.all.map(guest => guest.title).sorted()
}

test "a guest's mark hides the notes on them in its own row, and a vacancy only its own spot's" {
  var sheet = Sheet()
  sheet.put(:room(0), :guest(:ada))
  sheet.put(:room(1), :nobody)
  sheet.put(:queue(0, 0), :guest(:basil))
  expect hidden_by(sheet, :room(0), :nobody) == :room(0)
  expect hidden_by(sheet, :room(1), :guest(:basil)) == :room(1)
  expect hidden_by(sheet, :room(2), :guest(:ada)) == :room(0)
  expect hidden_by(sheet, :queue(0, 1), :guest(:basil)) == :queue(0, 0)
  expect hidden_by(sheet, :room(2), :nobody) is none
  expect hidden_by(sheet, :queue(0, 1), :guest(:ada)) is none
  expect hidden_by(sheet, :queue(1, 0), :guest(:basil)) is none
}

test "a hidden note is neither stepped nor cleared" {
  var notes = Notes {}, sheet = Sheet()
  for guest in [Guest.ada, Guest.basil] { notes.step(sheet, :room(2), :guest(guest)) }
  sheet.put(:room(0), :guest(:ada))
  notes.step(sheet, :room(2), :guest(:ada))
  notes.clear_shown(sheet, :room(2))
  expect notes.shown_at(sheet, :room(2)).is_empty()
  expect notes.shown_at(Sheet(), :room(2)) == [(:guest(:ada), :maybe)]
}
