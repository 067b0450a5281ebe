import ./spots { sample_clues }

test "a guest who's given a second room leaves the first, but keeps their place in a queue" {
  var sheet = Sheet()
  sheet.put(:room(0), :guest(:cleo))
  sheet.put(:queue(0, 1), :guest(:cleo))
  sheet.put(:room(3), :guest(:cleo))
  expect sheet.plan(sample_clues) == [none, none, none, :cleo, none, none, none, none]
  expect sheet.guest_at(sample_clues, :queue(0, 1)) == :cleo
}

test "several rooms can be vacant, and a swap moves a vacancy" {
  var sheet = Sheet()
  sheet.put(:room(0), :nobody)
  sheet.put(:room(1), :nobody)
  sheet.put(:room(2), :guest(:ada))
  sheet.swap(:room(2), :room(0))
  expect sheet.marks.get(:room(0)) == :guest(:ada)
  expect sheet.marks.get(:room(1)) == :nobody and sheet.marks.get(:room(2)) == :nobody
  sheet.swap(:room(0), :room(5))
  expect sheet.marks.get(:room(0)) is none and sheet.marks.get(:room(5)) == :guest(:ada)
}

test "the clerk's list shows through an empty sheet" {
  expect Sheet().guest_at(sample_clues, :queue(1, 2)) == :basil
  expect Sheet().guest_at(sample_clues, :queue(1, 1)) is none
}
