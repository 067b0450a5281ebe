import ./setter
import ./venues { Venue }

test "hints alone lead to the solution, from a blank sheet or a wrong guess" {
  set_time_limit(120s)
  night = setter.set(Venue.all[each(0..Venue.all.size)], each(3, 4))
  var work = Sheet()
  if each(false, true) {
    vacancy = night.solution.find(none) else panic("no vacancy")
    work.put(:room(vacancy), :guest(night.clues.guests[0]))
    expect next(night, work) == Hint { reason: :mistake, spots: [:room(vacancy)] }
  }

  while next(night, work) is some(hint) { hint.apply(night, edit work) }
  expect work.plan(night.clues) == night.solution
}
