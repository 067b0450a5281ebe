import ./setter
import ./venues { Venue }

test "hints alone lead to the solution, from a blank sheet or a wrong guess" {
  set_time_limit(120s)
  night = setter.set(Venue.all[each(0..Venue.all.size)], each(3, 4))
  var work = Sheet()
  if each(false, true) {
    vacancy = night.solution.find(none) else panic("no vacancy")
    work.put(:room(vacancy), :guest(night.clues.guests[0]))
    expect next(night, work) == Hint { reason: :mistake, spots: [:room(vacancy)] }
  }

  while next(night, work) is some(hint) { hint.apply(night, edit work) }
  expect work.plan(night.clues) == night.solution
}

test "the first statement that a hint points to is about the lowest landing" {
  night = setter.set(:insomnia, 1)
  var work = Sheet()
  while next(night, work) is some(hint) and hint.reason == :follows_from([]) {
    hint.apply(night, edit work)
  }

  expect next(night, work)?.reason
    == :follows_from([Statement { speaker: :gus, memory: :queue_of(8, 2) }])
}

test "a hint that takes two statements says whose they are" {
  pair: List<Statement> = [
    Statement { speaker: :dev, memory: :odd_number },
    Statement { speaker: :ada, memory: :nearest_room },
  ]
  expect Hint { reason: :follows_from(pair), spots: [:room(0)] }.words()
    .contains("from Ada and Dev.")
}
