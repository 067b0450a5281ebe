import ./spots { sample_clues }

fn titles(inquiry: Inquiry, step: Step) -> List<Text> {
  step.spots.map(at => inquiry.spots[at].title(inquiry.clues))
}

test "a statement settles just the spots that follow from it" {
  var inquiry = Inquiry(sample_clues)
  expect inquiry.next_step(inquiry.doubt(Map()), []) is none

  // Four came from upstairs, so they were 2nd, 4th, 5th and 6th outside. Two of those are smudged.
  inquiry.hear(Statement { speaker: :dev, memory: :queue_of(4, 0) })
  step = inquiry.next_step(inquiry.doubt(Map()), [0]) else panic("no step")
  expect step.statements == [0]
  expect titles(inquiry, step) == ["Rose Landing 2", "Rose Landing 4", "Rose Landing 5"]
}

test "steps build on each other until one story is left" {
  var inquiry = Inquiry(sample_clues)
  inquiry.hear(Statement { speaker: :dev, memory: :queue_of(4, 0) })
  inquiry.hear(Statement { speaker: :edith, memory: :out_before(:felix) })
  inquiry.hear(Statement { speaker: :ada, memory: :nearest_room })
  inquiry.hear(Statement { speaker: :basil, memory: :odd_number })
  inquiry.hear(Statement { speaker: :edith, memory: :even_number })
  solved = inquiry.pursue(inquiry.doubt(Map()), [0, 1, 2, 3, 4])
  expect solved.stories.size == 1 and solved.spots.is_empty()

  stuck = inquiry.pursue(inquiry.doubt(Map()), [0, 1, 2, 4])
  expect stuck.stories.size == 2
  expect inquiry.is_news(Statement { speaker: :basil, memory: :farthest_room }, stuck)
  expect not inquiry.is_news(Statement { speaker: :basil, memory: :on_floor(1) }, stuck)
}
