// Solves a puzzle in steps that a person could follow. Each takes what's known so far, and at most
// two statements, and finds the spots that they leave no doubt about.
import ./hotel { Drill }
import ./puzzle { Clues }
import ./search
import ./spots { Mark, Spot }
import ./statements { Statement }
import ./wings { Plan, leaving, rooms_in }

// One way that the night could have gone. `marks` has what that puts at each spot, and `truths`
// has whether it makes each statement true.
pub data Story { drill: Drill, marks: List<Mark>, truths: List<Bool> }

// Every story that the clerk's list allows.
pub type Inquiry {
  pub readonly clues: Clues,
  pub readonly spots: List<Spot>,
  pub readonly stories: List<Story>,
}
  claim every story in @stories {
    story.marks.size == @spots.size
      and every at, spot in @spots { story.marks[at] == spot.truth(story.drill) }
  }
  claim every story in @stories {
    story.truths.size == @clues.statements.size and every at, statement in @clues.statements {
      story.truths[at] == statement.holds(@clues.hotel, story.drill)
    }
  }

// How far the solving has got. These are positions in the inquiry's lists.
pub data Doubt { stories: List<Int>, spots: List<Int> }

pub data Step { statements: List<Int>, spots: List<Int>, example: Int }

pub fn Inquiry.new(take clues: Clues) -> Inquiry {
  claim result.clues == old clues
  claim every plan: Plan {
    if plan.size == rooms_in(result.clues.hotel.wing)
        and search.completes(
          leaving(result.clues.hotel.wing, plan),
          result.clues.guests,
          result.clues.roll,
        ) {
      any story in result.stories { story.drill == result.clues.hotel.drill(plan) }
    }
  }

  open_spots = spots.all(clues).filter(spot => spot.listed(clues) is none)
  stories = search.plans(clues.hotel.wing, clues.guests, clues.roll).map(plan => {
    drill = clues.hotel.drill(plan)
    marks = open_spots.map(spot => spot.truth(drill))
    truths = clues.statements.map(statement => statement.holds(clues.hotel, drill))
    Story { drill, marks, truths }
  })

  Inquiry { clues, spots: open_spots, stories }
}

pub fn Inquiry.hear(edit self, statement: Statement) {
  for edit story in @stories {
    story.truths.push(statement.holds(@clues.hotel, story.drill))
  }

  @clues.statements.push(statement)
}

pub fn Inquiry.doubt(self, known: Map<Spot, Mark>) -> Doubt {
  claim every at in result.spots { 0 <= at < @spots.size and not known.has(@spots[at]) }

  // No story that fits the marks is dropped.
  claim every at, story in @stories {
    if every i, spot in @spots { not known.has(spot) or known.get(spot) == story.marks[i] } {
      result.stories.has(at)
    }
  }

  var doubt = Doubt { stories: List.filled_by(@stories.size, story => story), spots: [] }
  for at, spot in @spots {
    if known.get(spot) is some(mark) {
      doubt.stories.retain(story => @stories[story].marks[at] == mark)
    } else {
      doubt.spots.push(at)
    }
  }

  doubt
}

// Whether the statement rules out a story that's still possible.
pub fn Inquiry.is_news(self, statement: Statement, doubt: Doubt) -> Bool {
  doubt.stories.any(story => not statement.holds(@clues.hotel, @stories[story].drill))
}

// The step that needs the fewest of the `usable` statements.
pub fn Inquiry.next_step(self, doubt: Doubt, usable: [Int]) -> Step? {
  claim if result is some(step) {
    step.statements.size <= 2
      and not step.spots.is_empty()
      and every at in step.spots { doubt.spots.has(at) }
  }

  // The stories that fit its statements all agree about its spots.
  claim if result is some(step) {
    every story in doubt.stories {
      if every statement in step.statements { @stories[story].truths[statement] } {
        every at in step.spots {
          @stories[story].marks[at] == @stories[step.example].marks[at]
        }
      }
    }
  }

  for group in take groups(usable) {
    left = doubt.stories.filter(story => group.all(statement => @stories[story].truths[statement]))
    example = left.first() else continue
    settled = doubt.spots.filter(at => {
      left.all(story => @stories[story].marks[at] == @stories[example].marks[at])
    })

    if not settled.is_empty() { return Step { statements: group, spots: settled, example } }
  }

  none
}

// Takes steps until there are none left, and returns what's still in doubt.
pub fn Inquiry.pursue(self, take doubt: Doubt, usable: [Int]) -> Doubt {
  while @next_step(doubt, usable) is some(step) {
    answers = @stories[step.example].marks
    doubt.stories.retain(story => step.spots.all(at => @stories[story].marks[at] == answers[at]))
    doubt.spots.retain(at => not step.spots.has(at))
  }

  doubt
}

// No statements, then each by itself, and then each pair.
fn groups(usable: [Int]) -> List<List<Int>> {
  claim every group in result { group.size <= 2 }

  var found: List<List<Int>> = [[]]
  for one in usable { found.push([one]) }
  for at, one in usable {
    for other in usable[at + 1..] { found.push([one, other]) }
  }

  found
}
