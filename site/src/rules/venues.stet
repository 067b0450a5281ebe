// The hotels on the night clerk's round, from the easiest to the hardest.
import json { Json }
import random
import ./wings { Wing }

// A hotel's puzzles are drawn from its own stream of random numbers. Changing that would change all
// its nights, so a new hotel takes the next unused stream, wherever it comes in the round.
pub table Venue | title: Str         | vacancies: Int | smudges: Int | stream: Int {
  slippers      | "The Two Slippers" | 1              | 1            | 0
  nightcap      | "The Nightcap"     | 1              | 1            | 6
  seagull       | "The Seagull"      | 2              | 2            | 1
  marmalade     | "Hotel Marmalade"  | 2              | 3            | 2
  gables        | "Twin Gables"      | 3              | 3            | 3
  corkscrew     | "The Corkscrew"    | 3              | 3            | 4
  insomnia      | "Grand Insomnia"   | 4              | 4            | 5
}

expect Set.of(Venue.all.map(venue => venue.stream)).size == Venue.all.size

// The building is the same each night, but its signs are posted afresh.
pub fn Venue.wing(self, edit rng: random.Rng) -> Wing { with_signs(@building(), edit rng) }

pub fn Venue.building(self) -> Wing {
  (two, three, four) = (Wing.corridor(2), Wing.corridor(3), Wing.corridor(4))
  match self {
    :slippers => meet(three, three)
    :nightcap => meet(three, meet(two, two))
    :seagull => meet(meet(two, three), three)
    :marmalade => meet(four, meet(three, three))
    :gables => meet(meet(two, three), meet(three, two))
    :corkscrew => meet(meet(three, meet(three, three)), three)
    :insomnia => meet(three, meet(meet(three, meet(two, three)), three))
  }
}

fn meet(take left: Wing, take right: Wing) -> Wing { :stairs(:left, left, right) }

fn with_signs(wing: Wing, edit rng: random.Rng) -> Wing {
  :stairs(_, left, right) = wing else return wing
  :stairs(
    if rng.below(2) == 0 { :left } else { :right },
    with_signs(left, edit rng),
    with_signs(right, edit rng),
  )
}

pub fn Venue.next(self) -> Venue? { Venue.all.get(Int(self) + 1) }

pub type NightNumber = Int where 1 <= it <= 999_999

// This is all that it takes to name a puzzle.
pub data Night { venue: Venue, number: NightNumber }

pub Venue is Json
pub Night is Json

pub fn Night.following(self) -> Night {
  Night { ..self, number: NightNumber.of(@number + 1) else 1 }
}
