// A hotel as its guests would describe it, with numbered rooms and named landings.
import ./guests { Guest }
import ./queues { Queue, alternated }
import ./wings { Plan, Side, Wing, leaving, rooms_in, sleepers }

// A run of rooms in a plan, starting from the one that's nearest the stairs.
pub data Corridor { first_room: Int, size: Int }

pub data Room { number: Int, floor: Int, corridor: Corridor }

// Where one of the two queues at the top of a flight of stairs comes from.
pub type Source = corridor(Corridor) | landing(Int)

// The foot of a flight of stairs, where the two queues from the floor above have become one.
pub data Landing {
  wing: Wing,
  first_room: Int,
  floor: Int,
  first: Side,
  left: Source,
  right: Source,
}

pub type Hotel {
  pub readonly wing: Wing,
  pub readonly rooms: List<Room>,
  // Each comes after the landings that feed it, so the last is the street.
  pub readonly landings: List<Landing>,
}
  claim @rooms.size == rooms_in(@wing)
  claim @landings.last() is some(street) and street.wing == @wing and street.first_room == 0
  claim are_connected(@landings, @rooms.size)

// Each landing has its wing's sign, and is fed by the two halves of that wing.
pub spec fn are_connected(landings: [Landing], room_count: Int) -> Bool {
  every at, landing in landings {
    landing.wing is :stairs(first, left, right)
      and landing.first == first
      and 0 <= landing.first_room <= room_count - rooms_in(landing.wing)
      and leads_from(landing.left, left, landing.first_room, landings[..at])
      and leads_from(landing.right, right, landing.first_room + rooms_in(left), landings[..at])
  }
}

// Whether `source` is the way out of `wing`, whose rooms start at `first_room`.
pub spec fn leads_from(source: Source, wing: Wing, first_room: Int, landings: [Landing]) -> Bool {
  match source {
    :corridor(corridor) =>
      wing is :corridor(size) and corridor.size == size and corridor.first_room == first_room
    :landing(at) => landings.get(at) is some(landing)
      and landing.wing == wing
      and landing.first_room == first_room
  }
}

// The part of a hotel that has been numbered so far.
type Survey { rooms: List<Room> = [], landings: List<Landing> = [] }

// What happens under one plan: the queue that forms on each landing.
pub data Drill { plan: Plan, queues: List<Queue> }

const landing_names: List<Text> = ["Rose Landing", "Fern Landing", "Iris Landing"]

pub fn Hotel.new(wing: Wing) -> Hotel {
  require wing is :stairs(_, _, _)
  claim result.wing == wing

  var survey = Survey {}
  _ = survey.add_wing(wing, 0, :left)
  Hotel { wing, rooms: survey.rooms, landings: survey.landings }
}

fn Survey.add_wing(edit self, wing: Wing, floor: Int, side: Side) -> Source {
  proved require are_connected(@landings, @rooms.size)
  claim are_connected(@landings, @rooms.size)
  claim @rooms.size == old @rooms.size + rooms_in(wing)
  claim (old @landings).is_prefix_of(@landings)
  claim leads_from(result, wing, old @rooms.size, @landings)
  claim if result is :landing(at) { at == @landings.size - 1 }

  first_room = @rooms.size
  match wing {
    :corridor(size) => {
      @add_rooms(Corridor { first_room, size }, floor, side)
      :corridor(Corridor { first_room, size })
    }
    :stairs(first, left_wing, right_wing) => {
      left = @add_wing(left_wing, floor + 1, :left)
      right = @add_wing(right_wing, floor + 1, :right)
      @landings.push(Landing { wing, first_room, floor, first, left, right })
      :landing(@landings.size - 1)
    }
  }
}

// Rooms are numbered from left to right, so on the left of the stairs the nearest is the highest.
fn Survey.add_rooms(edit self, corridor: Corridor, floor: Int, side: Side) {
  last_number = floor * 100 + @rooms.count(room => room.floor == floor)
  for depth in 0..corridor.size {
    offset = if side == :left { corridor.size - depth } else { depth + 1 }
    @rooms.push(Room { number: last_number + offset, floor, corridor })
  }
}

pub fn Hotel.street(self) -> Int { @landings.size - 1 }

pub fn Hotel.landing_name(self, landing: Int) -> Text {
  if landing == @street() { "Street" } else { landing_names[landing] }
}

// The number of rooms whose guests come this way.
pub fn Hotel.rooms_behind(self, source: Source) -> Int {
  match source {
    :corridor(corridor) => corridor.size
    :landing(landing) => @landings[landing].wing.room_count()
  }
}

// The queue that waits on one side of a flight of stairs.
pub spec fn waiting(drill: Drill, source: Source) -> [Guest] {
  match source {
    :corridor(corridor) =>
      sleepers(drill.plan[corridor.first_room..corridor.first_room + corridor.size])
    :landing(at) => drill.queues[at]
  }
}

pub fn Hotel.drill(self, take plan: Plan) -> Drill {
  require plan.size == @rooms.size
  claim result.plan == old plan and result.queues.size == @landings.size

  // The street has the order that the rules are proved of, so each sleeper is there exactly once.
  claim result.queues[@street()] == leaving(@wing, result.plan)
  claim every guest: Guest {
    result.queues[@street()].count_of(guest) == result.plan.count_of(some(guest))
  } by {
    wings.everyone_gets_out(@wing, result.plan, guest)
  }

  // Nor is anyone on a landing more often than they have a room.
  claim every at, landing in @landings {
    every guest: Guest {
      result.queues[at].count_of(guest) <= result.plan.count_of(some(guest))
    }
  } by {
    wings.everyone_gets_out(
      landing.wing,
      result.plan[landing.first_room..landing.first_room + rooms_in(landing.wing)],
      guest,
    )
  }

  // On every landing, the two queues that feed it have taken turns, starting with the posted side.
  claim every at, landing in @landings {
    (left, right) = (waiting(result, landing.left), waiting(result, landing.right))
    result.queues[at]
      == if landing.first == :left { alternated(left, right) } else { alternated(right, left) }
  }

  lines = @landings.map(landing => {
    landing.wing.queue(plan[landing.first_room..landing.first_room + landing.wing.room_count()])
  })

  Drill { plan, queues: lines }
}

// The index after the corridor's farthest room.
pub fn Corridor.end(self) -> Int { @first_room + @size }
